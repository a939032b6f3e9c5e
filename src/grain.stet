// The solid log: what it's made of at any place. It knows nothing of the saw, so every way of
// cutting it finds the same wood.
import ./noise { Noise }
import ./rings { Season }
import ./space { Vec3 }
import ./tree { Tree }
import ./trunk { Trunk }
import ./units

pub data Wood { depth: F64, season: Season }

pub type Material = air | bark(furrow: F64) | wood(Wood)

pub type Grain { pub readonly tree: Tree, pub readonly trunk: Trunk, bark_ridges: Noise }

pub fn Grain.new(take tree: Tree) -> Grain {
  Grain { trunk: Trunk(tree), bark_ridges: Noise(tree.seed, 4), tree }
}

pub fn Grain.at(self, place: Vec3) -> Material {
  depth = @trunk.depth_at(place)
  season = @tree.rings.season_at(depth) else return @outside_the_wood(place, depth)
  :wood(Wood { depth, season })
}

fn Grain.outside_the_wood(self, place: Vec3, depth: F64) -> Material {
  out = (depth - units.to_float(@tree.rings.radius())) / @thickest_bark()
  if out >= 1 { return :air }

  furrow = @bark_ridges.at(place.x / 6, place.y / 6, place.z / 30).abs()
  if out < 1 - 0.55 * furrow { :bark(furrow) } else { :air }
}

fn Grain.thickest_bark(self) -> F64 { 2 + units.to_float(@tree.rings.radius()) * 0.045 }

// No part of the base is farther than this from the pith.
pub fn Grain.base_reach(self) -> F64 {
  @trunk.farthest_radius(units.to_float(@tree.rings.radius()) + @thickest_bark())
}
