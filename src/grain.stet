// The solid log: what it's made of at any place. It knows nothing of the saw, so every way of
// cutting it finds the same wood.
import ./branch { Condition }
import ./knot { Influence, Knot }
import ./noise { Noise }
import ./rings { Season, Year }
import ./space { Vec3 }
import ./spans { Heights }
import ./tree { Tree }
import ./trunk { Trunk }
import ./units

// `bend` is how far knots have pushed the rings outward here.
pub data Wood { depth: F64, season: Season, bend: F64 }

pub data KnotWood {
  knot: Size,  // Its position in `Grain.knots`.
  year: Year,  // The trunk's ring that's around it here.
  condition: Condition,
  from_axis: F64,
  radius: F64,
}

pub type Material = air | bark(furrow: F64) | wood(Wood) | knot(KnotWood)

// The year of the ring that it's in. Bark and air are outside all of the rings.
pub fn Material.year(self) -> Year? {
  match self {
    :wood(wood) => wood.season.year
    :knot(knot) => knot.year
    :bark(_) | :air => none
  }
}

// The swellings die away over this height above the base, so that they can't fold a ring there.
const calm_height = 40.0

const band_height = 50.0

pub type Grain {
  pub readonly tree: Tree,
  pub readonly trunk: Trunk,
  pub readonly knots: List<Knot>,
  knots_by_band: List<List<Size>>,  // For each band of heights, the knots that can affect it.
  bark_ridges: Noise,
}

pub fn Grain.new(take tree: Tree) -> Grain {
  // Each knot has the years of its own branch, as the teacher described it.
  claim result.knots.size == old tree.branches.size
  claim every index, knot in result.knots { knot.branch == (old tree).branches[index] }

  trunk = Trunk(tree)
  knots = tree.branches.map(branch => Knot(branch, tree.rings, trunk))
  var grain = Grain {
    trunk,
    knots,
    knots_by_band: by_band(knots, trunk),
    bark_ridges: Noise(tree.seed, 4),
    tree,
  }

  // Only now that every swelling is known can each knot be followed out to its last ring.
  shortfalls = knots.map(knot => grain.shortfall_of(knot))
  for index, shortfall in shortfalls { grain.knots[index].lengthen(shortfall) }
  grain.knots_by_band = by_band(grain.knots, trunk)
  grain
}

// How much longer a knot's outline has to be, for all of its end to be beyond its last ring.
fn Grain.shortfall_of(self, knot: Knot) -> F64 {
  // The margin covers the waves in that ring, between the places that are looked at.
  margin = 0.5 + knot.branch.half_height() / 6
  beyond = @tree.rings.depth_after(knot.branch.last_year(@tree.rings)) + margin
  space.crossing(extra => {
    knot.section_at(knot.end + extra).all(place => {
      @depth_at(Vec3.of(place.xy(), min(place.z, @trunk.length))) > beyond
    })
  })
}

fn by_band(knots: [Knot], trunk: Trunk) -> List<List<Size>> {
  var bands = List.filled(band_of(trunk.length) + 1, List<Size>())
  for index, knot in knots {
    Heights { low, high } = knot.heights()
    for band in band_of(max(low, 0))..=band_of(min(high, trunk.length)) { bands[band].push(index) }
  }

  bands
}

fn band_of(height: F64) -> Int {
  (height / band_height).floor().to_int() else panic("a height is a finite number")
}

pub fn Grain.at(self, place: Vec3) -> Material {
  // Wood and knots alike are in the ring that the record has at their depth.
  claim if 0 <= place.z <= @trunk.length {
    result.year() == @tree.rings.season_at(@depth_at(place))?.year
  }

  // A knot is loose only in a ring that grew after its branch had died, and always is there.
  claim if result is :knot(found) {
    found.knot < @knots.size
      and (found.condition == :loose)
        == (@knots[found.knot].branch.died is some(last_alive) and last_alive < found.year)
  }

  // No knot lies in a ring that grew before its branch was born.
  claim if result is :knot(found) { @knots[found.knot].branch.born <= found.year }

  // No knot lies in a ring that grew after its branch was shed.
  claim if result is :knot(found) and @knots[found.knot].branch.shed is some(shed) {
    found.year <= shed
  }

  if not (0 <= place.z <= @trunk.length) { return :air }

  (bend, is_in_outline) = @bend_at(place)
  depth = @bent_depth(place, bend)
  season = @tree.rings.season_at(depth) else return @outside_the_wood(place, depth)
  inside = if is_in_outline { @knot_at(place, season.year) } else { none }
  (index, influence) = inside else return :wood(Wood { depth, season, bend })
  :knot(KnotWood {
    knot: index,
    year: season.year,
    condition: @knots[index].branch.condition_in(season.year),
    from_axis: influence.from_axis,
    radius: influence.radius,
  })
}

// Knots count as wood, sound or loose.
pub fn Grain.has_wood_at(self, place: Vec3) -> Bool { @at(place) is :wood(_) | :knot(_) }

// A place's depth in the ring record, once the knots have bent the rings.
pub fn Grain.depth_at(self, place: Vec3) -> F64 {
  require 0 <= place.z <= @trunk.length

  @bent_depth(place, @bend_at(place).0)
}

fn Grain.bent_depth(self, place: Vec3, bend: F64) -> F64 {
  straight = @trunk.depth_at(place)

  // However many knots crowd together, they can't push the first ring off the pith.
  max(straight - bend, straight / 2)
}

// No wood is farther than this from the pith, since knots can at most halve a place's depth.
pub fn Grain.farthest_wood(self) -> F64 {
  @trunk.farthest_at(2 * units.to_float(@tree.rings.radius()))
}

// How far a place can surely move within the log's section, and not cross the edge of the wood.
// It's above 0 just when the place is in the wood, or in a knot.
pub fn Grain.leeway_at(self, place: Vec3) -> F64 {
  swellings = F64(@knots_by_band[band_of(place.z)].size)
  steepest = @trunk.steepest() + knot.steepest_swelling * swellings.sqrt()
  (F64(@tree.rings.radius().units) - @depth_at(place) * 100) / (100 * steepest)
}

// Returns how far all the knots bend the rings at a place, and whether it's in any one's outline.
fn Grain.bend_at(self, place: Vec3) -> (F64, Bool) {
  var squares = 0.0, is_in_outline = false
  for index in @knots_by_band[band_of(place.z)] {
    influence = @knots[index].influence_at(place) else continue
    squares += influence.swelling * influence.swelling  // Swellings that meet merge smoothly.
    if influence.is_inside { is_in_outline = true }
  }

  (squares.sqrt() * space.ease(0, calm_height, place.z), is_in_outline)
}

// Returns the knot that a place is deepest inside, of those that reach the ring that it's in.
fn Grain.knot_at(self, place: Vec3, year: Year) -> (Size, Influence)? {
  var inside: (Size, Influence)? = none, deepest = 0.0
  for index in @knots_by_band[band_of(place.z)] {
    if not @knots[index].branch.is_present_in(year) { continue }

    influence = @knots[index].influence_at(place) else continue
    if influence.is_inside and influence.radius - influence.from_axis > deepest {
      inside = (index, influence)
      deepest = influence.radius - influence.from_axis
    }
  }

  inside
}

fn Grain.outside_the_wood(self, place: Vec3, depth: F64) -> Material {
  out = (depth - units.to_float(@tree.rings.radius())) / @thickest_bark()
  if out >= 1 { return :air }

  furrow = space.ease(0.45, 0, @bark_ridges.at(place.x / 11, place.y / 11, place.z / 45).abs())
  if out < 1 - 0.4 * furrow { :bark(furrow) } else { :air }
}

fn Grain.thickest_bark(self) -> F64 { 2 + units.to_float(@tree.rings.radius()) * 0.045 }

// The depth of the bark's highest ridges.
pub fn Grain.depth_of_surface(self) -> F64 {
  units.to_float(@tree.rings.radius()) + @thickest_bark()
}
