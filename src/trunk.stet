// The shape of the trunk as it would be with no branches. It gives each place a depth in the ring
// record, so each year's wood is the shell between two depths.
import ./noise { Noise }
import ./space { Vec2, Vec3 }
import ./tree { Tree }
import ./units

// How far a ring strays from a circle: by a share of its radius, and then by millimeters.
const lobe_share = 0.045
const wave_height = 1.6
const ripple_height = 0.3

// The waves and ripples together seldom add more than this to the depth in a millimeter.
const wave_slope = 0.1

// Inside this radius, the waves and ripples fade toward the pith.
const calm_radius = 25.0

pub type Trunk {
  pub readonly length: F64,
  // The direction of the lean, times how far it pushes each ring off center, as a part of its
  // radius.
  pub readonly lean: Vec2,
  wide_side: Vec2,
  sweep: Vec2,  // How far the pith is from a straight line, halfway up the log.
  depth_per_height: F64,
  lobes: Noise,
  waves: Noise,
  ripples: Noise,
}

pub fn Trunk.new(tree: Tree) -> Trunk {
  length = units.to_float(tree.length)
  degrees = F64(tree.lean.degrees)
  downhill = space.toward(F64(tree.lean.toward))
  lean = downhill * (0.45 * (degrees / 18).tanh())
  Trunk {
    length,
    lean,
    // A conifer props itself up from below, and a broadleaf tree pulls from above.
    wide_side: if tree.species.is_conifer { lean } else { -lean },
    // A leaning tree curves back toward upright, so its middle bows out downhill.
    sweep: downhill * (length * degrees.to_radians().sin() / 16),
    depth_per_height: tree.depth_of_pith(1),
    lobes: Noise(tree.seed, 1),
    waves: Noise(tree.seed, 2),
    ripples: Noise(tree.seed, 3),
  }
}

// The pith is at x = 0 and y = 0 at both ends of the log.
pub fn Trunk.pith_at(self, height: F64) -> Vec2 {
  part = min(height / @length, 1)  // A steep branch's axis may go on above the log.
  @sweep * (4 * part * (1 - part))
}

pub fn Trunk.offset_from_pith(self, place: Vec3) -> Vec2 { place.xy() - @pith_at(place.z) }

// The depth has to rise along every line out from the pith, or a ring would show twice. Lobes only
// stretch such a line. The rings' own slope is at least 0.65, and the most that the waves, the
// ripples and their fading can take from it is 0.4.
pub fn Trunk.depth_at(self, place: Vec3) -> F64 {
  offset = @offset_from_pith(place)
  outward = offset.normalize_or_zero()
  lobe = @lobes.at(outward.x * 1.4 + 0.3, outward.y * 1.4 + 0.6, place.z / 1100)
  radius = @ring_radius(offset) * (1 + lobe_share * lobe)

  wave = wave_height * @waves.at(place.x / 45, place.y / 45, place.z / 260)
  ripple = ripple_height * @ripples.at(place.x / 8, place.y / 8, place.z / 45)
  radius + (wave + ripple) * min(radius / calm_radius, 1) + place.z * @depth_per_height
}

// About how narrow a ring of this width gets: opposite the wide side, and between two lobes.
pub fn Trunk.narrowest(self, width: F64) -> F64 {
  width / ((1 + lobe_share) / (1 - @wide_side.length()) + wave_slope)
}

// The most that the depth changes in a millimeter, in any direction within the log's section. Lobes
// and the fading of the waves add to the rings' own slope, and so do the waves and ripples.
pub fn Trunk.steepest(self) -> F64 { 1.2 / (1 - @wide_side.length()) + 0.31 }

// No place at this depth, or a lesser one, is farther than this from the pith.
pub fn Trunk.farthest_at(self, depth: F64) -> F64 {
  least_share = (1 - lobe_share) * (1 - (wave_height + ripple_height) / calm_radius)
  depth / least_share * (1 + @wide_side.length())
}

// A ring of radius r is centered on `wide_side * r`. This solves for the one through `offset`.
fn Trunk.ring_radius(self, offset: Vec2) -> F64 {
  along = @wide_side.dot(offset)
  squeeze = 1 - @wide_side.length_squared()
  ((along * along + squeeze * offset.length_squared()).sqrt() - along) / squeeze
}

// The direction in which the trunk grew at a place, which is square to the rings there.
pub fn Trunk.growth_direction(self, place: Vec3) -> Vec2 {
  offset = @offset_from_pith(place)
  (offset - @wide_side * @ring_radius(offset)).normalize_or_zero()
}
