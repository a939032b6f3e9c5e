// The shape of the knot that a branch leaves in the trunk, and of the swelling around it.
//
// A knot is a cone that widens while its branch lives, and then a cylinder. Places along it are
// given by their "reach": how far out from the pith they are, not counting the rise.
//
// That outline has a flat end, but rings curve, and other knots push them outward. So the outline
// is longer than the knot, which is only the part of it that's in the rings of its branch's years.
import ./branch { Branch, Diameter }
import ./rings { Rings }
import ./space { Vec2, Vec3, ease, mix, vec2 }
import ./spans { Heights }
import ./trunk { Trunk }
import ./units

// How far the rings bend around a knot, in knot radii: beside it, above and below it, and past the
// end of a stub. Grain runs along the trunk, so it takes longer to close up in that direction.
const bend_beside = 2.6
const bend_along = 7.0
const bend_past_end = 4.0

// The most that a swelling changes in a millimeter, in any direction within the log's section. The
// steepest that was found at ten million places was 1.23.
pub const steepest_swelling = 1.5

pub type Knot {
  pub readonly branch: Branch,
  pub readonly origin: Vec3,  // Where its axis meets the pith.
  pub readonly outward: Vec2,
  pub readonly slope: F64,
  pub readonly stretch: F64,  // An upright cut through it is this many times taller than wide.
  pub readonly full_radius: F64,
  // The reaches at which it begins, stops widening and ends.
  pub readonly start: F64 = 0,
  full_grown: F64 = 0,
  pub readonly end: F64 = 0,
  pub readonly fades_from: F64 = 0,  // The reach past which its swelling dies away.
  // The part of the ring record that the branch lived through.
  birth_depth: F64,
  pub readonly death_depth: F64,
}

pub fn Knot.new(branch: Branch, rings: Rings, trunk: Trunk) -> Knot {
  claim result.branch == branch

  height = units.to_float(branch.height)
  origin = Vec3.of(trunk.pith_at(height), height)
  rise = F64(branch.rise).to_radians()
  var knot = Knot {
    branch,
    origin,
    outward: space.toward(F64(branch.facing)),
    slope: rise.tan(),
    stretch: 1 / rise.cos(),
    full_radius: units.to_float(branch.diameter) / 2,
    birth_depth: max(rings.depth_after(branch.born - 1), trunk.depth_at(origin)),
    death_depth: rings.depth_after(branch.died else rings.years()),
  }

  knot.start = space.crossing(reach => trunk.depth_at(knot.axis_at(reach)) > knot.birth_depth)
  knot.full_grown = knot.reach_of(knot.death_depth, trunk)
  knot.fades_from = if branch.shed is some(year) {
    knot.reach_of(rings.depth_after(year), trunk)
  } else {
    // The trunk's surface is curved, so the branch has to go on a little to come right through it.
    knot.reach_of(units.to_float(rings.radius()), trunk) + knot.full_radius
  }

  knot.end = knot.fades_from
  knot
}

// Makes the outline longer, and leaves the rings as they were.
pub fn Knot.lengthen(edit self, extra: F64) { @end += extra }

// Places that are spread over the full-grown outline's section, at a reach.
pub fn Knot.section_at(self, reach: F64) -> List<Vec3> {
  var places: List<Vec3> = [@axis_at(reach)]
  for share in [0.5, 1] {
    for degrees in 0..360 by 30 {
      offset = space.toward(F64(degrees)) * (share * @full_radius)
      places.push(
        @axis_at(reach) + Vec3.of(@outward.perpendicular() * offset.x, offset.y * @stretch)
      )
    }
  }

  places
}

// Where the full-grown knot's axis passes through a depth in the swollen rings around it.
pub fn Knot.reach_of(self, depth: F64, trunk: Trunk) -> F64 {
  space.crossing(reach => {
    trunk.depth_at(@axis_at(reach)) - @swelling_on_axis(reach, @full_radius) > depth
  })
}

pub fn Knot.axis_at(self, reach: F64) -> Vec3 { @origin + Vec3.of(@outward, @slope) * reach }

pub fn Knot.radius_at(self, reach: F64) -> F64 {
  if reach <= @start { return 0 }
  if reach >= @full_grown { return @full_radius }

  grown = (reach - @start) / (@full_grown - @start)
  @full_radius * grown * (1.6 - 0.6 * grown)
}

// The reach past which it's thicker than a diameter, or none if it never is.
pub fn Knot.outgrows_at(self, diameter: Diameter) -> F64? {
  if @branch.diameter <= diameter { return none }

  // This solves the curve in `radius_at` for `grown`.
  share = units.to_float(diameter) / (2 * @full_radius)
  grown = (1.6 - (1.6 * 1.6 - 4 * 0.6 * share).sqrt()) / (2 * 0.6)
  mix(@start, @full_grown, grown)
}

// The swelling builds up more slowly than the trunk grows, so that the years along the knot stay in
// order.
fn Knot.swelling_on_axis(self, reach: F64, radius: F64) -> F64 {
  min(0.85 * radius, 0.3 * max(reach - @start, 0))
}

// The heights between which the knot lies, or can bend a ring.
pub fn Knot.heights(self) -> Heights {
  spread = (1 + bend_along) * @full_radius * @stretch
  farthest = max(@end, @fades_from + bend_past_end * @full_radius)
  Heights { low: @origin.z - spread, high: @axis_at(farthest).z + spread }
}

// What a knot does to a place that's in it or near it.
pub data Influence {
  swelling: F64,  // How far it pushes the rings outward.
  from_axis: F64,
  radius: F64,      // The knot's own radius here.
  is_inside: Bool,  // Inside the outline, whichever ring that's in.
}

pub fn Knot.influence_at(self, place: Vec3) -> Influence? {
  offset = place - @origin
  reach = offset.xy().dot(@outward)
  radius = @radius_at(reach)
  beside = offset.xy().cross(@outward)
  if beside.abs() >= (1 + bend_beside) * radius { return none }

  above = (offset.z - reach * @slope) / @stretch
  from_axis = (beside * beside + above * above).sqrt()
  falloff = if from_axis <= radius {
    1.0
  } else {
    bend = mix(bend_beside, bend_along, (above / from_axis).powi(4))
    max(1 - (from_axis / radius - 1) / bend, 0).powi(3)
  }

  if falloff == 0 { return none }

  healing = ease(@fades_from + bend_past_end * @full_radius, @fades_from, reach)
  Influence {
    swelling: @swelling_on_axis(reach, radius) * falloff * healing,
    from_axis,
    radius,
    is_inside: from_axis < radius and reach < @end,
  }
}

// Whether a place is in the outline.
pub fn Knot.holds(self, place: Vec3) -> Bool { @influence_at(place)?.is_inside == true }

// A branch has rings of its own, from the same years as the trunk's. This returns the depth in the
// ring record of the branch's wood at a distance from its axis.
pub fn Knot.depth_in_branch(self, from_axis: F64) -> F64 {
  mix(@birth_depth, @death_depth, from_axis / @full_radius)
}
