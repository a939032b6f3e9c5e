// Where a knot's outline passes through a board, one thin slice at a time.
import ./board { Board }
import ./grain { Grain }
import ./knot { Knot }
import ./rings { Depths }
import ./space { Vec2, Vec3, mix }

// Knots are followed outward in slices this thick. Each slice is taken to be a little larger than
// it is, so that none of a knot can slip between two.
const slice_thickness = 0.25

// A slice of a knot is an upright ellipse, and this is some or all of the part that's in a board.
pub type Patch {
  board: Board,
  center: Vec2,  // Where the knot's axis is in the board's section.
  sideways: Vec2,
  onward: Vec2,  // From the slice before to this one.
  height: F64,   // The axis's height, and how much it gains in the slice's thickness.
  climb: F64,
  radius: F64,
  stretch: F64,
  first: F64,  // How far it runs to each side of the axis.
  last: F64,
  below: F64 = 0,  // The shares of the ellipse's height that are left out, below it and above it.
  above: F64 = 0,
}

// The patches of all of a knot's slices that meet a board, from the pith outward.
pub fn along(knot: Knot, board: Board) -> List<Patch> {
  var patches = List<Patch>(), reach = knot.start
  while reach < knot.end {
    if at(reach, knot, board) is some(patch) { patches.push(patch) }
    reach += slice_thickness
  }

  patches
}

// The very end of a knot, where it's deepest in the rings, in 64 patches for a close look.
pub fn at_end(knot: Knot, board: Board) -> List<Patch> {
  var patches = List<Patch>()
  if at(knot.end, knot, board) is some(whole) { patches.push(whole) }
  for _ in 0..3 { patches = patches.flat_map(patch => patch.quarters()) }
  patches
}

// Returns none if the slice at this reach misses the board.
fn at(reach: F64, knot: Knot, board: Board) -> Patch? {
  axis = knot.axis_at(reach)
  center = board.in_section(axis.xy())
  sideways = board.in_section(knot.outward.perpendicular())
  radius = knot.radius_at(reach + slice_thickness)

  var first = -radius, last = radius
  for dimension in 0..2 {
    near = board.low_corner().component(dimension) - center.component(dimension) - slice_thickness
    far = board.high_corner().component(dimension) - center.component(dimension) + slice_thickness
    pace = sideways.component(dimension)
    if pace == 0 {
      if near > 0 or far < 0 { return none }
    } else {
      first = max(first, min(near / pace, far / pace))
      last = min(last, max(near / pace, far / pace))
    }
  }

  if first > last { return none }
  Patch {
    board,
    center,
    sideways,
    onward: board.in_section(knot.outward) * slice_thickness,
    height: axis.z,
    climb: knot.slope * slice_thickness,
    radius,
    stretch: knot.stretch,
    first,
    last,
  }
}

// A line through a knot along the log, at one point of a board's section.
pub data Upright { point: Vec2, low: F64, high: F64 }

// Lines through the patch, including the tallest.
pub fn Patch.uprights(self) -> List<Upright> {
  offsets = [
    0.0.clamp(@first, @last),
    @first,
    mix(@first, @last, 0.3),
    mix(@first, @last, 0.7),
    @last,
  ]
  offsets.map(offset => {
    half_height = max(@radius * @radius - offset * offset, 0).sqrt() * @stretch
    (low, high) = (@height - half_height, @height + @climb + half_height)
    Upright {
      point: (@center + @sideways * offset).max(@board.low_corner()).min(@board.high_corner()),
      low: mix(low, high, @below),
      high: mix(high, low, @above),
    }
  })
}

// A place in a board.
pub data Spot { point: Vec2, height: F64 }

pub fn Spot.place(self, board: Board) -> Vec3 { board.place_in_log(@point, @height) }

// The least and the greatest depths in the ring record that were seen, and a spot that's beyond the
// depth that was asked about.
data Survey { least: F64 = F64.infinity(), greatest: F64 = 0, beyond: Spot? = none }

// Rings are smooth, so between the places that were seen they're taken to stray no more than this.
fn Survey.spread(self) -> F64 { @greatest - @least }

// Looks at the ends and the middle of each upright.
fn Patch.survey(self, limit: F64, grain: Grain) -> Survey {
  var seen = Survey {}
  for upright in @uprights() {
    point = @point_in_log(upright, grain)
    for height in [upright.low, (upright.low + upright.high) / 2, upright.high] {
      spot = Spot { point: point else upright.point, height: height.clamp(0, grain.trunk.length) }
      depth = grain.depth_at(spot.place(@board))
      seen.least = min(seen.least, depth)
      seen.greatest = max(seen.greatest, depth)
      if depth > limit and point is not none { seen.beyond = spot }
    }
  }

  seen
}

// Where an upright is in the log, if it is. One that's just over the top left the log since the
// slice before, and is traced back to where it did.
fn Patch.point_in_log(self, upright: Upright, grain: Grain) -> Vec2? {
  over = upright.low - grain.trunk.length
  if over <= 0 { return upright.point }
  if over > @climb { return none }
  (upright.point - @onward * (over / @climb)).max(@board.low_corner()).min(@board.high_corner())
}

// Looks for a spot that's beyond a depth. If a ring's edge may bulge into the patch between the
// places that are looked at, each quarter gets a closer look.
pub fn Patch.spot_beyond(self, depth: F64, grain: Grain) -> Spot? {
  own = @extent_below(grain.trunk.length + @climb)
  if own.low > own.high { return none }

  seen = @survey(depth, grain)
  if seen.beyond is some(spot) { return spot }
  if seen.greatest + seen.spread() <= depth or @is_speck() { return none }

  for quarter in @quarters() {
    if quarter.spot_beyond(depth, grain) is some(spot) { return spot }
  }

  none
}

fn Patch.is_speck(self) -> Bool { 2 * @radius * (1 - @below - @above) <= slice_thickness }

// The heights of the uprights that begin at or below `top`.
fn Patch.extent_below(self, top: F64) -> Extent {
  var extent = Extent {}
  for upright in @uprights() {
    if upright.low <= top { extent.add(upright.low, upright.high) }
  }

  extent
}

// A stretch of heights, which is empty until something is added to it.
pub data Extent { low: F64 = F64.infinity(), high: F64 = 0 }

pub fn Extent.add(edit self, low: F64, high: F64) {
  @low = min(@low, low)
  @high = max(@high, high)
}

// A ring may ripple between two places that are at the same depth, by this share of their distance.
const unseen_slope = 0.03

// Wood that's this close outside a ring is taken to be in it, for the same reason that slices are
// taken to be larger than they are.
const ring_margin = 0.1

// Adds the heights at which the patch is in some of the rings. A ring's edge may cross it, or dip
// into it between the places that are looked at, and then each quarter gets a closer look.
pub fn Patch.add_heights_within(self, depths: Depths, grain: Grain, edit found: Extent) {
  own = @extent_below(grain.trunk.length)
  if found.low <= own.low and own.high <= found.high { return }

  seen = @survey(depths.to, grain)
  slack = seen.spread() + unseen_slope * (own.high - own.low)
  if seen.least - slack >= depths.to or seen.greatest + slack < depths.from { return }

  (from, to) = (depths.from - ring_margin, depths.to + ring_margin)
  is_all_in = from < seen.least and seen.greatest < to
  is_partly_in = from < seen.greatest and seen.least < to
  if is_all_in or (is_partly_in and own.high - own.low <= slice_thickness) {
    return found.add(own.low, own.high)
  }

  for quarter in @quarters() { quarter.add_heights_within(depths, grain, edit found) }
}

fn Patch.quarters(self) -> List<Patch> {
  middle = (@first + @last) / 2
  half = (1 - @below - @above) / 2
  [
    Patch { ..self, last: middle, above: @above + half },
    Patch { ..self, last: middle, below: @below + half },
    Patch { ..self, first: middle, above: @above + half },
    Patch { ..self, first: middle, below: @below + half },
  ]
}
