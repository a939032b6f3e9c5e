// The heights at which a knot passes through a board, found one thin slice at a time. They err on
// the wide side, so that a clear length errs on the short side. marks.stet says how a patch differs
// from an overlap.
import ./board { Board }
import ./grain { Grain }
import ./knot { Knot }
import ./rings { Depths }
import ./space { Vec2, mix }
import ./spans { Heights, no_heights }

// Knots are followed outward in slices this thick. Each slice is taken to be a little larger than
// it is, so that none of a knot can slip between two.
const slice_thickness = 0.25

// A slice of a knot is an upright ellipse, and this is some or all of the part that's in a board.
type Patch {
  board: Board,
  center: Vec2,  // Where the knot's axis is in the board's section.
  sideways: Vec2,
  height: F64,  // The axis's height, and how much it gains in the slice's thickness.
  climb: F64,
  radius: F64,
  stretch: F64,
  first: F64,  // How far it runs to each side of the axis.
  last: F64,
  below: F64 = 0,  // The shares of the ellipse's height that are left out, below it and above it.
  above: F64 = 0,
}

// The heights at which a knot's outline is in a board and at these depths, given one such height.
// They're rounded outward to whole millimeters.
pub fn heights_of(knot: Knot, board: Board, depths: Depths, known: F64, grain: Grain) -> Heights {
  slices = along(knot, board)
  var found = no_heights
  found.add(Heights { low: known, high: known }.rounded_outward())

  // A few slices find most of the heights, and then most of the others have nothing to add.
  for stride in [256, 16, 1] {
    for index in 0..slices.size by stride {
      slices[index].add_heights_within(depths, grain, edit found)
    }
  }

  found
}

// The patches of all of a knot's slices that meet a board, from the pith outward.
fn along(knot: Knot, board: Board) -> List<Patch> {
  var patches = List<Patch>(), reach = knot.start
  while reach < knot.end {
    if at(reach, knot, board) is some(patch) { patches.push(patch) }
    reach += slice_thickness
  }

  patches
}

// Returns none if the slice at this reach misses the board.
fn at(reach: F64, knot: Knot, board: Board) -> Patch? {
  axis = knot.axis_at(reach)
  sideways = knot.outward.perpendicular()
  radius = knot.radius_at(reach + slice_thickness)
  (enters, leaves) = board.crossed_by(axis.xy(), sideways, slice_thickness)
  (first, last) = (max(enters, -radius), min(leaves, radius))
  if first > last { return none }
  Patch {
    board,
    center: board.in_section(axis.xy()),
    sideways: board.in_section(sideways),
    height: axis.z,
    climb: knot.slope * slice_thickness,
    radius,
    stretch: knot.stretch,
    first,
    last,
  }
}

fn Patch.half_height_at(self, offset: F64) -> F64 {
  max(@radius * @radius - offset * offset, 0).sqrt() * @stretch
}

// A line through a knot along the log, at one point of a board's section.
data Upright { point: Vec2, heights: Heights }

// Lines through the patch, including the tallest.
fn Patch.uprights(self) -> List<Upright> {
  offsets = [
    0.0.clamp(@first, @last),
    @first,
    mix(@first, @last, 0.3),
    mix(@first, @last, 0.7),
    @last,
  ]
  offsets.map(offset => {
    half_height = @half_height_at(offset)
    (low, high) = (@height - half_height, @height + @climb + half_height)
    Upright {
      point: (@center + @sideways * offset).max(@board.low_corner()).min(@board.high_corner()),
      heights: Heights { low: mix(low, high, @below), high: mix(high, low, @above) },
    }
  })
}

// The least and the greatest depths in the ring record that were seen.
data Survey { least: F64 = F64.infinity(), greatest: F64 = 0 }

// Looks at the ends and the middle of each upright.
fn Patch.survey(self, grain: Grain) -> Survey {
  ends = @board.ends(grain)
  var seen = Survey {}
  for upright in @uprights() {
    Heights { low, high } = upright.heights
    for height in [low, (low + high) / 2, high] {
      depth = grain.depth_at(@board.place_in_log(upright.point, height.clamp(ends.low, ends.high)))
      seen.least = min(seen.least, depth)
      seen.greatest = max(seen.greatest, depth)
    }
  }

  seen
}

// The heights of the uprights that reach between a board's ends.
fn Patch.heights_between(self, ends: Heights) -> Heights {
  var found = no_heights
  for upright in @uprights() {
    if ends.meets(upright.heights) { found.add(upright.heights) }
  }

  found
}

// Rings are smooth, so between the places that were seen they're taken to stray no more than those
// differ, and then by this share of their distance, for a ripple that leaves them the same.
const unseen_slope = 0.03

// Wood that's this close outside a ring is taken to be in it, for the same reason that slices are
// taken to be larger than they are.
const ring_margin = 0.1

// A slice is looked at on its inner side, and its outer side may be up to this much deeper.
const depth_of_slice = 1.0

// A ring may miss a patch by any amount, so the closer looks have to stop somewhere. What could
// hide in a patch that spans this few heights is well within the two allowances above.
const least_span = 0.01

// Adds the heights at which the patch is in some of the rings. A ring's edge may cross it, or dip
// into it between the places that are looked at, and then each part gets a closer look.
fn Patch.add_heights_within(self, depths: Depths, grain: Grain, edit found: Heights) {
  own = @heights_between(@board.ends(grain))
  if found.holds_all(own) { return }

  seen = @survey(grain)
  slack = seen.greatest - seen.least + unseen_slope * own.length()
  (from, to) = (depths.from - depth_of_slice, depths.to + ring_margin)
  if seen.least - slack >= depths.to or seen.greatest + slack < from { return }

  is_all_in = from < seen.least and seen.greatest < to
  is_partly_in = from < seen.greatest and seen.least < to
  if is_all_in or (is_partly_in and own.length() <= slice_thickness) {
    // A mark is in whole millimeters, so a patch that wouldn't add one isn't worth a look.
    return found.add(own.rounded_outward())
  }

  if own.length() <= least_span { return }
  for part in @parts() { part.add_heights_within(depths, grain, edit found) }
}

// At the side of an ellipse, its edge is upright. A patch there still spans many heights when its
// own uprights are this short, and halving those would only double the work.
const least_upright = 0.001

// Its quarters, or else its left and right halves.
fn Patch.parts(self) -> List<Patch> {
  middle = (@first + @last) / 2
  share = 1 - @below - @above
  if share * (2 * @half_height_at(0.0.clamp(@first, @last)) + @climb) < least_upright {
    return [Patch { ..self, last: middle }, Patch { ..self, first: middle }]
  }

  half = share / 2
  [
    Patch { ..self, last: middle, above: @above + half },
    Patch { ..self, last: middle, below: @below + half },
    Patch { ..self, first: middle, above: @above + half },
    Patch { ..self, first: middle, below: @below + half },
  ]
}
