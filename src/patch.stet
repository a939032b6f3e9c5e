// Where a knot's outline passes through a board, one thin slice at a time.
import arrays
import ./board { Board }
import ./grain { Grain }
import ./knot { Knot }
import ./space { Vec2, mix }

// Knots are followed outward in slices this thick. Each slice is taken to be a little larger than
// it is, so that none of a knot can slip between two.
const slice_thickness = 0.25

// A slice of a knot is an upright ellipse, and this is the part of one that's in a board.
pub type Patch {
  board: Board,
  center: Vec2,  // Where the knot's axis is in the board's section.
  sideways: Vec2,
  height: F64,  // The axis's height, and how much it gains in the slice's thickness.
  climb: F64,
  radius: F64,
  stretch: F64,
  first: F64,  // How far it runs to each side of the axis.
  last: F64,
}

// The patches of all of a knot's slices that meet a board, from the pith outward.
pub fn along(knot: Knot, board: Board) -> List<Patch> {
  var patches = List<Patch>(), reach = knot.start
  while reach < knot.end {
    if at(reach, knot, board) is some(patch) { patches.push(patch) }
    reach += slice_thickness
  }

  patches
}

// Returns none if the slice at this reach misses the board.
fn at(reach: F64, knot: Knot, board: Board) -> Patch? {
  axis = knot.axis_at(reach)
  center = board.in_section(axis.xy())
  sideways = board.in_section(knot.outward.perpendicular())
  radius = knot.radius_at(reach + slice_thickness)

  var first = -radius, last = radius
  for dimension in 0..2 {
    near = board.low_corner().component(dimension) - center.component(dimension) - slice_thickness
    far = board.high_corner().component(dimension) - center.component(dimension) + slice_thickness
    pace = sideways.component(dimension)
    if pace == 0 {
      if near > 0 or far < 0 { return none }
    } else {
      first = max(first, min(near / pace, far / pace))
      last = min(last, max(near / pace, far / pace))
    }
  }

  if first > last { return none }
  Patch {
    board,
    center,
    sideways,
    height: axis.z,
    climb: knot.slope * slice_thickness,
    radius,
    stretch: knot.stretch,
    first,
    last,
  }
}

// A line through a knot along the log, at one point of a board's section.
pub data Upright { point: Vec2, low: F64, high: F64 }

// Lines through the patch, including the tallest.
pub fn Patch.uprights(self) -> [Upright; 5] {
  offsets = [
    0.0.clamp(@first, @last),
    @first,
    mix(@first, @last, 0.3),
    mix(@first, @last, 0.7),
    @last,
  ]
  arrays.map(offsets, offset => {
    half_height = max(@radius * @radius - offset * offset, 0).sqrt() * @stretch
    Upright {
      point: (@center + @sideways * offset).max(@board.low_corner()).min(@board.high_corner()),
      low: @height - half_height,
      high: @height + @climb + half_height,
    }
  })
}

// The depths in the ring record at its ends and its middle.
pub fn Upright.depths(self, board: Board, grain: Grain) -> [F64; 3] {
  arrays.map([@low, (@low + @high) / 2, @high], height => {
    grain.depth_at(board.place_in_log(@point, height.clamp(0, grain.trunk.length)))
  })
}
