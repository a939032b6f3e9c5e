// The part of a knot's outline that's in a board. It's never too large, so a board that only
// touches a knot has none. marks.stet says how it differs from a patch.
import ./board { Board, Spot }
import ./grain { Grain }
import ./knot { Knot }
import ./rings { Depths }
import ./space { Vec3, mix, vec3 }
import ./spans { Heights }

// The overlap keeps this far inside every surface, so that rounding can't put a spot outside.
const hair = 0.000001

// It lies between the reaches `near` and `far`, and between the board's ends.
pub type Overlap { knot: Knot, board: Board, ends: Heights, near: F64, far: F64 }

pub fn of(knot: Knot, board: Board, ends: Heights) -> Overlap? {
  (nearest, farthest) = board.shadow_on(knot.origin.xy(), knot.outward, -hair)
  whole = Overlap {
    knot,
    board,
    ends: Heights { low: ends.low + hair, high: ends.high - hair },
    near: max(knot.start, nearest),
    far: min(knot.end, farthest),
  }

  // The outline and the board are both convex, so each of these is one stretch.
  (start, end) = try where_positive(whole.near, whole.far, reach => {
    whole.radius_at(reach) - whole.past_the_ends(reach)
  })

  (near, far) = try where_positive(start, end, reach => {
    (first, last) = whole.sides_at(reach)
    last - first
  })

  Overlap { ..whole, near, far }
}

// The part of it that's farther out than a reach.
pub fn Overlap.beyond(self, reach: F64) -> Overlap? {
  if @far <= reach { return none }
  Overlap { ..self, near: max(@near, reach) }
}

// Returns the stretch in which a function with a single peak is above zero.
fn where_positive(from: F64, to: F64, value_at: fn(F64) -> F64) -> (F64, F64)? {
  var low = from, high = to
  while high - low > hair {
    (left, right) = (mix(low, high, 0.4), mix(low, high, 0.6))
    if value_at(left) < value_at(right) { low = left } else { high = right }
  }

  peak = (low + high) / 2
  if from >= to or value_at(peak) <= 0 { return none }
  (last_positive(peak, from, value_at), last_positive(peak, to, value_at))
}

fn last_positive(peak: F64, limit: F64, value_at: fn(F64) -> F64) -> F64 {
  var inside = peak, outside = limit
  while (outside - inside).abs() > hair {
    middle = (inside + outside) / 2
    if value_at(middle) > 0 { inside = middle } else { outside = middle }
  }

  inside
}

fn Overlap.radius_at(self, reach: F64) -> F64 { @knot.radius_at(reach) - hair }

// How far the axis is above or below the board, in the same measure as the knot's radius.
fn Overlap.past_the_ends(self, reach: F64) -> F64 {
  height = @knot.axis_at(reach).z
  (height - height.clamp(@ends.low, @ends.high)).abs() / @knot.stretch
}

// How far it runs to each side of the axis. They're the wrong way round where it misses the board.
fn Overlap.sides_at(self, reach: F64) -> (F64, F64) {
  half_width = other_leg(@radius_at(reach), @past_the_ends(reach))
  (first, last) = @board.crossed_by(@knot.axis_at(reach).xy(), @knot.outward.perpendicular(), -hair)
  (max(first, -half_width), min(last, half_width))
}

fn other_leg(hypotenuse: F64, leg: F64) -> F64 {
  max(hypotenuse * hypotenuse - leg * leg, 0).sqrt()
}

// The spot that's a share of the way out along the overlap (x), across it (y) and up it (z).
fn Overlap.spot_at(self, shares: Vec3) -> Spot {
  reach = mix(@near, @far, shares.x)
  axis = @knot.axis_at(reach)
  (first, last) = @sides_at(reach)
  beside = mix(first, last, shares.y)
  half_height = other_leg(@radius_at(reach), beside) * @knot.stretch
  Spot {
    point: @board.in_section(axis.xy() + @knot.outward.perpendicular() * beside),
    height: mix(
      max(axis.z - half_height, @ends.low),
      min(axis.z + half_height, @ends.high),
      shares.z,
    ),
  }
}

// Finds a spot in the overlap whose depth is one of these, if there is one.
pub fn Overlap.spot_within(self, depths: Depths, grain: Grain) -> Spot? {
  var cells: List<Cell> = [Cell { corner: Vec3.zero(), size: vec3(1, 1, 1) }]
  while cells.pop() is some(cell) {
    samples = cell.grid().map(shares => {
      spot = @spot_at(shares)
      Sample { spot, depth: grain.depth_at(spot.place(@board)) }
    })

    for sample in samples {
      if depths.from + hair < sample.depth < depths.to - hair { return sample.spot }
    }

    // The depths may still be between the samples, and then each half gets a closer look.
    doubts = Way.all.map(way => doubt_along(way, samples))
    slack = doubts.sum()
    is_too_deep = samples.all(sample => sample.depth - slack >= depths.to)
    is_too_shallow = samples.all(sample => sample.depth + slack <= depths.from)
    if is_too_deep or is_too_shallow or slack < 10 * hair { continue }

    worst = doubts.find_max_by(doubt => doubt) else panic("there are three ways")
    cells.extend(cell.halves(Way.all[worst]))
  }

  none
}

data Sample { spot: Spot, depth: F64 }

// A part of an overlap, in shares.
data Cell { corner: Vec3, size: Vec3 }

// `stride` is how far apart neighbors in that direction are, in a cell's grid.
table Way | stride: Int {
  out     | 1
  across  | 3
  up      | 9
}

// Its corners, its middle, and the middles of its edges and sides.
fn Cell.grid(self) -> List<Vec3> { List.filled_by(27, index => @corner + @offset_of(index)) }

fn Cell.offset_of(self, index: Int) -> Vec3 {
  @size.times(vec3(F64(index % 3), F64(index / 3 % 3), F64(index / 9))) / 2
}

fn Cell.halves(self, way: Way) -> [Cell; 2] {
  half = @offset_of(way.stride)
  [
    Cell { corner: @corner, size: @size - half },
    Cell { corner: @corner + half, size: @size - half },
  ]
}

// Samples that are d apart can hide a ripple of this times d squared, until they span all of it.
const ripple_bend = 0.015
const ripple_width = 5.0

// How far the depth is taken to stray between neighboring samples. Rings are smooth, so that's no
// more than they differ, and then a little for a ripple that leaves both the same.
fn doubt_along(way: Way, samples: [Sample]) -> F64 {
  var doubt = 0.0
  for index, sample in samples {
    if index / way.stride % 3 == 2 { continue }

    next = samples[index + way.stride]
    apart =
      Vec3.of(next.spot.point - sample.spot.point, next.spot.height - sample.spot.height).length()
    doubt =
      max(doubt, (next.depth - sample.depth).abs() + ripple_bend * apart * min(apart, ripple_width))
  }

  doubt
}
