// Judges each board by its ring angle and its knots, and puts the boards in order.
import parallel
import ./angle { Figure }
import ./board { Board, Spot }
import ./branch { Condition, PinLimit }
import ./faces
import ./grain { Grain }
import ./knot { Knot }
import ./overlap { Overlap }
import ./patch
import ./rings { Depths, Year }
import ./spans { Span }

// Where a knot passes through a board. It's loose if it's loose anywhere in that board. A pin
// isn't counted, but it ends a clear length like any other knot.
pub data KnotMark { span: Span, condition: Condition, is_pin: Bool }

pub data Graded {
  number: Int,  // Boards are numbered from 1, as they come off the saw.
  board: Board,
  ring_angle: Int,  // Between the rings and the faces, on average, to the nearest 5 degrees.
  figure: Figure,
  knots: List<KnotMark>,
  // The longest length that has wood on both faces, and no knot anywhere in its width or thickness.
  clear: Span,
}

pub fn KnotMark.counts_as(self, condition: Condition) -> Bool {
  @condition == condition and not @is_pin
}

pub fn Graded.count(self, condition: Condition) -> Int {
  @knots.count(mark => mark.counts_as(condition))
}

// Takes boards in the order that they were sawn, and returns them with the best first.
pub fn grade_all(boards: [Board], grain: Grain, pins: PinLimit? = none) -> List<Graded> {
  claim has_each_once(result, boards) and is_in_order(result)
  claim every graded in result { graded.has_no_mark_in_clear() }

  // No board is given a loose knot unless it holds a dead part of one.
  claim every graded in result {
    if graded.count(:loose) > 0 {
      any knot in grain.knots {
        any spot: Spot { is_dead_knot_at(spot, knot, graded.board, grain) }
      }
    }
  }

  best_first(parallel.filled_by(boards.size, index => grade(index + 1, boards[index], grain, pins)))
}

// Each board is there under its own number, and there's room for nothing else.
pub spec fn has_each_once(listed: [Graded], boards: [Board]) -> Bool {
  listed.size == boards.size and every index, board in boards {
    any graded in listed {
      graded.number == index + 1 and identical(graded.board, board)
    }
  }
}

// The steepest rings come first, and then the longest clear length. Ties go by number.
pub spec fn is_in_order(boards: [Graded]) -> Bool {
  every i in 1..boards.size {
    (first, next) = (boards[i - 1], boards[i])
    longer_by = (first.clear.to - first.clear.from) - (next.clear.to - next.clear.from)
    first.ring_angle > next.ring_angle
      or (first.ring_angle == next.ring_angle
        and (longer_by > 0 or (longer_by == 0 and first.number <= next.number)))
  }
}

spec fn Graded.has_no_mark_in_clear(self) -> Bool {
  every mark in @knots { mark.span.to <= @clear.from or @clear.to <= mark.span.from }
}

// Whether a spot is in the board and in the knot, where a ring grew around the dead branch.
spec fn is_dead_knot_at(spot: Spot, knot: Knot, board: Board, grain: Grain) -> Bool {
  board.low_corner().x <= spot.point.x <= board.high_corner().x
    and board.low_corner().y <= spot.point.y <= board.high_corner().y
    and board.ends(grain).low <= spot.height <= board.ends(grain).high
    and knot.holds(spot.place(board))
    and grain.at(spot.place(board)) is :knot(found)
    and knot.branch.died is some(died)
    and died < found.year
    and not (knot.branch.shed is some(shed) and shed < found.year)
}

fn best_first(take boards: List<Graded>) -> List<Graded> {
  claim is_permutation(result, old boards)
  claim is_in_order(result)

  boards.sort_by(graded => (-graded.ring_angle, -graded.clear.length(), graded.number))
  boards
}

fn grade(number: Int, board: Board, grain: Grain, pins: PinLimit? = none) -> Graded {
  claim result.number == number and identical(result.board, board)
  claim result.has_no_mark_in_clear()
  claim every knot in grain.knots {
    if mark_of(knot, board, grain, pins) is some(mark) { result.knots.has(mark) }
  }

  claim every mark in result.knots {
    any knot in grain.knots { mark_of(knot, board, grain, pins) == mark }
  }

  // A limit doesn't change which knots a board has, where they are or which of them are loose.
  claim every knot in grain.knots {
    if mark_of(knot, board, grain, none) is some(plain) {
      mark_of(knot, board, grain, pins) is some(mark)
        and mark.span == plain.span
        and mark.condition == plain.condition
    } else {
      mark_of(knot, board, grain, pins) is none
    }
  }

  // No limit lets a clear length run through a knot that would be found without one.
  claim every knot in grain.knots {
    if mark_of(knot, board, grain, none) is some(mark) {
      mark.span.to <= result.clear.from or result.clear.to <= mark.span.from
    }
  }

  // Each knot but a pin is counted once, and without a limit, that's all of them.
  claim result.count(:sound) + result.count(:loose) == result.knots.count(mark => not mark.is_pin)
  claim if pins is none {
    result.count(:sound) + result.count(:loose) == result.knots.size
  }

  claim if result.count(:loose) > 0 {
    any knot in grain.knots {
      any spot: Spot { is_dead_knot_at(spot, knot, board, grain) }
    }
  }

  knots = grain.knots.filter_map(knot => mark_of(knot, board, grain, pins))
  clear = spans.longest_clear(
    board.span(grain),
    knots.map(mark => mark.span) + faces.run_outs(board, grain),
  )
  (ring_angle, figure) = angle.measure(board, grain)
  Graded { number, board, ring_angle, figure, knots, clear }
}

fn mark_of(knot: Knot, board: Board, grain: Grain, pins: PinLimit? = none) -> KnotMark? {
  // A board's knot is never loose unless the dead branch stayed on the tree into a later year.
  claim if result is some(mark) and mark.condition == :loose {
    knot.branch.died is some(died) and not (knot.branch.shed is some(shed) and shed <= died)
  }

  // Nor is it loose unless this board holds a part of the knot that the branch didn't live to see.
  claim if result is some(mark) and mark.condition == :loose {
    any spot: Spot { is_dead_knot_at(spot, knot, board, grain) }
  }

  // A branch that never outgrew the limit leaves nothing but pins.
  claim if result is some(mark) and pins is some(limit) and knot.branch.diameter <= limit {
    mark.is_pin
  }

  // A knot only fills its outline in the years that its branch was on the tree.
  rings = grain.tree.rings
  depths = rings.depths_of(knot.branch.born, knot.branch.last_year(rings))
  ends = board.ends(grain)
  in_board = try overlap.of(knot, board, ends)
  known = try in_board.spot_within(depths, grain)
  heights = patch.heights_of(knot, board, depths, known.height, grain)
  KnotMark {
    span: heights.span_within(ends),
    condition: if dead_spot(in_board, knot, board, grain) is none { :sound } else { :loose },
    is_pin: pins is some(limit) and not is_thicker_than(limit, in_board, knot, depths, grain),
  }
}

// A knot only widens on its way out, so this looks for any of it past where it outgrows the limit.
// Its outline alone won't do, since that goes on widening through the bark.
fn is_thicker_than(
  limit: PinLimit,
  in_board: Overlap,
  knot: Knot,
  depths: Depths,
  grain: Grain,
) -> Bool {
  reach = knot.outgrows_at(limit) else return false
  thicker = in_board.beyond(reach) else return false
  thicker.spot_within(depths, grain) is not none
}

fn dead_spot(in_board: Overlap, knot: Knot, board: Board, grain: Grain) -> Spot? {
  claim if result is some(spot) { is_dead_knot_at(spot, knot, board, grain) }

  died = try knot.branch.died
  last_year = knot.branch.last_year(grain.tree.rings)
  if died == last_year { return none }

  spot = try in_board.spot_within(grain.tree.rings.depths_of(died + 1, last_year), grain)

  // The search isn't proved, so its answer is checked against the wood that a face would show.
  place = spot.place(board)
  is_dead = grain.at(place) is :knot(found) and died < found.year <= last_year
  is_in_board = board.holds(spot.point) and board.ends(grain).holds(spot.height)
  if not (is_in_board and knot.holds(place) and is_dead) {
    panic("an overlap is inside its board and its knot")
  }

  spot
}
