// Judges each board by its ring angle and its knots, and puts the boards in order.
import parallel
import ./angle { Figure }
import ./board { Board, Spot }
import ./branch { Condition, PinLimit }
import ./faces
import ./grain { Grain }
import ./marks { KnotMark, is_dead_knot_at, mark_of, marks_in }
import ./spans { Span }

pub data Graded {
  number: Int,  // Boards are numbered from 1, as they come off the saw.
  board: Board,
  ring_angle: Int,  // Between the rings and the faces, on average, to the nearest 5 degrees.
  figure: Figure,
  knots: List<KnotMark>,
  // The longest length that has wood on both faces, and no knot anywhere in its width or thickness.
  clear: Span,
}

pub fn Graded.count(self, condition: Condition) -> Int {
  @knots.count(mark => mark.counts_as(condition))
}

// Each knot but a pin is counted once.
pub proof fn only_pins_go_uncounted(graded: Graded) {
  claim graded.count(:sound) + graded.count(:loose) == graded.knots.count(mark => not mark.is_pin)
}

// Takes boards in the order that they were sawn, and returns them with the best first.
pub fn grade_all(boards: [Board], grain: Grain, pins: PinLimit?) -> List<Graded> {
  claim has_each_once(result, boards) and is_in_order(result)
  claim every graded in result { graded.has_no_mark_in_clear() }
  claim every graded in result { graded.is_only_loose_if_dead(grain) }

  best_first(parallel.filled_by(boards.size, index => grade(index + 1, boards[index], grain, pins)))
}

// Each board is there under its own number, and there's room for nothing else.
pub spec fn has_each_once(listed: [Graded], boards: [Board]) -> Bool {
  listed.size == boards.size and every index, board in boards {
    any graded in listed {
      graded.number == index + 1 and identical(graded.board, board)
    }
  }
}

// The steepest rings come first, and then the longest clear length. Ties go by number.
pub spec fn is_in_order(boards: [Graded]) -> Bool {
  every i in 1..boards.size {
    (first, next) = (boards[i - 1], boards[i])
    longer_by = (first.clear.to - first.clear.from) - (next.clear.to - next.clear.from)
    first.ring_angle > next.ring_angle
      or (first.ring_angle == next.ring_angle
        and (longer_by > 0 or (longer_by == 0 and first.number <= next.number)))
  }
}

spec fn Graded.has_no_mark_in_clear(self) -> Bool {
  every mark in @knots { mark.span.to <= @clear.from or @clear.to <= mark.span.from }
}

// No board is given a loose knot unless it holds a dead part of one.
spec fn Graded.is_only_loose_if_dead(self, grain: Grain) -> Bool {
  @count(:loose) == 0 or any knot in grain.knots {
    any spot: Spot { is_dead_knot_at(spot, knot, @board, grain) }
  }
}

fn best_first(take boards: List<Graded>) -> List<Graded> {
  claim is_permutation(result, old boards)
  claim is_in_order(result)

  boards.sort_by(graded => (-graded.ring_angle, -graded.clear.length(), graded.number))
  boards
}

fn grade(number: Int, board: Board, grain: Grain, pins: PinLimit?) -> Graded {
  claim result.number == number and identical(result.board, board)
  claim result.knots == marks_in(board, grain, pins)
  claim result.has_no_mark_in_clear() and result.is_only_loose_if_dead(grain)

  // No limit lets a clear length run through a knot that would be found without one.
  claim every knot in grain.knots {
    if mark_of(knot, board, grain, none) is some(mark) {
      mark.span.to <= result.clear.from or result.clear.to <= mark.span.from
    }
  }

  // Without a limit, every knot is counted.
  claim if pins is none {
    result.count(:sound) + result.count(:loose) == result.knots.size
  }

  knots = marks_in(board, grain, pins)
  (ring_angle, figure) = angle.measure(board, grain)
  Graded { number, board, ring_angle, figure, knots, clear: clear_length(board, knots, grain) }
}

fn clear_length(board: Board, knots: [KnotMark], grain: Grain) -> Span {
  flaws = knots.map(mark => mark.span) + faces.run_outs(board, grain)
  spans.longest_clear(board.span(grain), flaws)
}
