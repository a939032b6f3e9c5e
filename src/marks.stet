// Finds the knots in a board. That takes two searches, since its answers have to err opposite ways.
//
// overlap.stet says whether a board has a knot, whether that's loose, and whether it outgrows the
// pin limit. A board mustn't be charged with what it only touches, so an overlap is never too
// large, and a yes comes with a spot that's really in both the board and the knot.
//
// patch.stet says which heights the knot covers, once an overlap has shown that it's there. A clear
// length mustn't hold any of it, so a patch is never too small.
//
// Both sample the rings, and allow for a ripple between samples, but the allowances aren't alike.
// An overlap's says when to look closer for a spot, right down to a hair. A patch's says when a
// part can be ruled out, and has margins beside it, since a mark is only in whole millimeters.
import ./board { Board, Spot }
import ./branch { Condition, PinLimit }
import ./grain { Grain }
import ./knot { Knot }
import ./overlap { Overlap }
import ./patch
import ./rings { Depths }
import ./spans { Span }

// Where a knot passes through a board. It's loose if it's loose anywhere in that board. A pin
// isn't counted, but it ends a clear length like any other knot.
pub data KnotMark { span: Span, condition: Condition, is_pin: Bool }

pub fn KnotMark.counts_as(self, condition: Condition) -> Bool {
  @condition == condition and not @is_pin
}

pub fn marks_in(board: Board, grain: Grain, pins: PinLimit?) -> List<KnotMark> {
  claim every knot in grain.knots {
    if mark_of(knot, board, grain, pins) is some(mark) { result.has(mark) }
  }

  claim every mark in result {
    any knot in grain.knots { mark_of(knot, board, grain, pins) == mark }
  }

  // A limit doesn't change which knots a board has, where they are or which of them are loose.
  claim every knot in grain.knots {
    if mark_of(knot, board, grain, none) is some(plain) {
      mark_of(knot, board, grain, pins) is some(mark)
        and mark.span == plain.span
        and mark.condition == plain.condition
    } else {
      mark_of(knot, board, grain, pins) is none
    }
  }

  grain.knots.filter_map(knot => mark_of(knot, board, grain, pins))
}

pub fn mark_of(knot: Knot, board: Board, grain: Grain, pins: PinLimit?) -> KnotMark? {
  // A board's knot is never loose unless the dead branch stayed on the tree into a later year.
  claim if result is some(mark) and mark.condition == :loose {
    knot.branch.died is some(died) and not (knot.branch.shed is some(shed) and shed <= died)
  }

  // Nor is it loose unless this board holds a part of the knot that the branch didn't live to see.
  claim if result is some(mark) and mark.condition == :loose {
    any spot: Spot { is_dead_knot_at(spot, knot, board, grain) }
  }

  // Nothing is a pin without a limit.
  claim if result is some(mark) and pins is none { not mark.is_pin }

  // A branch that never outgrew the limit leaves nothing but pins.
  claim if result is some(mark) and pins is some(limit) and knot.branch.diameter <= limit {
    mark.is_pin
  }

  // A knot only fills its outline in the years that its branch was on the tree.
  rings = grain.tree.rings
  depths = rings.depths_of(knot.branch.born, knot.branch.last_year(rings))
  ends = board.ends(grain)
  in_board = try overlap.of(knot, board, ends)
  known = try in_board.spot_within(depths, grain)
  heights = patch.heights_of(knot, board, depths, known.height, grain)
  KnotMark {
    span: heights.span_within(ends),
    condition: if dead_spot(in_board, knot, board, grain) is none { :sound } else { :loose },
    is_pin: pins is some(limit) and not is_thicker_than(limit, in_board, knot, depths, grain),
  }
}

// A knot only widens on its way out, so this looks for any of it past where it outgrows the limit.
// Its outline alone won't do, since that goes on widening through the bark.
fn is_thicker_than(
  limit: PinLimit,
  in_board: Overlap,
  knot: Knot,
  depths: Depths,
  grain: Grain,
) -> Bool {
  reach = knot.outgrows_at(limit) else return false
  thicker = in_board.beyond(reach) else return false
  thicker.spot_within(depths, grain) is not none
}

fn dead_spot(in_board: Overlap, knot: Knot, board: Board, grain: Grain) -> Spot? {
  claim if result is some(spot) { is_dead_knot_at(spot, knot, board, grain) }

  died = try knot.branch.died
  last_year = knot.branch.last_year(grain.tree.rings)
  if died == last_year { return none }

  spot = try in_board.spot_within(grain.tree.rings.depths_of(died + 1, last_year), grain)

  // The search isn't proved, so its answer is checked against the wood that a face would show.
  place = spot.place(board)
  is_dead = grain.at(place) is :knot(found) and died < found.year <= last_year
  is_in_board = board.holds(spot.point) and board.ends(grain).holds(spot.height)
  if not (is_in_board and knot.holds(place) and is_dead) {
    panic("an overlap is inside its board and its knot")
  }

  spot
}

// Whether a spot is in the board and in the knot, where a ring grew around the dead branch.
pub spec fn is_dead_knot_at(spot: Spot, knot: Knot, board: Board, grain: Grain) -> Bool {
  board.low_corner().x <= spot.point.x <= board.high_corner().x
    and board.low_corner().y <= spot.point.y <= board.high_corner().y
    and board.ends(grain).low <= spot.height <= board.ends(grain).high
    and knot.holds(spot.place(board))
    and grain.at(spot.place(board)) is :knot(found)
    and knot.branch.died is some(died)
    and died < found.year
    and not (knot.branch.shed is some(shed) and shed < found.year)
}
