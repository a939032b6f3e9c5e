// Clear lengths, and the order of the boards.
import ./forest
import ./samples { SampleTree, grades_of, grown, place_in, plain_log, sawing_of, sawn_pieces }
import ./script { Bearing }
import ./space { vec2 }
import ./tree { Seed }
import ./units { Mm }

// Looks at a fine grid of places in a board, and lists the heights and conditions of its knot wood.
fn knot_wood(board: Board, grain: Grain) -> List<(F64, Condition)> {
  var found = List<(F64, Condition)>()
  for level in 0..=2 {
    for column in 0..=60 {
      part = vec2(F64(column) / 60, F64(level) / 2)
      point = board.low_corner() + (board.high_corner() - board.low_corner()).times(part)
      for row in 0..200 {
        height = F64(row) * 2 + F64(column % 4) / 2 + 0.25
        if grain.at(board.place_in_log(point, height)) is :knot(knot) {
          found.push((height, knot.condition))
        }
      }
    }
  }

  found
}

test "a board that tapers away is only clear as far as it has wood on both faces" {
  // The trunk loses a tenth of a millimeter of radius for each millimeter of height, so the board's
  // outer face runs out after about 300 mm, and its inner face after about 500.
  grain = grown("length 900\ntaper 200\nrings {"5 ".repeat(20)}")
  side = each("top", "bottom", "left", "right")
  board = grade_all(sawn_pieces("cut {side} at 70\nsaw {side} 20", grain), grain, none)[0]
  expect board.clear.from == 0 and 250 < board.clear.to < 350
}

test "a board through the pith of a thin, bowed pole is clear from end to end" {
  grain = grown("length 30000\ntaper 0\nlean 45 toward 90\nrings 5 4")
  board = grades_of("cut top at 2\nsaw top 4", grain)[0]
  expect board.clear == Span { from: 0, to: 30_000 }
}

test "no board from the outside of a tree with no branches is a scrap" (seed: Seed, turn: Bearing) {
  set_time_limit(120s)
  grain = Grain(tree.Tree { ..tree.parse(forest.description(seed)), branches: [] })
  thickness = max(Mm.units(grain.tree.rings.radius().units / 12), 1)
  cuts_text = "kerf 0\nturn {turn}\ncut top at 0\nsaw top {thickness} x all"
  sawing = sawing_of(cuts_text, grain) catch e {
    // A thin tree may bow right away from these cuts.
    expect e.message == "these cuts make no boards"
    return
  }

  outermost = grade_all(sawing.boards.last_items(1), grain, none)[0]
  expect F64(outermost.clear.length()) >= min(300, grain.trunk.length / 2)
}

test "a clear length has no knot in it, and no loose knot is missed" (
  sample: SampleTree,
  turn: Bearing,
) {
  grain = sample.grain()
  pieces =
    sawn_pieces("turn {turn}\ncut top at 2 as a\nsaw top 6\nload a\nsaw left 14 x all", grain)
  for board in grade_all(pieces, grain, none) {
    for (height, condition) in knot_wood(board.board, grain) {
      expect not (F64(board.clear.from) < height < F64(board.clear.to))
      expect board.knots.any(mark => {
        F64(mark.span.from) <= height <= F64(mark.span.to)
          and (condition == :sound or mark.condition == :loose)
      })
    }
  }
}

test "no clear length has a knot in it, in the boards of a tree of any shape" (
  seed: Seed,
  turn: Bearing,
) {
  set_time_limit(120s)
  grain = forest.grown(seed)
  thickness = max(Mm.units(grain.tree.rings.radius().units / 4), 1)
  cuts_text = """
    kerf 0
    turn {turn}
    cut top at 0 as upper
    saw top {thickness}
    load upper
    cut left at 0
    saw left {thickness}
    """

  pieces = sawn_pieces(cuts_text, grain) catch _ { [] }
  expect pieces.size > 0 or grain.tree.rings.radius() < 3  // It may be too thin to give a board.

  for listed in grade_all(pieces, grain, none) {
    for knot in grain.knots {
      for step in 1..50 {
        place = place_in(knot, space.mix(knot.start, knot.end, F64(step) / 50), 45 * step, 0.99)
        if listed.board.holds(listed.board.in_section(place.xy())) and grain.at(place) is :knot(_) {
          expect not (F64(listed.clear.from) < place.z < F64(listed.clear.to))
        }
      }
    }
  }
}

test "an edged board's clear length is between its ends, and has no knot in it" (
  sample: SampleTree,
  turn: Bearing,
) {
  set_time_limit(120s)
  grain = sample.grain()
  cuts_text = "edge 20 30\ntrim 70\nturn {turn}\ncut top at 12\nsaw top 6 x 2"
  sawing = sawing_of(cuts_text, grain) catch e {
    expect e.message == "these cuts make no boards"
    return
  }

  for listed in grade_all(sawing.boards, grain, none) {
    ends = listed.board.ends(grain)
    expect ends.holds(F64(listed.clear.from)) and ends.holds(F64(listed.clear.to))
    for (height, condition) in knot_wood(listed.board, grain) {
      expect not (F64(listed.clear.from) < height < F64(listed.clear.to))
      if condition == :loose and ends.holds(height) { expect listed.count(:loose) > 0 }
    }
  }
}

test "the steepest rings come first, and then the longest clear length" {
  grain = plain_log("branch at 500 facing 0 diameter 20")
  cuts_text = """
    kerf 0
    cut right at 5
    cut left at 5
    cut top at 80
    saw top 20
    cut top at 3
    saw top 6
    cut top at -60
    saw top 20
    """

  boards = grades_of(cuts_text, grain)

  expect boards.map(board => board.number) == [2, 3, 1]
}

test "boards that are alike are listed by number" {
  boards = grades_of("cut right at 5\ncut left at 5\ncut top at 90\nsaw top 2 x 4", plain_log())
  expect boards.map(board => (board.number, board.ring_angle)) == [(1, 0), (2, 0), (3, 0), (4, 0)]
}
