// A trimmed board only has the parts of knots that are between its own ends.
import random
import ./forest
import ./marks { mark_of }
import ./overlap { is_marked }
import ./samples { board_on, boards_of, grade_of, place_in, plain_log, trimmed }
import ./spans { Span }
import ./tree { Seed }
import ./space

test "a knot that was trimmed away doesn't count, even if it touches the board's end" {
  grain = plain_log("branch at 500 facing 0 diameter 20 rise 0 died 5")
  piece = boards_of("cut top at 80\nsaw top 20", grain)[0]
  (from, to, knots, clear) = each(
    (100, 490, 0, Span { from: 100, to: 490 }),
    (510, 900, 0, Span { from: 510, to: 900 }),
    (100, 500, 1, Span { from: 100, to: 490 }),
    (500, 900, 1, Span { from: 510, to: 900 }),
  )

  board = grade_of(trimmed(piece, from, to), grain, none)
  expect board.knots.size == knots and board.clear == clear
}

test "a knot whose loose part was trimmed away is sound" {
  grain = plain_log("branch at 500 facing 0 diameter 10 rise 45 died 12")
  piece = boards_of("cut left at 10\nsaw left 20", grain)[0]
  expect grade_of(trimmed(piece, 0, 540), grain, none).knots.map(mark => mark.condition) == [:sound]
  expect grade_of(trimmed(piece, 0, 600), grain, none).knots.map(mark => mark.condition) == [:loose]
  expect grade_of(trimmed(piece, 590, 900), grain, none).knots.map(mark => mark.condition)
    == [:loose]
}

test "a board that's trimmed through any knot has what's left of it, and no more" (seed: Seed) {
  grain = forest.grown(seed)
  top = grain.tree.length.to_int(:floor)
  var rng = random.new(seed)
  for _ in 0..8 {
    index = rng.below(grain.knots.size)
    knot = grain.knots[index]
    place = place_in(knot, space.mix(knot.start, knot.end, rng.float()), rng.below(360), 0.99)
    height = place.z.floor().to_int_clamped()
    if height >= top or not (grain.at(place) is :knot(found) and found.knot == index) { continue }

    // One board ends just above the place, and the other begins just below it.
    for (from, to) in [(0, height + 1), (height, top)] {
      board = trimmed(board_on(place, rng.below(360), 40, 40, 20), from, to)
      expect is_marked(place, index, board, grain)
    }

    // A needle through the place has no knot beyond the heights that it's marked at.
    needle = board_on(place, 0, 0, 0.01, 0.01)
    span = mark_of(knot, needle, grain, none)?.span else panic("the knot was missed")
    for (from, to) in [(0, span.from), (span.to, top)] {
      if from < to {
        expect mark_of(knot, trimmed(needle, from, to), grain, none) is none
      }
    }
  }
}
