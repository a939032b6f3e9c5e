import random
import ./forest
import ./samples { board_on, place_in }
import ./space { Vec3 }
import ./tree { Seed }

// Places all over a slice, and its rim, that are in a board and at some depths.
fn places_within(depths: Depths, reach: F64, knot: Knot, board: Board, grain: Grain) -> List<Vec3> {
  List
    .filled_by(360, index => place_in(knot, reach, index, F64(1 + index % 5) / 5))
    .filter(place => board.holds(board.in_section(place.xy())) and board.ends(grain).holds(place.z))
    .filter(place => depths.from <= grain.depth_at(place) < depths.to)
}

// The search works hardest where an edge of the depths that it allows only just misses a place
// that it looks at. A search that runs away fails this test by its time limit.
test "a slice's heights are soon found, wherever the edge of a ring crosses it or grazes it" (
  seed: Seed,
) {
  set_time_limit(120s)
  grain = forest.grown(seed)
  var rng = random.new(seed), effort = 0.0
  while effort < 200 {
    knot = grain.knots[rng.below(grain.knots.size)]
    effort += 5 + knot.branch.half_height()  // A tall slice takes longer, so there are fewer.
    reach = mix(knot.start, knot.end, rng.float())
    around = if rng.chance(0.7) { 90 * rng.below(4) } else { rng.below(360) }
    inside = place_in(knot, reach, around, rng.float())
    board = board_on(inside, rng.below(360), 20_000, 20_000, 20)  // It's wider than any knot.
    slice = at(reach, knot, board) else panic("the board has a place in the slice")
    upright = slice.uprights()[rng.below(5)]
    height = upright.heights.at(rng.float())
    if not board.ends(grain).holds(height) { continue }

    edge = grain.depth_at(board.place_in_log(upright.point, height))
    for depths in [
      Depths { from: edge + depth_of_slice, to: edge + 1000 },
      Depths { from: edge, to: edge + 0.05 },
      Depths { from: 0, to: edge - ring_margin },
    ] {
      var found = no_heights
      slice.add_heights_within(depths, grain, edit found)
      for place in places_within(depths, reach, knot, board, grain) {
        expect found.low <= place.z <= found.high
      }
    }
  }
}
