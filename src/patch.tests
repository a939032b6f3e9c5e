import random
import ./forest
import ./marks { mark_of }
import ./samples { SampleTree, board_on, is_near, place_in }
import ./script { Bearing }
import ./space { Vec3 }
import ./tree { Seed }

// Places all over a slice, and its rim, that are in a board and at some depths.
fn places_within(depths: Depths, reach: F64, knot: Knot, board: Board, grain: Grain) -> List<Vec3> {
  List
    .filled_by(360, index => place_in(knot, reach, index, F64(1 + index % 5) / 5))
    .filter(place => board.holds(board.in_section(place.xy())) and board.ends(grain).holds(place.z))
    .filter(place => depths.from <= grain.depth_at(place) < depths.to)
}

// The search works hardest where an edge of the depths that it allows only just misses a place
// that it looks at. A search that runs away fails this test by its time limit.
test "a slice's heights are soon found, wherever the edge of a ring crosses it or grazes it" (
  seed: Seed,
) {
  set_time_limit(120s)
  grain = forest.grown(seed)
  var rng = random.new(seed), effort = 0.0
  while effort < 200 {
    knot = grain.knots[rng.below(grain.knots.size)]
    effort += 5 + knot.branch.half_height()  // A tall slice takes longer, so there are fewer.
    reach = mix(knot.start, knot.end, rng.float())
    around = if rng.chance(0.7) { 90 * rng.below(4) } else { rng.below(360) }
    inside = place_in(knot, reach, around, rng.float())
    board = board_on(inside, rng.below(360), 20_000, 20_000, 20)  // It's wider than any knot.
    slice = at(reach, knot, board) else panic("the board has a place in the slice")
    upright = slice.uprights()[rng.below(5)]
    height = upright.heights.at(rng.float())
    if not board.ends(grain).holds(height) { continue }

    edge = grain.depth_at(board.place_in_log(upright.point, height))
    for depths in [
      Depths { from: edge + depth_of_slice, to: edge + 1000 },
      Depths { from: edge, to: edge + 0.05 },
      Depths { from: 0, to: edge - ring_margin },
    ] {
      var found = no_heights
      slice.add_heights_within(depths, grain, edit found)
      for place in places_within(depths, reach, knot, board, grain) {
        expect found.low <= place.z <= found.high
      }
    }
  }
}

type Percent = Int where 0 <= it <= 99

test "a stub is only marked at heights where the board has a ring that's old enough to hold it" (
  sample: SampleTree,
  around: Bearing,
  percent: Percent,
) {
  grain = sample.with_all_shed().grain()
  for knot in grain.knots {
    healed = grain.tree.rings.depth_after(knot.branch.shed else panic("every branch was shed"))
    for short_of_end in [0.1, 1, 3] {
      place = place_in(knot, knot.fades_from - short_of_end, around, F64(percent) / 100)
      needle = board_on(place, 0, 0, 0.01, 0.01)
      mark = mark_of(knot, needle, grain, none) else continue

      // A mark is rounded outward, so its ends may be a little past the knot.
      for end in [mark.span.from, mark.span.to] {
        expect [-1.5, -1, -0.5, 0, 0.5, 1, 1.5].any(nudge => {
          height = (F64(end) + nudge).clamp(0, grain.trunk.length)
          grain.depth_at(Vec3.of(place.xy(), height)) < healed + 0.25
        })
      }
    }
  }
}

// Whether a place is within a few tenths of a millimeter of a knot's outline, and of the rings that
// the knot fills.
fn is_at_knot(place: Vec3, knot: Knot, grain: Grain) -> Bool {
  rings = grain.tree.rings
  is_near(knot, place, 0.6)
    and grain.depth_at(place) < rings.depth_after(knot.branch.shed else rings.years()) + 0.25
}

test "a mark only begins and ends where the board is at its knot" (seed: Seed) {
  grain = forest.grown(seed)
  var rng = random.new(seed)
  for _ in 0..8 {
    knot = grain.knots[rng.below(grain.knots.size)]
    reach = knot.end + 2 - rng.float().powi(2) * (knot.end - knot.start + 4)
    place = place_in(knot, reach, rng.below(360), 1.3)
    mark = mark_of(knot, board_on(place, rng.below(360), 0, 0.01, 0.01), grain, none) else continue

    // A mark is rounded to whole millimeters.
    for end in [mark.span.from, mark.span.to] {
      heights =
        List.filled_by(21, step => (F64(end - 1) + F64(step) / 10).clamp(0, grain.trunk.length))
      expect heights.any(height => is_at_knot(Vec3.of(place.xy(), height), knot, grain))
    }
  }
}
