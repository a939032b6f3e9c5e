// Which knots are pins in a board. cases/pins.tests tries them through the whole command.
import random
import ./board { Board }
import ./branch { PinLimit }
import ./forest
import ./grain { Grain }
import ./marks { mark_of }
import ./samples { board_on, boards_of, grade_of, grades_of, grown, place_in, plain_log, trimmed }
import ./space { Vec3 }
import ./spans { Span }
import ./tree { Seed }
import ./units { Mm }

// How many sound knots and how many loose ones are counted.
fn counts(board: Board, grain: Grain, pins: PinLimit?) -> (Int, Int) {
  listed = grade_of(board, grain, pins)
  (listed.count(:sound), listed.count(:loose))
}

// The limits that are just under a diameter, and a tenth of a millimeter over it.
fn limits_around(diameter: F64) -> (PinLimit?, PinLimit?) {
  under = (diameter * 100 - 0.01).floor().to_int() else panic("a diameter is finite")
  (PinLimit.of(Mm.units(under)), PinLimit.of(Mm.units(under + 10)))
}

// A plain model. It looks all over an upright plane that's beside the first knot's axis, and
// returns the greatest diameter that's drawn there.
fn thickest_on_plane(beside: F64, grain: Grain) -> F64 {
  knot = grain.knots[0]
  var thickest = 0.0
  for step in 0..=1000 {
    axis = knot.axis_at(space.mix(knot.start, knot.end, F64(step) / 1000))
    for level in -20..=20 {
      above = knot.branch.half_height() * F64(level) / 20
      if grain.at(axis + Vec3.of(knot.outward.perpendicular() * beside, above)) is :knot(found) {
        thickest = max(thickest, 2 * found.radius)
      }
    }
  }

  thickest
}

test "a knot of exactly the limit is a pin, and one that's a hundredth thicker isn't" {
  (limit, extra) = (PinLimit(each(Mm(1), 5.55, 20)), each(Mm(0), 0.01))
  grain = plain_log("branch at 500 facing 0 diameter {limit + extra} rise {each(0, 70)} died 5")
  board = boards_of("cut top at 80\nsaw top 20", grain)[0]
  expect counts(board, grain, limit) == if extra == 0 { (0, 0) } else { (0, 1) }
}

test "a pin still ends a clear length" {
  grain = plain_log("branch at 300 facing 0 diameter 6 rise 0 died 5")
  listed = grades_of("pins 6\ncut top at 80\nsaw top 20", grain)[0]
  expect listed.count(:loose) == 0 and listed.clear == Span { from: 303, to: 1000 }
}

test "trimming can leave only a pin" {
  grain = plain_log("branch at 500 facing 0 diameter 10 rise 45 died 12")
  piece = boards_of("cut left at 10\nsaw left 20", grain)[0]
  expect counts(trimmed(piece, 0, 510), grain, none) == (1, 0)
  expect [510, 540, 600].map(top => counts(trimmed(piece, 0, top), grain, 6))
    == [(0, 0), (1, 0), (0, 1)]
}

test "a knot is a pin right up to where it outgrows the limit, and no farther" (
  seed: Seed,
  limit: PinLimit,
) {
  for knot in forest.grown(seed).knots {
    radius = units.to_float(limit) / 2
    if knot.outgrows_at(limit) is some(reach) {
      expect knot.radius_at(reach - 0.000001) < radius < knot.radius_at(reach + 0.000001)
    } else {
      expect knot.full_radius <= radius
    }
  }
}

test "a board that reaches only so far along any knot is judged by the diameter that's drawn there" (
  seed: Seed,
) {
  grain = forest.grown(seed)
  var rng = random.new(seed)
  for _ in 0..12 {
    index = rng.below(grain.knots.size)
    knot = grain.knots[index]
    reach = space.mix(knot.start, knot.end, rng.float().powi(2))
    place = place_in(knot, reach, rng.below(360), min(2 * rng.float(), 0.99))
    :knot(found) = grain.at(place) else continue
    under = limits_around(2 * found.radius).0 else continue
    if found.knot != index { continue }

    // Whichever way a board lies from the place, it has the knot just as it would without `pins`.
    inward = board_on(place, (knot.branch.facing + 180) % 360, 40, 40, 20)
    for board in [inward, board_on(place, rng.below(360), 0, 40, 20)] {
      mark = mark_of(knot, board, grain, under) else panic("the knot was missed")
      expect not mark.is_pin and mark == mark_of(knot, board, grain, none)
    }

    // `board_on` moves the face back by up to a hundredth of a millimeter.
    if limits_around(2 * knot.radius_at(reach + 0.01)).1 is some(over) {
      expect mark_of(knot, inward, grain, over)?.is_pin == true
    }
  }
}

test "the side of a knot can be a pin, if it only outgrows the limit in the bark" {
  branch = "branch at 100 facing 0 diameter 20 rise {each(0, 40)}"
  grain = grown("length 200\nrings 6 6\n{branch}")
  (knot, beside) = (grain.knots[0], each(-8.0, 7.0))
  thickest = thickest_on_plane(beside, grain)
  (some(under), some(over)) = limits_around(thickest) else panic("it's short of its full 20 mm")

  place = knot.origin + Vec3.of(knot.outward.perpendicular() * beside, 0)
  veneer = board_on(place, 90, 100, 100, 0.01)
  expect counts(veneer, grain, under) == (1, 0) and counts(veneer, grain, over) == (0, 0)
}
