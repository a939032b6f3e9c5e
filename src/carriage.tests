import random
import ./forest
import ./samples { SampleTree, grown, place_in }
import ./tree { Seed }

test "no wood sticks out of the bounds" (sample: SampleTree, turn: Bearing) {
  grain = sample.grain()
  carriage = Carriage(grain, turn)
  for side in Side.all {
    outward = carriage.toward(side)
    face = outward * units.to_float(carriage.bounds.face(side))
    for across in -120..=120 by 4 {
      for height in 0..=400 by 8 {
        place = Vec3.of(face + outward.perpendicular() * F64(across), F64(height))
        expect grain.at(place) is :air | :bark(_)
      }
    }
  }
}

// Looks at the outermost wood at random places, most of them on swellings.
fn expect_within_bounds(grain: Grain, turn: Bearing, seed: Seed) {
  carriage = Carriage(grain, turn)
  var rng = random.new(seed)
  for _ in 0..200 {
    knot = grain.knots[rng.below(grain.knots.size)]
    on_swelling =
      place_in(knot, knot.fades_from * (0.5 + rng.float()), rng.below(360), 2 * rng.float())
    height = if rng.chance(0.7) {
      on_swelling.z.clamp(0, grain.trunk.length)
    } else {
      grain.trunk.length * rng.float()
    }

    pith = grain.trunk.pith_at(height)
    outward = if rng.chance(0.7) {
      (on_swelling.xy() - pith).normalize_or_zero()
    } else {
      space.toward(F64(rng.below(360)))
    }

    edge = space.crossing(out => grain.at(Vec3.of(pith + outward * out, height)) is :air | :bark(_))
    for side in Side.all {
      expect (pith + outward * edge).dot(carriage.toward(side))
        < units.to_float(carriage.bounds.face(side))
    }
  }
}

test "no wood sticks out of the bounds in a tree of any shape" (seed: Seed, turn: Bearing) {
  expect_within_bounds(forest.grown(seed), turn, seed)
}

test "the bounds hold the bow of a very short log" {
  expect_within_bounds(
    grown("species oak\nlength 150\nlean 45 toward 90\nrings 4\nbranch at 5 facing 0 diameter 1"),
    0,
    0,
  )
}

test "the bounds hold the swelling around a crowd of thick branches" {
  grain = grown("""
    seed 1975
    length 7523.86
    taper 5.94
    lean 19 toward -303
    rings 2.26 2.26 32.59
    whorl 7 at 167.59 facing -320 diameter 330.07 rise 10 died 1 shed 2
    """)

  expect_within_bounds(grain, 175, each(0..5))
}

test "turning the log brings its wide side to the bottom" {
  grain = grown("length 500\nlean 15 toward 90\nrings 25 25 25 25")
  level = Carriage(grain, 0).bounds
  turned = Carriage(grain, 90).bounds
  expect 130 < level.right < 155 and 70 < level.left < 85
  expect turned
    == Block { top: level.left, right: level.top, bottom: level.right, left: level.bottom }
}
