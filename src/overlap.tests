// Boards that only just have a knot, or its loose part, and boards that only just miss one.
import random
import ./branch { Condition }
import ./forest
import ./marks { mark_of }
import ./samples { SampleTree, board_on, grown, place_in }
import ./script { Bearing }
import ./tree { Seed }
import ./units { Mm }

type Percent = Int where 0 <= it <= 99

// Follows a line out through a knot, and returns the last place on it that's in that knot.
fn tip_of(index: Size, around: Int, share: F64, grain: Grain) -> (Vec3, Condition)? {
  knot = grain.knots[index]
  var reach = knot.end
  while reach > knot.start {
    place = place_in(knot, reach, around, share)
    if grain.at(place) is :knot(found) and found.knot == index { return (place, found.condition) }
    reach -= 0.03
  }

  none
}

test "a board that only grazes the tip of a stub still has its knot" (
  sample: SampleTree,
  around: Bearing,
  percent: Percent,
  turn: Bearing,
) {
  grain = sample.with_all_shed().grain()
  for index, knot in grain.knots {
    (place, condition) = tip_of(index, around, F64(percent) / 100, grain) else continue
    for up in [knot.branch.facing, turn] {
      for left in [Mm.units(0), 40] {
        mark = mark_of(knot, board_on(place, up, left, 40, 20), grain, none)
          else panic("the knot was missed")

        expect F64(mark.span.from) <= place.z <= F64(mark.span.to)
        expect condition == :sound or mark.condition == :loose
      }
    }
  }
}

test "a stub is loose if the dead ring only bulges into the rim of its end" {
  (tree, around, up) = each(
    (
      "seed 626\nlean 22 toward 321\nbranch at 229 facing 98 diameter 75 rise 45 died 37 shed 38",
      156,
      297,
    ),
    (
      "seed 804\nlean 12 toward 231\nbranch at 482 facing 129 diameter 88 rise 32 died 24 shed 25",
      207,
      283,
    ),
  )

  grain = grown("length 600\ntaper 0\nyears 30 good\nyears 10 fair\n{tree}")
  (place, condition) = tip_of(0, around, 0.995, grain) else panic("the line is in the knot")
  expect condition == :loose
  expect mark_of(grain.knots[0], board_on(place, up, 80, 80, 20), grain, none)?.condition == :loose
}

// Whether a board's mark covers a place in a knot, and is loose if the knot is loose there.
pub fn is_marked(place: Vec3, index: Size, board: Board, grain: Grain) -> Bool {
  mark = mark_of(grain.knots[index], board, grain, none) else return false
  is_loose = grain.at(place) is :knot(found) and found.condition == :loose
  around = Heights { low: place.z, high: place.z.ceil() }.span_within(board.ends(grain))
  mark.span.from <= around.from
    and around.to <= mark.span.to
    and (mark.condition == :loose or not is_loose)
}

fn expect_grazed_knots_marked(seed: Seed) {
  grain = forest.grown(seed)
  var rng = random.new(seed)
  for _ in 0..4 {
    index = rng.below(grain.knots.size)
    knot = grain.knots[index]
    around = rng.below(360)
    (tip, _) = tip_of(index, around, min(1.3 * rng.float(), 0.995), grain) else continue
    side = place_in(knot, space.mix(knot.start, knot.end, rng.float()), around, 0.999)
    sideways = if (side - knot.origin).xy().dot(space.toward(F64(knot.branch.facing + 90))) > 0 {
      90
    } else {
      270
    }

    for (place, away) in [(tip, 0), (side, sideways)] {
      if not (grain.at(place) is :knot(found) and found.knot == index) { continue }

      for up in [(knot.branch.facing + away) % 360, rng.below(360)] {
        for left in [Mm.units(0), 40] {
          expect is_marked(place, index, board_on(place, up, left, 40, 20), grain)
        }
      }
    }
  }
}

test "a board that only grazes any knot, at its end or its side, still has it" (seed: Seed) {
  expect_grazed_knots_marked(seed)
}

test "a board has a very thick knot even if the last ring only ripples into that knot's edge" {
  expect_grazed_knots_marked(287_686_477)
}

test "a knot that turns loose just as it leaves the top of the log is loose" {
  expect_grazed_knots_marked(5900)
}

test "a living branch's knot isn't missed where the bark cuts across it" {
  grain = grown("length 400\nrings 25 25 25 25\nbranch at 200 facing 0 diameter 60")
  (share, left) = (each(0.5, 0.995), each(Mm(0), 40))
  for around in 0..360 by 30 {
    (place, _) = tip_of(0, around, share, grain) else panic("the line is in the knot")
    expect is_marked(place, 0, board_on(place, 0, left, 40, 20), grain)
  }
}

// The depth in the ring record at a reach, on a line out through a knot.
fn depth_on_line(reach: F64, knot: Knot, around: Int, share: F64, grain: Grain) -> F64 {
  place = place_in(knot, reach, around, share)
  grain.depth_at(Vec3.of(place.xy(), min(place.z, grain.trunk.length)))
}

// The reach at which such a line comes to a depth.
fn reach_at_depth(depth: F64, knot: Knot, around: Int, share: F64, grain: Grain) -> F64 {
  knot.start
    + space.crossing(out => depth_on_line(knot.start + out, knot, around, share, grain) > depth)
}

// Tries boards that reach out along a knot only as far as a depth.
fn expect_marked_up_to(seed: Seed, depth_in: fn(Knot, Grain) -> F64) {
  grain = forest.grown(seed)
  var rng = random.new(seed)
  for _ in 0..4 {
    index = rng.below(grain.knots.size)
    knot = grain.knots[index]
    (around, share) = (rng.below(360), min(2 * rng.float(), 0.995))
    reach = reach_at_depth(depth_in(knot, grain), knot, around, share, grain)
    place = place_in(knot, reach, around, share)
    if not (grain.at(place) is :knot(found) and found.knot == index) { continue }

    for up in [(knot.branch.facing + 180) % 360, rng.below(360)] {
      for left in [Mm.units(0), 40] {
        expect is_marked(place, index, board_on(place, up, left, 40, 20), grain)
      }
    }
  }
}

test "a board that only just reaches the loose part of a knot has a loose knot" (seed: Seed) {
  for deep in [0.1, 0.001] {
    expect_marked_up_to(seed, (knot, _) => knot.death_depth + deep)
  }
}

test "a board has a loose knot even if the dead ring only bulges into its face" {
  expect_marked_up_to(each(118, 464, 758, 814, 898, 2523), (knot, _) => knot.death_depth + 0.1)
}

fn expect_first_ring_marked(seed: Seed) {
  expect_marked_up_to(seed, (knot, grain) => {
    // Any nearer to its point, a knot may be thinner than the millionth of a millimeter that
    // counts.
    by_its_point = depth_on_line(knot.start + 0.05, knot, 0, 0, grain)
    max(grain.tree.rings.depth_after(knot.branch.born - 1) + 0.01, by_its_point)
  })
}

test "a board that only just reaches a knot's first ring has that knot" (seed: Seed) {
  expect_first_ring_marked(seed)
}

test "a board has a steep knot that enters its first ring between two slices" {
  expect_first_ring_marked(each(1987, 3573, 6304, 10_561))
}

// The least reach at which a knot meets a dead ring. The lines that are tried are closer together
// than the ripples in a ring, however thick the knot is.
fn first_dead_reach(knot: Knot, grain: Grain) -> F64 {
  circles = (knot.full_radius / 5).to_int_clamped(3, 100)
  var first = knot.end
  for circle in 0..=circles {
    share = F64(circle) / F64(circles)
    for spoke in 0..min(8 * circles, 360) {
      around = spoke * 360 / min(8 * circles, 360)
      if depth_on_line(first, knot, around, share, grain) > knot.death_depth {
        first = min(first, reach_at_depth(knot.death_depth, knot, around, share, grain))
      }
    }
  }

  first
}

fn expect_sound_short_of_dead_ring(seed: Seed) {
  grain = forest.grown(seed)
  for knot in grain.knots.filter(each => each.branch.died is not none).last_items(4) {
    first_dead = first_dead_reach(knot, grain)

    // The board has the knot's whole width, and stops a millimeter short of the first dead ring.
    short = knot.axis_at(first_dead - 1)
    if first_dead - 1 <= knot.start or short.z > grain.trunk.length { continue }

    board = board_on(short, (knot.branch.facing + 180) % 360, 600, 600, 20)
    condition = mark_of(knot, board, grain, none)?.condition

    // A swelling can push the branch's first ring out beyond such a board, and its knot with it.
    is_born = grain.depth_at(short) > grain.tree.rings.depth_after(knot.branch.born - 1)
    expect condition == :sound or (condition is none and not is_born)
  }
}

test "a board that holds just the sound part of a dead branch's knot has a sound knot" (
  seed: Seed,
) {
  expect_sound_short_of_dead_ring(seed)
}

test "a board has no loose knot where a limb's swelling leaves it short of even the sound part" {
  expect_sound_short_of_dead_ring(616_439_221)
}

test "a board that stops at the side or the root of any knot doesn't have it" (seed: Seed) {
  grain = forest.grown(seed)
  for knot in grain.knots.last_items(8) {
    for (turn, distance) in [(90, knot.full_radius), (270, knot.full_radius), (180, -knot.start)] {
      // `board_on` moves the face back by up to a hundredth of a millimeter.
      up = (knot.branch.facing + turn) % 360
      place = knot.origin + Vec3.of(space.toward(F64(up)) * (distance + 0.01), 0)
      expect mark_of(knot, board_on(place, up, 9000, 9000, 20), grain, none) is none
    }
  }
}
