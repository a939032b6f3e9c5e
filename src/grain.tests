import random
import ./branch { Branch }
import ./forest
import ./samples { SampleTree, grown, is_near, place_in }
import ./script { Bearing }
import ./space { vec3 }
import ./tree { Seed }

// Walks out from the pith across the base, and lists each ring that it enters.
fn years_on_base(grain: Grain, bearing: Bearing) -> List<Int> {
  var years = List<Int>(), radius = 0.0
  while grain.at(Vec3.of(space.toward(F64(bearing)) * radius, 0)) is :wood(wood) {
    if years.last() != wood.season.year { years.push(wood.season.year) }
    radius += 0.015
  }

  years
}

test "the base shows exactly one ring for each year" (sample: SampleTree, bearing: Bearing) {
  grain = sample.grain()
  for direction in [bearing] + grain.tree.branches.map(branch => branch.facing) {
    expect years_on_base(grain, direction) == List.filled_by(12, index => index + 1)
  }
}

test "the base of a tree of any age and shape shows exactly one ring for each year" (
  seed: Seed,
  bearing: Bearing,
) {
  grain = forest.grown(seed)
  lowest = grain.tree.branches.min_by(
    branch => units.to_float(branch.height) - branch.half_height()
  ) else panic("a tree of the forest has a branch")

  for direction in [bearing, lowest.facing] {
    expect years_on_base(grain, direction)
      == List.filled_by(grain.tree.rings.years(), index => index + 1)
  }
}

test "rings of any width, and the lowest branch, leave the base whole" {
  grain = grown("""
    length 100
    taper 0.5
    lean {each(0, 45)} toward 200
    rings 0.05 50 0.05 0.05 50 0.05
    branch at 30.01 facing 20 diameter 60 rise 0 died 2
    """)

  expect years_on_base(grain, each(20, 30, 200)) == [1, 2, 3, 4, 5, 6]
}

// Twenty rings of 5 mm, and a level branch that points right.
fn with_branch(life: Str) -> Grain {
  grown("""
    length 1000
    taper 0
    rings {"5 ".repeat(20)}
    branch at 500 facing 90 diameter 16 rise 0 {life}
    """)
}

// What a drill would pass through along that branch, and the trunk's ring where each part begins.
// It reads the ring from the plain wood just beside the knot.
fn drilled(grain: Grain) -> List<(Text, Int)> {
  var found = List<(Text, Int)>()
  for step in 1..1200 {
    x = F64(step) / 10
    name = match grain.at(vec3(x, 0, 500)) {
      :knot(knot) => knot.condition.name
      :wood(_) => "wood"
      :bark(_) | :air => break
    }

    if found.last() is some((last, _)) and last == name { continue }

    // Half a ring further on, so that it's clear of the edge between two years.
    beside = space.crossing(z => grain.at(vec3(x + 2.5, 0, 500 + z)) is not :knot(_))
    :wood(wood) = grain.at(vec3(x + 2.5, 0, 500 + beside)) else panic("wood surrounds the knot")
    found.push((name, wood.season.year))
  }

  found
}

test "a knot is sound while its branch lives, then loose, and ends where it was shed" {
  expect drilled(with_branch("")) == [("sound", 1)]
  expect drilled(with_branch("died 20")) == [("sound", 1)]
  expect drilled(with_branch("died 19")) == [("sound", 1), ("loose", 20)]
  expect drilled(with_branch("born 4 died 9 shed 14"))
    == [("wood", 1), ("sound", 4), ("loose", 10), ("wood", 15)]
}

test "a twig in the swelling of a thick limb has its knot in its own years" {
  limb = "branch at 420 facing 90 diameter 100 rise 0"
  (life, first, last) = each(("died 19", 1, 20), ("died 13 shed 14", 1, 14), ("born 12", 12, 20))
  grain = with_branch("{life}\n{limb}")
  years = List
    .filled_by(1500, step => grain.at(vec3(F64(step) / 10, 0, 500)))
    .filter_map(material => if material is :knot(found) { found.year } else { none })

  expect years.first() == first and years.last() == last
}

test "the wood beside a loose knot grew after the branch died" (sample: SampleTree) {
  grain = sample.grain()
  for index, knot in grain.knots {
    for step in 1..100 {
      place = knot.axis_at(knot.end * F64(step) / 100)
      :knot(found) = grain.at(place) else continue
      if found.knot != index or found.condition == :sound { continue }

      // Knots only push rings outward, so with no knots this place would be in a later ring still.
      died = knot.branch.died else panic("a living branch's knot was called loose")
      expect grain.trunk.depth_at(place) >= grain.tree.rings.depth_after(died)
    }
  }
}

fn is_outside_its_years(branch: Branch, year: Year) -> Bool {
  year < branch.born or (branch.shed is some(shed) and year > shed)
}

test "all across its width, a knot fills the rings up to the year it was shed, and no later one" (
  sample: SampleTree,
  around: Bearing,
) {
  grain = sample.with_all_shed().grain()
  for knot in grain.knots {
    for step in 1..100 {
      for share in [0.0, 0.5, 0.99] {
        reach = space.mix(knot.start, knot.end, F64(step) / 100)
        match grain.at(place_in(knot, reach, around + 37 * step, share)) {
          :knot(found) =>
            expect grain.knots[found.knot].branch.shed is some(shed) and found.year <= shed
          :wood(wood) => expect is_outside_its_years(knot.branch, wood.season.year)
          :bark(_) | :air => {}
        }
      }
    }
  }
}

test "in a tree of any shape, a knot fills its outline until it's shed, and is loose once it's dead" (
  seed: Seed,
) {
  grain = forest.grown(seed)
  for knot in grain.knots.filter(each => each.start < each.end) {
    for step in 1..100 {
      reach = space.mix(knot.start, knot.end, F64(step) / 100)
      place = place_in(knot, reach, 37 * step, [0.0, 0.5, 0.99][step % 3])
      match grain.at(place) {
        :knot(found) => if found.condition == :loose {
          died = grain.tree.branches[found.knot].died
            else panic("a living branch's knot was called loose")
          expect grain.trunk.depth_at(place) >= grain.tree.rings.depth_after(died)
        }
        :wood(wood) => expect is_outside_its_years(knot.branch, wood.season.year)
        :bark(_) | :air => {}
      }
    }
  }
}

fn expect_knots_reach_last_ring(seed: Seed) {
  grain = forest.grown(seed)
  var rng = random.new(seed)
  for knot in grain.knots {
    last_year = knot.branch.shed else grain.tree.rings.years()
    for _ in 0..100 {
      past_end = place_in(knot, knot.end, rng.below(360), min(1.3 * rng.float(), 1))
      expect not (grain.at(past_end).year() is some(year) and year <= last_year)
    }
  }
}

test "in a tree of any shape, no part of a knot stops short of its last ring" (seed: Seed) {
  expect_knots_reach_last_ring(seed)
}

test "the tall end of a steep knot in a crowded whorl doesn't stop short of its last ring" {
  expect_knots_reach_last_ring(910_085_513)
}

test "a stub that has healed over doesn't hide a knot that passes through its tip" {
  grain = with_branch("\nbranch at 500 facing 70 diameter 60 rise 0 died 8 shed 8")
  (living, stub) = (grain.knots[0], grain.knots[1])
  var crossed = 0
  for step in 1..400 {
    place = living.axis_at(F64(step) / 5)
    :knot(found) = grain.at(place) else panic("the living branch's knot has a hole in it")
    if found.year > 8 and stub.influence_at(place)?.is_inside == true {
      expect found.knot == 0
      crossed += 1
    }
  }

  expect crossed > 0
}

test "rings bend outward around a knot, and less the farther they are from it" {
  grain = with_branch("died 10")
  bends = [9.0, 20, 35, 70].map(above => {
    place = vec3(70, 0, 500 + above)
    grain.trunk.depth_at(place) - grain.depth_at(place)
  })

  expect bends[0] > 5 and bends[0] > bends[1] > bends[2] > 0 and bends[3] == 0
}

test "a knot is as thick as its branch was" {
  grain = with_branch("died 10")
  expect grain.at(vec3(80, 7.9, 500)) is :knot(_) and grain.at(vec3(80, 8.1, 500)) is :wood(_)
  expect grain.at(vec3(20, 7, 500)) is :wood(_)
}

test "a place is near a knot only within the margin of its side or its ends" {
  knot = grown(
    "length 1000\nrings 20 20 20 20\nbranch at 500 facing 70 diameter 16 rise {each(0, 60)} born 2 died 2 shed 3"
  ).knots[0]
  for around in 0..360 by 45 {
    expect is_near(knot, place_in(knot, knot.end + 0.4, around, 8.4 / 8), 0.5)
    expect not is_near(knot, place_in(knot, knot.end - 1, around, 8.6 / 8), 0.5)
  }

  expect not is_near(knot, knot.axis_at(knot.start - 0.6), 0.5)
  expect not is_near(knot, knot.axis_at(knot.end + 0.6), 0.5)
  expect not is_near(knot, knot.axis_at(knot.start) + vec3(0, 0, 2), 0.5)
}

test "in a tree of any shape, no place is nearer to the edge of the wood than its leeway" (
  seed: Seed,
) {
  grain = forest.grown(seed)
  var rng = random.new(seed)
  for _ in 0..2000 {
    // The depth is at its steepest on the sides of the swellings.
    knot = grain.knots[rng.below(grain.knots.size)]
    near = place_in(knot, knot.end * 1.5 * rng.float(), rng.below(360), 3 * rng.float())
    place = Vec3.of(near.xy(), near.z.clamp(0, grain.trunk.length))
    leeway = grain.leeway_at(place)
    expect (leeway > 0) == (grain.at(place) is :wood(_) | :knot(_))

    // It's 0 at the edge, and never changes faster than the place moves.
    distance = 10 * rng.float().powi(3) + 0.001
    moved = place + Vec3.of(space.toward(360 * rng.float()) * distance, 0)
    expect (grain.leeway_at(moved) - leeway).abs() <= distance
  }
}
