import ./script { Bearing }
import ./rings { RingWidth }
import ./tree { Seed }

type LeanDegrees = Int where 0 <= it <= 45

// Walks out from the pith across the base, and lists each ring that it enters.
fn years_on_base(grain: Grain, bearing: Bearing) -> List<Int> {
  var years = List<Int>(), radius = 0.0
  while grain.at(Vec3.of(space.toward(F64(bearing)) * radius, 0)) is :wood(wood) {
    if years.last() != wood.season.year { years.push(wood.season.year) }
    radius += 0.015
  }

  years
}

test "the base shows exactly one ring for each year" (
  widths: [RingWidth; 6],
  seed: Seed,
  degrees: LeanDegrees,
  bearing: Bearing,
) {
  grain = Grain(tree.parse("""
    length 100
    taper 0.5
    seed {seed}
    lean {degrees} toward 200
    rings {widths.map(units.show).join(" ")}
    """))

  expect years_on_base(grain, bearing) == [1, 2, 3, 4, 5, 6]
  expect grain.at(Vec3.of(space.toward(F64(bearing)) * grain.base_reach(), 0)) is :air
}
