import ./samples { LeanDegrees }
import ./script { Bearing }
import ./space { vec2, vec3 }
import ./tree { Seed }

fn trunk_of(more: Str) -> Trunk { Trunk(tree.parse("length 2000\nyears 40 fair\n{more}")) }

test "depth rises all the way out from the pith" (
  seed: Seed,
  degrees: LeanDegrees,
  bearing: Bearing,
  height: u8,
) {
  trunk = trunk_of("seed {seed}\nlean {degrees} toward 70")
  z = F64(height) * 7
  var last = F64.min_value()
  for step in 0..600 {
    depth =
      trunk.depth_at(Vec3.of(trunk.pith_at(z) + space.toward(F64(bearing)) * F64(step) / 4, z))
    expect depth > last and F64(step) / 4 <= trunk.farthest_at(depth)
    last = depth
  }
}

test "taper leaves the first years behind" {
  trunk = trunk_of("taper 12")
  expect trunk.depth_at(vec3(0, 0, 0)) == 0
  expect trunk.depth_at(vec3(0, 0, 2000)).is_near(12, 0.000001)
}

test "a leaning conifer has its wide rings below, and a broadleaf tree above" {
  downhill = vec3(60, 0, 0)
  pine = trunk_of("species pine\nlean 10 toward 90")
  oak = trunk_of("species oak\nlean 10 toward 90")
  expect pine.depth_at(downhill) < 55 and pine.depth_at(-downhill) > 70
  expect oak.depth_at(downhill) > 70 and oak.depth_at(-downhill) < 55
}

test "a leaning trunk bows downhill between its ends" {
  trunk = trunk_of("lean 10 toward 90")
  expect trunk.pith_at(1000).x > 20
  expect trunk.pith_at(0) == vec2(0, 0) and trunk.pith_at(2000) == vec2(0, 0)
}

test "the direction of growth, which gives the ring angle, is square to an off-center ring" (
  degrees: LeanDegrees,
  bearing: Bearing,
) {
  trunk = trunk_of("species {each("pine", "oak")}\nlean {degrees} toward 70")
  place = Vec3.of(trunk.pith_at(900) + space.toward(F64(bearing)) * 50, 900)
  step = trunk.growth_direction(place).perpendicular() / 100
  offset = trunk.offset_from_pith(place)
  expect step.length().is_near(0.01, 0.000001)
  expect trunk.ring_radius(offset + step).is_near(trunk.ring_radius(offset - step), 0.000001)
}
