import random
import ./forest
import ./samples { board_on }
import ./tree { Seed }

test "wood is found on faces that are only just inside it, at any height" (seed: Seed) {
  grain = forest.grown(seed)
  var rng = random.new(seed)
  for knot in grain.knots.first_items(8) {
    // The wood is farthest out where a branch leaves it.
    near = if rng.chance(0.5) { knot.axis_at(knot.end).z } else { grain.trunk.length * rng.float() }
    judged = 10 * (min(near, grain.trunk.length) / 10).floor().to_int_clamped()
    height = F64(judged)
    (pith, up) = (grain.trunk.pith_at(height), space.toward(F64(knot.branch.facing)))
    edge = space.crossing(out => grain.at(Vec3.of(pith + up * out, height)).year() is none)
    if edge < 0.1 { continue }

    just_inside = Vec3.of(pith + up * (edge - 0.02), height)
    board = board_on(just_inside, knot.branch.facing, 10_000, 10_000, 0.01)
    expect both_have_wood(board, judged, grain)
  }
}
