import random
import ./forest
import ./tree { Seed }

test "wood is found on faces that are only just inside it, at any height" (seed: Seed) {
  grain = forest.grown(seed)
  var rng = random.new(seed)
  for knot in grain.knots.first_items(8) {
    // The wood is farthest out where a branch leaves it.
    near = if rng.chance(0.5) { knot.axis_at(knot.end).z } else { grain.trunk.length * rng.float() }
    height = 10 * (min(near, grain.trunk.length) / 10).floor()
    (pith, up) = (grain.trunk.pith_at(height), space.toward(F64(knot.branch.facing)))
    edge = space.crossing(out => grain.at(Vec3.of(pith + up * out, height)).year() is none)
    if edge < 0.1 { continue }

    top = Mm.units(((pith.dot(up) + edge) * 100).floor().to_int_clamped() - 1)
    board = Board {
      block: Block { top, right: 10_000, bottom: 0.01 - top, left: 10_000 },
      upper_side: :top,
      across: space.toward(F64(knot.branch.facing + 90)),
      up,
    }

    expect board.has_both_faces_at(height, grain)
  }
}
