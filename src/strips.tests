import random
import ./forest
import ./samples { board_on, grown, sawn_pieces }
import ./space { Vec3 }
import ./tree { Seed }

const three_ring_log = "length 1000\ntaper 0\nrings 50 50 50"

test "a piece that's all wood is one strip, exactly as wide as it was sawn" {
  grain = grown(three_ring_log)
  piece = sawn_pieces("cut left at 50\ncut right at 49.99\ncut top at 60\nsaw top 25", grain)[0]
  expect across(piece, each(0, 1000), grain) == [Strip { left: -50, right: 49.99 }]
}

test "bark between two swellings parts the wood, though the knots in them don't" {
  grain = grown("""
    {three_ring_log}
    branch at 500 facing 30 diameter 80 rise 0
    branch at 500 facing -30 diameter 80 rise 0 died 1
    """)

  piece = sawn_pieces("cut top at 165\nsaw top 25", grain)[0]
  [left, right] = across(piece, 500, grain) else panic("there are two strips")
  expect left.right < 0 < right.left and left.width() > 40 and right.width() > 40
  expect across(piece, 0, grain) == []
}

test "bark that's only between the faces is left out too" {
  grain = grown("""
    {three_ring_log}
    branch at 500 facing 55 diameter 120 rise 0
    branch at 500 facing 125 diameter 120 rise 0
    """)

  piece = sawn_pieces("cut top at 90\nsaw top 180", grain)[0]
  [strip] = across(piece, 500, grain) else panic("there's one strip")
  beyond = units.to_float(strip.right) + 3
  expect [-90.0, 90].all(y => is_wood(vec2(beyond, y), piece, 500, grain))
  expect_like_the_plain_model(piece, 500, grain)
}

fn is_wood(point: Vec2, piece: Board, height: F64, grain: Grain) -> Bool {
  grain.at(piece.place_in_log(point, height)) is :wood(_) | :knot(_)
}

// A plain model, which looks at every half millimeter from face to face.
fn is_wood_through(x: Mm, piece: Board, height: F64, grain: Grain) -> Bool {
  steps = piece.thickness().units.ceil_div(50)
  List.filled_by(steps + 1, step => F64(step) / F64(steps)).all(share => {
    y = space.mix(piece.level_of(:lower), piece.level_of(:upper), share)
    is_wood(vec2(units.to_float(x), y), piece, height, grain)
  })
}

// The two may only differ within a millimeter of a place where they agree.
fn expect_like_the_plain_model(piece: Board, height: F64, grain: Grain) {
  strips = across(piece, height, grain)
  var x = -piece.block.left, disputed = Mm(0)
  while x <= piece.block.right {
    is_in_strip = strips.any(strip => strip.left <= x <= strip.right)
    disputed = if is_in_strip == is_wood_through(x, piece, height, grain) {
      0
    } else {
      disputed + 0.5
    }

    expect disputed <= 1
    x += 0.5
  }

  for strip in strips {
    expect -piece.block.left <= strip.left <= strip.right <= piece.block.right
  }
}

test "the strips are those of a plain model, by the bark of a tree of any shape" (seed: Seed) {
  grain = forest.grown(seed)
  var rng = random.new(seed)
  for _ in 0..3 {
    // The bark is at its most uneven near where a branch comes out.
    knot = grain.knots[rng.below(grain.knots.size)]
    exit = knot.axis_at(knot.fades_from).z + knot.full_radius * (4 * rng.float() - 2)
    height = exit.clamp(0, grain.trunk.length)
    bearing = knot.branch.facing + rng.between(-30, 30)
    (pith, outward) = (grain.trunk.pith_at(height), space.toward(F64(bearing)))
    out = space.crossing(far => grain.at(Vec3.of(pith + outward * far, height)).year() is none)

    // The piece's faces run along the bark there, or square to it, or at any other angle.
    turn = bearing + [0, 90, rng.below(360)][rng.below(3)]
    top = Mm.units(rng.between(-500, 500))
    thickness = Mm.units(rng.between(1, 4000))
    lower_face = pith + outward * out + space.toward(F64(turn)) * units.to_float(top - thickness)
    piece = board_on(Vec3.of(lower_face, height), turn, 100, 100, thickness)
    expect_like_the_plain_model(piece, height, grain)
  }
}
