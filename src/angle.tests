import random
import ./forest
import ./mill { Side }
import ./samples { boards_of, grades_of, grown, plain_log, sawing_of, trimmed }
import ./script { Bearing }
import ./tree { Seed }
import ./units { Mm }

fn mean(angles: [F64]) -> F64 { angles.sum() / F64(angles.size) }

fn flat_share(angles: [F64]) -> F64 { F64(angles.count(angle => angle < 15)) / F64(angles.size) }

// A plain model. It divides the space around the pith into equal cells, and takes the angle at a
// random place in each, if that's in the board's wood.
fn angles_by_cell(board: Board, grain: Grain, slices: Int) -> List<F64> {
  (columns, layers) = (200, 4)
  radius = units.to_float(grain.tree.rings.radius())
  (low, high, ends) = (board.low_corner(), board.high_corner(), board.ends(grain))
  var rng = random.new(0), angles = List<F64>()
  for slice in 0..slices {
    for cell in 0..columns * layers {
      height = ends.low + (ends.high - ends.low) * (F64(slice) + rng.float()) / F64(slices)
      pith = board.in_section(grain.trunk.pith_at(height)).x
      (left, right) = if high.x - low.x < 8 * radius {
        (low.x, high.x)
      } else {
        (pith - 4 * radius, pith + 4 * radius)
      }

      point = vec2(
        space.mix(left, right, (F64(cell % columns) + rng.float()) / F64(columns)),
        space.mix(low.y, high.y, (F64(cell / columns) + rng.float()) / F64(layers)),
      )

      place = board.place_in_log(point, height)
      if board.holds(point) and grain.at(place).year() is not none {
        steepness = grain.trunk.growth_direction(place).dot(board.up).abs()
        angles.push(min(steepness, 1).acos().to_degrees())
      }
    }
  }

  angles
}

fn expect_judged_over_all_its_wood(board: Board, grain: Grain) {
  var slices = 50, model = List<F64>()
  while model.size < 5000 {
    model = angles_by_cell(board, grain, slices)
    slices *= 3
  }

  angles = ring_angles(board, grain)
  expect mean(angles).is_near(mean(model), 1)
  expect flat_share(angles).is_near(flat_share(model), 0.02)
}

test "the ring angle is the angle at which the rings meet the face" {
  narrow_board = "cut right at 70\ncut left at -50\ncut top at {each(5, 40, 65)}\nsaw top 10"
  board = grades_of(narrow_board, plain_log())[0]
  middle = (board.board.low_corner() + board.board.high_corner()) / 2
  expect F64(board.ring_angle).is_near(middle.x.atan2(middle.y).to_degrees(), 5)
  expect grades_of(
    "cut right at 5\ncut left at 5\ncut top at 80\nsaw top 10",
    plain_log(),
  )[0].ring_angle == 0
  expect grades_of(
    "cut top at 90\ncut bottom at -60\ncut left at 4\nsaw left 8",
    plain_log(),
  )[0].ring_angle == 90
}

test "a thick piece's ring angle isn't swayed by a middle that's level with the pith" {
  expect grades_of("cut top at 95\nsaw top 190", plain_log())[0].ring_angle == 45
  expect grades_of(
    "cut left at 25\ncut right at 25\ncut top at 75\nsaw top 150",
    plain_log(),
  )[0].ring_angle == 25
}

test "the ring angle is the average all through a piece of any shape" (seed: Seed) {
  var rng = random.new(seed)
  (width, thickness) = (rng.between(1, 120), rng.between(1, 120))
  (left, bottom) = (rng.between(-60, 60 - width), rng.between(-60, 60 - thickness))

  // An upright tree's rings are around the pith, and this piece is all wood.
  var total = 0.0
  for x in left..left + width {
    for y in bottom..bottom + thickness {
      total += (F64(x) + 0.5).abs().atan2((F64(y) + 0.5).abs()).to_degrees()
    }
  }

  edges = "cut left at {-left}\ncut right at {left + width}"
  piece = grades_of("{edges}\ncut bottom at {-bottom}\nsaw bottom {thickness}", plain_log())[0]

  average = total / F64(width * thickness)
  expect mean(ring_angles(piece.board, plain_log())).is_near(average, 0.5)
  expect F64(piece.ring_angle).is_near(average, 3)
}

test "a board's angle and its flat part are judged over all of its wood, in a tree of any shape" (
  seed: Seed,
  turn: Bearing,
  side: Side,
) {
  set_time_limit(120s)
  grain = forest.grown(seed)
  var rng = random.new(seed)
  radius = grain.tree.rings.radius().units
  face = Mm.units(rng.between(-radius / 4, radius / 2))
  thickness = max(Mm.units(radius / rng.between(1, 20)), 1)
  cuts_text = "turn {turn}\ncut {side.name} at {face}\nsaw {side.name} {thickness} x all"
  sawing = sawing_of(cuts_text, grain) catch e {
    expect e.message == "these cuts make no boards"
    return
  }

  expect_judged_over_all_its_wood(sawing.boards[rng.below(sawing.boards.size)], grain)
}

test "angles are judged over all the wood where a pole bows across or out of it, or tapers away" {
  set_time_limit(120s)
  (shape, cuts_text) = each(
    ("taper 0\nlean 45 toward 90\nrings 5 4", "cut top at 6\nsaw top 4"),
    ("taper 0\nlean 10 toward 0\nrings 30 30", "cut top at 20\nsaw top 25"),
    ("taper 60\nrings {"50 ".repeat(20)}", "cut left at -500\ncut top at 790\nsaw top 100"),
  )

  grain = grown("length 30000\n{shape}")
  expect_judged_over_all_its_wood(boards_of(cuts_text, grain)[0], grain)
}

test "angles are judged over all the wood, even if it lines up with places a fixed step apart" {
  set_time_limit(120s)
  seed = each(246, 304, 334)
  grain = forest.grown(seed)
  var rng = random.new(seed)
  thickness = max(Mm.units(grain.tree.rings.radius().units / rng.between(1, 60)), 1)
  boards = boards_of("kerf 0\nturn {rng.below(360)}\nsaw top {thickness} x all", grain)
  expect_judged_over_all_its_wood(boards[rng.below(boards.size)], grain)
}

test "a trimmed board's angle is that of its own stretch of a bowed log" {
  grain = grown("length 6000\ntaper 0\nlean 10 toward 90\nrings 50 50 50")
  piece = boards_of("cut left at 0\ncut right at 40\ncut top at 60\nsaw top 20", grain)[0]
  (by_the_base, in_the_bow) = (trimmed(piece, 0, 300), trimmed(piece, 2800, 3200))
  expect measure(in_the_bow, grain).0 > measure(by_the_base, grain).0 + 20
  expect_judged_over_all_its_wood(each(by_the_base, in_the_bow), grain)
}

test "a board is only called rift if its rings slant all the way across" {
  expect grades_of("cut top at 55\nsaw top 20", plain_log())[0].figure == :mixed
  expect grades_of("cut left at -30\ncut top at 55\nsaw top 20", plain_log())[0].figure == :rift
  expect grades_of("cut top at 10\nsaw top 20", plain_log())[0].figure == :quarter
  expect grades_of("cut top at 92\nsaw top 10", plain_log())[0].figure == :flat
}
