import random
import ./forest
import ./knot { Knot }
import ./samples {
  SampleTree, board_on, boards_of, grades_of, grown, is_near, place_in, plain_log, sawing_of,
  sawn_pieces, trimmed,
}
import ./script { Bearing }
import ./space { Vec3, vec2 }
import ./spans { Heights }
import ./tree { Seed }
import ./units { Mm }

test "from the outside in, one knot is healed over, loose, sound and then missed" {
  grain = plain_log("branch at 300 facing 0 diameter 20 rise 0 died 10 shed 13")
  cuts_text = """
    cut top at 95
    saw top 12
    cut top at 75
    saw top 12
    cut top at 35
    saw top 12
    cut top at -5
    saw top 12
    """

  boards = grades_of(cuts_text, grain).sorted_by(board => board.number)

  expect boards.map(board => (board.count(:sound), board.count(:loose)))
    == [(0, 0), (0, 1), (1, 0), (0, 0)]
  expect boards[1].clear == Span { from: 310, to: 1000 }
  expect boards[3].clear == Span { from: 0, to: 1000 }
}

test "a board that passes just beside a dead branch has no knot, loose or sound" {
  beside = "cut right at {each("-10", "-10.2")}\nsaw right 25"
  board = grades_of(beside, plain_log("branch at 500 facing 0 diameter 20 died 5"))[0]
  expect board.knots == [] and board.clear.length() == 1000
}

test "the half of a log that's split at the pith, away from its branch, has no knot" {
  board = grades_of("cut top at 0\nsaw top 25", plain_log("branch at 500 facing 0 diameter 30"))[0]
  expect board.knots == [] and board.clear.length() == 1000
}

test "a knot that's buried between the faces still counts" {
  board = grades_of(
    "cut top at 20\nsaw top 40",
    plain_log("branch at 800 facing 90 diameter 10 rise 0"),
  )[0]
  expect board.clear == Span { from: 0, to: 795 } and board.count(:sound) == 1
}

test "a board that tapers away is only clear as far as it has wood on both faces" {
  // The trunk loses a tenth of a millimeter of radius for each millimeter of height, so the board's
  // outer face runs out after about 300 mm, and its inner face after about 500.
  grain = grown("length 900\ntaper 200\nrings {"5 ".repeat(20)}")
  side = each("top", "bottom", "left", "right")
  board = grade_all(sawn_pieces("cut {side} at 70\nsaw {side} 20", grain), grain, none)[0]
  expect board.clear.from == 0 and 250 < board.clear.to < 350
}

test "a board through the pith of a thin, bowed pole is clear from end to end" {
  grain = grown("length 30000\ntaper 0\nlean 45 toward 90\nrings 5 4")
  board = grades_of("cut top at 2\nsaw top 4", grain)[0]
  expect board.clear == Span { from: 0, to: 30_000 }
}

test "no board from the outside of a tree with no branches is a scrap" (seed: Seed, turn: Bearing) {
  set_time_limit(120s)
  grain = Grain(tree.Tree { ..tree.parse(forest.description(seed)), branches: [] })
  thickness = max(Mm.units(grain.tree.rings.radius().units / 12), 1)
  cuts_text = "kerf 0\nturn {turn}\ncut top at 0\nsaw top {thickness} x all"
  sawing = sawing_of(cuts_text, grain) catch e {
    // A thin tree may bow right away from these cuts.
    expect e.message == "these cuts make no boards"
    return
  }

  outermost = grade_all(sawing.boards.last_items(1), grain, none)[0]
  expect F64(outermost.clear.length()) >= min(300, grain.trunk.length / 2)
}

test "the steepest rings come first, and then the longest clear length" {
  grain = plain_log("branch at 500 facing 0 diameter 20")
  cuts_text = """
    kerf 0
    cut right at 5
    cut left at 5
    cut top at 80
    saw top 20
    cut top at 3
    saw top 6
    cut top at -60
    saw top 20
    """

  boards = grades_of(cuts_text, grain)

  expect boards.map(board => board.number) == [2, 3, 1]
}

// Looks at a fine grid of places in a board, and lists the heights and conditions of its knot wood.
fn knot_wood(board: Board, grain: Grain) -> List<(F64, Condition)> {
  var found = List<(F64, Condition)>()
  for level in 0..=2 {
    for column in 0..=60 {
      part = vec2(F64(column) / 60, F64(level) / 2)
      point = board.low_corner() + (board.high_corner() - board.low_corner()).times(part)
      for row in 0..200 {
        height = F64(row) * 2 + F64(column % 4) / 2 + 0.25
        if grain.at(board.place_in_log(point, height)) is :knot(knot) {
          found.push((height, knot.condition))
        }
      }
    }
  }

  found
}

test "a clear length has no knot in it, and no loose knot is missed" (
  sample: SampleTree,
  turn: Bearing,
) {
  grain = sample.grain()
  pieces =
    sawn_pieces("turn {turn}\ncut top at 2 as a\nsaw top 6\nload a\nsaw left 14 x all", grain)
  for board in grade_all(pieces, grain, none) {
    for (height, condition) in knot_wood(board.board, grain) {
      expect not (F64(board.clear.from) < height < F64(board.clear.to))
      expect board.knots.any(mark => {
        F64(mark.span.from) <= height <= F64(mark.span.to)
          and (condition == :sound or mark.condition == :loose)
      })
    }
  }
}

test "no board has a loose knot unless the trunk outlived a branch" (sample: SampleTree) {
  var living = sample
  for edit branch in living.branches { branch.years = [branch.years[0], 12, 12] }

  grain = living.grain()
  boards = grade_all(sawn_pieces("cut top at 2\nsaw top 6 x all", grain), grain, none)
  expect boards.all(board => board.count(:loose) == 0)
}

test "no board has a loose knot if every branch was pruned alive" (
  sample: SampleTree,
  turn: Bearing,
) {
  var pruned = sample.with_all_shed()
  for edit branch in pruned.branches {
    [born, died, _] = branch.years.sorted() else panic("a sample has three years")
    branch.years = [born, died, died]
  }

  grain = pruned.grain()
  boards = grade_all(sawn_pieces("turn {turn}\ncut top at 8\nsaw top 6 x all", grain), grain, none)
  expect boards.all(board => board.count(:loose) == 0)
}

test "a stub is loose even if it only stood dead for one very thin ring" {
  grain = grown("""
    length 400
    rings 20 20 0.05 20 20
    branch at 200 facing 0 diameter {each(1, 2, 30)} rise {each(0, 45)} died 2 shed 3
    """)

  board = grades_of("cut left at 10\nsaw left 20", grain)[0]
  expect board.count(:sound) == 0 and board.count(:loose) == 1
}

test "a branch that was never shed is loose even if it only stood dead for one very thin ring" {
  grain = grown("""
    length 400
    rings 20 20 0.05
    branch at 200 facing 0 diameter {each(1, 2, 30)} rise {each(0, 45)} died 2
    """)

  board = grades_of("cut left at 10\nsaw left 20", grain)[0]
  expect board.count(:sound) == 0 and board.count(:loose) == 1
}

test "a stub that leaves the top of the log while it's alive is sound" {
  branch = "branch at 980 facing 0 diameter 10 rise 45 died 12 shed 16"
  board = grades_of("cut left at 10\nsaw left 20", plain_log(branch))[0]
  expect board.count(:sound) == 1 and board.count(:loose) == 0
}

// Follows a line out through a knot, and returns the last place on it that's in that knot.
fn tip_of(index: Size, around: Int, share: F64, grain: Grain) -> (Vec3, Condition)? {
  knot = grain.knots[index]
  var reach = knot.end
  while reach > knot.start {
    place = place_in(knot, reach, around, share)
    if grain.at(place) is :knot(found) and found.knot == index { return (place, found.condition) }
    reach -= 0.03
  }

  none
}

type Percent = Int where 0 <= it <= 99

test "a board that only grazes the tip of a stub still has its knot" (
  sample: SampleTree,
  around: Bearing,
  percent: Percent,
  turn: Bearing,
) {
  grain = sample.with_all_shed().grain()
  for index, knot in grain.knots {
    (place, condition) = tip_of(index, around, F64(percent) / 100, grain) else continue
    for up in [knot.branch.facing, turn] {
      for left in [Mm.units(0), 40] {
        mark = mark_of(knot, board_on(place, up, left, 40, 20), grain, none)
          else panic("the knot was missed")

        expect F64(mark.span.from) <= place.z <= F64(mark.span.to)
        expect condition == :sound or mark.condition == :loose
      }
    }
  }
}

test "a stub is loose if the dead ring only bulges into the rim of its end" {
  (tree, around, up) = each(
    (
      "seed 626\nlean 22 toward 321\nbranch at 229 facing 98 diameter 75 rise 45 died 37 shed 38",
      156,
      297,
    ),
    (
      "seed 804\nlean 12 toward 231\nbranch at 482 facing 129 diameter 88 rise 32 died 24 shed 25",
      207,
      283,
    ),
  )

  grain = grown("length 600\ntaper 0\nyears 30 good\nyears 10 fair\n{tree}")
  (place, condition) = tip_of(0, around, 0.995, grain) else panic("the line is in the knot")
  expect condition == :loose
  expect mark_of(grain.knots[0], board_on(place, up, 80, 80, 20), grain, none)?.condition == :loose
}

test "a stub is only marked at heights where the board has a ring that's old enough to hold it" (
  sample: SampleTree,
  around: Bearing,
  percent: Percent,
) {
  grain = sample.with_all_shed().grain()
  for knot in grain.knots {
    healed = grain.tree.rings.depth_after(knot.branch.shed else panic("every branch was shed"))
    for short_of_end in [0.1, 1, 3] {
      place = place_in(knot, knot.fades_from - short_of_end, around, F64(percent) / 100)
      needle = board_on(place, 0, 0, 0.01, 0.01)
      mark = mark_of(knot, needle, grain, none) else continue

      // A mark is rounded outward, so its ends may be a little past the knot.
      for end in [mark.span.from, mark.span.to] {
        expect [-1.5, -1, -0.5, 0, 0.5, 1, 1.5].any(nudge => {
          height = (F64(end) + nudge).clamp(0, grain.trunk.length)
          grain.depth_at(Vec3.of(place.xy(), height)) < healed + 0.25
        })
      }
    }
  }
}

// Whether a board's mark covers a place in a knot, and is loose if the knot is loose there.
fn is_marked(place: Vec3, index: Size, board: Board, grain: Grain) -> Bool {
  mark = mark_of(grain.knots[index], board, grain, none) else return false
  is_loose = grain.at(place) is :knot(found) and found.condition == :loose
  around = Heights { low: place.z, high: place.z.ceil() }.span_within(board.ends(grain))
  mark.span.from <= around.from
    and around.to <= mark.span.to
    and (mark.condition == :loose or not is_loose)
}

fn expect_grazed_knots_marked(seed: Seed) {
  grain = forest.grown(seed)
  var rng = random.new(seed)
  for _ in 0..4 {
    index = rng.below(grain.knots.size)
    knot = grain.knots[index]
    around = rng.below(360)
    (tip, _) = tip_of(index, around, min(1.3 * rng.float(), 0.995), grain) else continue
    side = place_in(knot, space.mix(knot.start, knot.end, rng.float()), around, 0.999)
    sideways = if (side - knot.origin).xy().dot(space.toward(F64(knot.branch.facing + 90))) > 0 {
      90
    } else {
      270
    }

    for (place, away) in [(tip, 0), (side, sideways)] {
      if not (grain.at(place) is :knot(found) and found.knot == index) { continue }

      for up in [(knot.branch.facing + away) % 360, rng.below(360)] {
        for left in [Mm.units(0), 40] {
          expect is_marked(place, index, board_on(place, up, left, 40, 20), grain)
        }
      }
    }
  }
}

test "a board that only grazes any knot, at its end or its side, still has it" (seed: Seed) {
  expect_grazed_knots_marked(seed)
}

test "a board has a very thick knot even if the last ring only ripples into that knot's edge" {
  expect_grazed_knots_marked(287_686_477)
}

test "a knot that turns loose just as it leaves the top of the log is loose" {
  expect_grazed_knots_marked(5900)
}

test "a knot that leaves the top of the log a hair before it turns loose is sound" {
  grain = grown("""
    seed 39
    length 1659
    taper 8
    lean 6 toward 13
    years 15 good
    years 25 fair
    whorl 4 at 1592 facing 288 diameter 8 rise 41 died 19 shed 27
    """)

  board = grades_of("cut left at -30\ncut top at 0\nsaw top 30", grain)[0]
  expect board.count(:sound) == 1 and board.count(:loose) == 0
}

test "a living branch's knot isn't missed where the bark cuts across it" {
  grain = grown("length 400\nrings 25 25 25 25\nbranch at 200 facing 0 diameter 60")
  (share, left) = (each(0.5, 0.995), each(Mm(0), 40))
  for around in 0..360 by 30 {
    (place, _) = tip_of(0, around, share, grain) else panic("the line is in the knot")
    expect is_marked(place, 0, board_on(place, 0, left, 40, 20), grain)
  }
}

// The depth in the ring record at a reach, on a line out through a knot.
fn depth_on_line(reach: F64, knot: Knot, around: Int, share: F64, grain: Grain) -> F64 {
  place = place_in(knot, reach, around, share)
  grain.depth_at(Vec3.of(place.xy(), min(place.z, grain.trunk.length)))
}

// The reach at which such a line comes to a depth.
fn reach_at_depth(depth: F64, knot: Knot, around: Int, share: F64, grain: Grain) -> F64 {
  knot.start
    + space.crossing(out => depth_on_line(knot.start + out, knot, around, share, grain) > depth)
}

// Tries boards that reach out along a knot only as far as a depth.
fn expect_marked_up_to(seed: Seed, depth_in: fn(Knot, Grain) -> F64) {
  grain = forest.grown(seed)
  var rng = random.new(seed)
  for _ in 0..4 {
    index = rng.below(grain.knots.size)
    knot = grain.knots[index]
    (around, share) = (rng.below(360), min(2 * rng.float(), 0.995))
    reach = reach_at_depth(depth_in(knot, grain), knot, around, share, grain)
    place = place_in(knot, reach, around, share)
    if not (grain.at(place) is :knot(found) and found.knot == index) { continue }

    for up in [(knot.branch.facing + 180) % 360, rng.below(360)] {
      for left in [Mm.units(0), 40] {
        expect is_marked(place, index, board_on(place, up, left, 40, 20), grain)
      }
    }
  }
}

test "a board that only just reaches the loose part of a knot has a loose knot" (seed: Seed) {
  for deep in [0.1, 0.001] {
    expect_marked_up_to(seed, (knot, _) => knot.death_depth + deep)
  }
}

test "a board has a loose knot even if the dead ring only bulges into its face" {
  expect_marked_up_to(each(118, 464, 758, 814, 898, 2523), (knot, _) => knot.death_depth + 0.1)
}

fn expect_first_ring_marked(seed: Seed) {
  expect_marked_up_to(seed, (knot, grain) => {
    // Any nearer to its point, a knot may be thinner than the millionth of a millimeter that
    // counts.
    by_its_point = depth_on_line(knot.start + 0.05, knot, 0, 0, grain)
    max(grain.tree.rings.depth_after(knot.branch.born - 1) + 0.01, by_its_point)
  })
}

test "a board that only just reaches a knot's first ring has that knot" (seed: Seed) {
  expect_first_ring_marked(seed)
}

test "a board has a steep knot that enters its first ring between two slices" {
  expect_first_ring_marked(each(1987, 3573, 6304, 10_561))
}

// The least reach at which a knot meets a dead ring. The lines that are tried are closer together
// than the ripples in a ring, however thick the knot is.
fn first_dead_reach(knot: Knot, grain: Grain) -> F64 {
  circles = (knot.full_radius / 5).to_int_clamped(3, 100)
  var first = knot.end
  for circle in 0..=circles {
    share = F64(circle) / F64(circles)
    for spoke in 0..min(8 * circles, 360) {
      around = spoke * 360 / min(8 * circles, 360)
      if depth_on_line(first, knot, around, share, grain) > knot.death_depth {
        first = min(first, reach_at_depth(knot.death_depth, knot, around, share, grain))
      }
    }
  }

  first
}

fn expect_sound_short_of_dead_ring(seed: Seed) {
  grain = forest.grown(seed)
  for knot in grain.knots.filter(each => each.branch.died is not none).last_items(4) {
    first_dead = first_dead_reach(knot, grain)

    // The board has the knot's whole width, and stops a millimeter short of the first dead ring.
    short = knot.axis_at(first_dead - 1)
    if first_dead - 1 <= knot.start or short.z > grain.trunk.length { continue }

    board = board_on(short, (knot.branch.facing + 180) % 360, 600, 600, 20)
    condition = mark_of(knot, board, grain, none)?.condition

    // A swelling can push the branch's first ring out beyond such a board, and its knot with it.
    is_born = grain.depth_at(short) > grain.tree.rings.depth_after(knot.branch.born - 1)
    expect condition == :sound or (condition is none and not is_born)
  }
}

test "a board that holds just the sound part of a dead branch's knot has a sound knot" (
  seed: Seed,
) {
  expect_sound_short_of_dead_ring(seed)
}

test "a board has no loose knot where a limb's swelling leaves it short of even the sound part" {
  expect_sound_short_of_dead_ring(616_439_221)
}

test "a board that stops at the side or the root of any knot doesn't have it" (seed: Seed) {
  grain = forest.grown(seed)
  for knot in grain.knots.last_items(8) {
    for (turn, distance) in [(90, knot.full_radius), (270, knot.full_radius), (180, -knot.start)] {
      // `board_on` moves the face back by up to a hundredth of a millimeter.
      up = (knot.branch.facing + turn) % 360
      place = knot.origin + Vec3.of(space.toward(F64(up)) * (distance + 0.01), 0)
      expect mark_of(knot, board_on(place, up, 9000, 9000, 20), grain, none) is none
    }
  }
}

// Whether a place is within a few tenths of a millimeter of a knot's outline, and of the rings that
// the knot fills.
fn is_at_knot(place: Vec3, knot: Knot, grain: Grain) -> Bool {
  rings = grain.tree.rings
  is_near(knot, place, 0.6)
    and grain.depth_at(place) < rings.depth_after(knot.branch.shed else rings.years()) + 0.25
}

test "a mark only begins and ends where the board is at its knot" (seed: Seed) {
  grain = forest.grown(seed)
  var rng = random.new(seed)
  for _ in 0..8 {
    knot = grain.knots[rng.below(grain.knots.size)]
    reach = knot.end + 2 - rng.float().powi(2) * (knot.end - knot.start + 4)
    place = place_in(knot, reach, rng.below(360), 1.3)
    mark = mark_of(knot, board_on(place, rng.below(360), 0, 0.01, 0.01), grain, none) else continue

    // A mark is rounded to whole millimeters.
    for end in [mark.span.from, mark.span.to] {
      heights =
        List.filled_by(21, step => (F64(end - 1) + F64(step) / 10).clamp(0, grain.trunk.length))
      expect heights.any(height => is_at_knot(Vec3.of(place.xy(), height), knot, grain))
    }
  }
}

test "no clear length has a knot in it, in the boards of a tree of any shape" (
  seed: Seed,
  turn: Bearing,
) {
  set_time_limit(120s)
  grain = forest.grown(seed)
  thickness = max(Mm.units(grain.tree.rings.radius().units / 4), 1)
  cuts_text = """
    kerf 0
    turn {turn}
    cut top at 0 as upper
    saw top {thickness}
    load upper
    cut left at 0
    saw left {thickness}
    """

  pieces = sawn_pieces(cuts_text, grain) catch _ { [] }
  expect pieces.size > 0 or grain.tree.rings.radius() < 3  // It may be too thin to give a board.

  for listed in grade_all(pieces, grain, none) {
    for knot in grain.knots {
      for step in 1..50 {
        place = place_in(knot, space.mix(knot.start, knot.end, F64(step) / 50), 45 * step, 0.99)
        if listed.board.holds(listed.board.in_section(place.xy())) and grain.at(place) is :knot(_) {
          expect not (F64(listed.clear.from) < place.z < F64(listed.clear.to))
        }
      }
    }
  }
}

test "a knot that was trimmed away doesn't count, even if it touches the board's end" {
  grain = plain_log("branch at 500 facing 0 diameter 20 rise 0 died 5")
  piece = boards_of("cut top at 80\nsaw top 20", grain)[0]
  (from, to, knots, clear) = each(
    (100, 490, 0, Span { from: 100, to: 490 }),
    (510, 900, 0, Span { from: 510, to: 900 }),
    (100, 500, 1, Span { from: 100, to: 490 }),
    (500, 900, 1, Span { from: 510, to: 900 }),
  )

  board = grade(1, trimmed(piece, from, to), grain, none)
  expect board.knots.size == knots and board.clear == clear
}

test "a knot whose loose part was trimmed away is sound" {
  grain = plain_log("branch at 500 facing 0 diameter 10 rise 45 died 12")
  piece = boards_of("cut left at 10\nsaw left 20", grain)[0]
  expect grade(1, trimmed(piece, 0, 540), grain, none).knots.map(mark => mark.condition) == [:sound]
  expect grade(1, trimmed(piece, 0, 600), grain, none).knots.map(mark => mark.condition) == [:loose]
  expect grade(1, trimmed(piece, 590, 900), grain, none).knots.map(mark => mark.condition)
    == [:loose]
}

test "a board that's trimmed through any knot has what's left of it, and no more" (seed: Seed) {
  grain = forest.grown(seed)
  top = grain.tree.length.to_int(:floor)
  var rng = random.new(seed)
  for _ in 0..8 {
    index = rng.below(grain.knots.size)
    knot = grain.knots[index]
    place = place_in(knot, space.mix(knot.start, knot.end, rng.float()), rng.below(360), 0.99)
    height = place.z.floor().to_int_clamped()
    if height >= top or not (grain.at(place) is :knot(found) and found.knot == index) { continue }

    // One board ends just above the place, and the other begins just below it.
    for (from, to) in [(0, height + 1), (height, top)] {
      board = trimmed(board_on(place, rng.below(360), 40, 40, 20), from, to)
      expect is_marked(place, index, board, grain)
    }

    // A needle through the place has no knot beyond the heights that it's marked at.
    needle = board_on(place, 0, 0, 0.01, 0.01)
    span = mark_of(knot, needle, grain, none)?.span else panic("the knot was missed")
    for (from, to) in [(0, span.from), (span.to, top)] {
      if from < to {
        expect mark_of(knot, trimmed(needle, from, to), grain, none) is none
      }
    }
  }
}

test "boards that are alike are listed by number" {
  boards = grades_of("cut right at 5\ncut left at 5\ncut top at 90\nsaw top 2 x 4", plain_log())
  expect boards.map(board => (board.number, board.ring_angle)) == [(1, 0), (2, 0), (3, 0), (4, 0)]
}

test "an edged board's clear length is between its ends, and has no knot in it" (
  sample: SampleTree,
  turn: Bearing,
) {
  set_time_limit(120s)
  grain = sample.grain()
  cuts_text = "edge 20 30\ntrim 70\nturn {turn}\ncut top at 12\nsaw top 6 x 2"
  sawing = sawing_of(cuts_text, grain) catch e {
    expect e.message == "these cuts make no boards"
    return
  }

  for listed in grade_all(sawing.boards, grain, none) {
    ends = listed.board.ends(grain)
    expect ends.holds(F64(listed.clear.from)) and ends.holds(F64(listed.clear.to))
    for (height, condition) in knot_wood(listed.board, grain) {
      expect not (F64(listed.clear.from) < height < F64(listed.clear.to))
      if condition == :loose and ends.holds(height) { expect listed.count(:loose) > 0 }
    }
  }
}

// How many sound knots and how many loose ones are counted.
fn counts(board: Board, grain: Grain, pins: PinLimit?) -> (Int, Int) {
  listed = grade(1, board, grain, pins)
  (listed.count(:sound), listed.count(:loose))
}

test "a knot of exactly the limit is a pin, and one that's a hundredth thicker isn't" {
  (limit, extra) = (PinLimit(each(Mm(1), 5.55, 20)), each(Mm(0), 0.01))
  grain = plain_log("branch at 500 facing 0 diameter {limit + extra} rise {each(0, 70)} died 5")
  board = boards_of("cut top at 80\nsaw top 20", grain)[0]
  expect counts(board, grain, limit) == if extra == 0 { (0, 0) } else { (0, 1) }
}

test "a pin still ends a clear length" {
  grain = plain_log("branch at 300 facing 0 diameter 6 rise 0 died 5")
  listed = grades_of("pins 6\ncut top at 80\nsaw top 20", grain)[0]
  expect listed.count(:loose) == 0 and listed.clear == Span { from: 303, to: 1000 }
}

test "trimming can leave only a pin" {
  grain = plain_log("branch at 500 facing 0 diameter 10 rise 45 died 12")
  piece = boards_of("cut left at 10\nsaw left 20", grain)[0]
  expect counts(trimmed(piece, 0, 510), grain, none) == (1, 0)
  expect [510, 540, 600].map(top => counts(trimmed(piece, 0, top), grain, 6))
    == [(0, 0), (1, 0), (0, 1)]
}

test "a knot is a pin right up to where it outgrows the limit, and no farther" (
  seed: Seed,
  limit: PinLimit,
) {
  for knot in forest.grown(seed).knots {
    radius = units.to_float(limit) / 2
    if knot.outgrows_at(limit) is some(reach) {
      expect knot.radius_at(reach - 0.000001) < radius < knot.radius_at(reach + 0.000001)
    } else {
      expect knot.full_radius <= radius
    }
  }
}

// The limits that are just under a diameter, and a tenth of a millimeter over it.
fn limits_around(diameter: F64) -> (PinLimit?, PinLimit?) {
  under = (diameter * 100 - 0.01).floor().to_int() else panic("a diameter is finite")
  (PinLimit.of(Mm.units(under)), PinLimit.of(Mm.units(under + 10)))
}

test "a board that reaches only so far along any knot is judged by the diameter that's drawn there" (
  seed: Seed,
) {
  grain = forest.grown(seed)
  var rng = random.new(seed)
  for _ in 0..12 {
    index = rng.below(grain.knots.size)
    knot = grain.knots[index]
    reach = space.mix(knot.start, knot.end, rng.float().powi(2))
    place = place_in(knot, reach, rng.below(360), min(2 * rng.float(), 0.99))
    :knot(found) = grain.at(place) else continue
    under = limits_around(2 * found.radius).0 else continue
    if found.knot != index { continue }

    // Whichever way a board lies from the place, it has the knot just as it would without `pins`.
    inward = board_on(place, (knot.branch.facing + 180) % 360, 40, 40, 20)
    for board in [inward, board_on(place, rng.below(360), 0, 40, 20)] {
      mark = mark_of(knot, board, grain, under) else panic("the knot was missed")
      expect not mark.is_pin and mark == mark_of(knot, board, grain, none)
    }

    // `board_on` moves the face back by up to a hundredth of a millimeter.
    if limits_around(2 * knot.radius_at(reach + 0.01)).1 is some(over) {
      expect mark_of(knot, inward, grain, over)?.is_pin == true
    }
  }
}

// A plain model. It looks all over an upright plane that's beside the first knot's axis, and
// returns the greatest diameter that's drawn there.
fn thickest_on_plane(beside: F64, grain: Grain) -> F64 {
  knot = grain.knots[0]
  var thickest = 0.0
  for step in 0..=1000 {
    axis = knot.axis_at(space.mix(knot.start, knot.end, F64(step) / 1000))
    for level in -20..=20 {
      above = knot.branch.half_height() * F64(level) / 20
      if grain.at(axis + Vec3.of(knot.outward.perpendicular() * beside, above)) is :knot(found) {
        thickest = max(thickest, 2 * found.radius)
      }
    }
  }

  thickest
}

test "the side of a knot can be a pin, if it only outgrows the limit in the bark" {
  branch = "branch at 100 facing 0 diameter 20 rise {each(0, 40)}"
  grain = grown("length 200\nrings 6 6\n{branch}")
  (knot, beside) = (grain.knots[0], each(-8.0, 7.0))
  thickest = thickest_on_plane(beside, grain)
  (some(under), some(over)) = limits_around(thickest) else panic("it's short of its full 20 mm")

  place = knot.origin + Vec3.of(knot.outward.perpendicular() * beside, 0)
  veneer = board_on(place, 90, 100, 100, 0.01)
  expect counts(veneer, grain, under) == (1, 0) and counts(veneer, grain, over) == (0, 0)
}
