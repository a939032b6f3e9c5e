// Which knots an ordinary board has, and whether they are sound or loose.
import ./grade { grade_all }
import ./samples { SampleTree, grades_of, grown, plain_log, sawn_pieces }
import ./script { Bearing }

test "from the outside in, one knot is healed over, loose, sound and then missed" {
  grain = plain_log("branch at 300 facing 0 diameter 20 rise 0 died 10 shed 13")
  cuts_text = """
    cut top at 95
    saw top 12
    cut top at 75
    saw top 12
    cut top at 35
    saw top 12
    cut top at -5
    saw top 12
    """

  boards = grades_of(cuts_text, grain).sorted_by(board => board.number)

  expect boards.map(board => (board.count(:sound), board.count(:loose)))
    == [(0, 0), (0, 1), (1, 0), (0, 0)]
  expect boards[1].clear == Span { from: 310, to: 1000 }
  expect boards[3].clear == Span { from: 0, to: 1000 }
}

test "a board that passes just beside a dead branch has no knot, loose or sound" {
  beside = "cut right at {each("-10", "-10.2")}\nsaw right 25"
  board = grades_of(beside, plain_log("branch at 500 facing 0 diameter 20 died 5"))[0]
  expect board.knots == [] and board.clear.length() == 1000
}

test "the half of a log that's split at the pith, away from its branch, has no knot" {
  board = grades_of("cut top at 0\nsaw top 25", plain_log("branch at 500 facing 0 diameter 30"))[0]
  expect board.knots == [] and board.clear.length() == 1000
}

test "a knot that's buried between the faces still counts" {
  board = grades_of(
    "cut top at 20\nsaw top 40",
    plain_log("branch at 800 facing 90 diameter 10 rise 0"),
  )[0]
  expect board.clear == Span { from: 0, to: 795 } and board.count(:sound) == 1
}

test "no board has a loose knot unless the trunk outlived a branch" (sample: SampleTree) {
  var living = sample
  for edit branch in living.branches { branch.years = [branch.years[0], 12, 12] }

  grain = living.grain()
  boards = grade_all(sawn_pieces("cut top at 2\nsaw top 6 x all", grain), grain, none)
  expect boards.all(board => board.count(:loose) == 0)
}

test "no board has a loose knot if every branch was pruned alive" (
  sample: SampleTree,
  turn: Bearing,
) {
  var pruned = sample.with_all_shed()
  for edit branch in pruned.branches {
    [born, died, _] = branch.years.sorted() else panic("a sample has three years")
    branch.years = [born, died, died]
  }

  grain = pruned.grain()
  boards = grade_all(sawn_pieces("turn {turn}\ncut top at 8\nsaw top 6 x all", grain), grain, none)
  expect boards.all(board => board.count(:loose) == 0)
}

test "a stub is loose even if it only stood dead for one very thin ring" {
  grain = grown("""
    length 400
    rings 20 20 0.05 20 20
    branch at 200 facing 0 diameter {each(1, 2, 30)} rise {each(0, 45)} died 2 shed 3
    """)

  board = grades_of("cut left at 10\nsaw left 20", grain)[0]
  expect board.count(:sound) == 0 and board.count(:loose) == 1
}

test "a branch that was never shed is loose even if it only stood dead for one very thin ring" {
  grain = grown("""
    length 400
    rings 20 20 0.05
    branch at 200 facing 0 diameter {each(1, 2, 30)} rise {each(0, 45)} died 2
    """)

  board = grades_of("cut left at 10\nsaw left 20", grain)[0]
  expect board.count(:sound) == 0 and board.count(:loose) == 1
}

test "a stub that leaves the top of the log while it's alive is sound" {
  branch = "branch at 980 facing 0 diameter 10 rise 45 died 12 shed 16"
  board = grades_of("cut left at 10\nsaw left 20", plain_log(branch))[0]
  expect board.count(:sound) == 1 and board.count(:loose) == 0
}

test "a knot that leaves the top of the log a hair before it turns loose is sound" {
  grain = grown("""
    seed 39
    length 1659
    taper 8
    lean 6 toward 13
    years 15 good
    years 25 fair
    whorl 4 at 1592 facing 288 diameter 8 rise 41 died 19 shed 27
    """)

  board = grades_of("cut left at -30\ncut top at 0\nsaw top 30", grain)[0]
  expect board.count(:sound) == 1 and board.count(:loose) == 0
}
