import ./cuts
import ./samples { grown }

test "the pattern lights up the wood that's in a board, on the side that it was sawn from" {
  painter = Painter(grown("length 300\nrings 20 20 20 20"))
  sawing =
    cuts.saw("turn {each(0, 130)}\ncut right at 60\ncut top at 10\nsaw right 40", painter.grain)
  view = view_of(sawing.carriage, 100)
  whole = painter.picture(view)
  pattern = with_cuts(whole, view, grade.grade_all(sawing.boards, painter.grain), painter.grain)

  expect pattern.at(72, 50) == whole.at(72, 50)
  expect pattern.at(28, 50) == dimmed(whole.at(28, 50)) and whole.at(28, 50) != backdrop
  expect pattern.at(72, 30) == dimmed(whole.at(72, 30)) and whole.at(72, 30) != backdrop
  expect pattern.at(0, 0) == backdrop
}
