import ./mill { Side }
import ./samples { grown, sawing_of }

type ExtraThickness = Int where 0 <= it <= 20

test "each batch only adds boards that the cuts give, as they'll lie, and the last has them all" (
  side: Side,
  thickness: ExtraThickness,
  is_edged: Bool,
) {
  grain = grown("length 100\nrings 50 50")
  edging = if is_edged { "edge 20" } else { "" }
  text = "kerf 0\n{edging}\nsaw {side.name} 25 x 2\nsaw {side.name} {2 + thickness} x all"
  var batches = Batches(cuts.carry_out(text, grain), grain), seen = List<List<Board>>()
  while batches.do_next() { seen.push(batches.so_far().boards) }

  sawing = sawing_of(text, grain)
  expect seen.last() == sawing.boards
  expect seen.all(so_far => so_far == sawing.boards.filter(board => so_far.has(board)))
}
