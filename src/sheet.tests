import ./eye { places_of }
import ./samples { grown }

test "every board is on the sheet once, side by side and in order" {
  painter = Painter(grown("length 400\nyears 20 fair\nwhorl 3 at 150 facing 0 diameter 14 died 9"))
  sawing = cuts.saw("saw top 18 x all", painter.grain)
  boards = grade.grade_all(sawing.boards, painter.grain)
  expect boards.map(graded => graded.number).sorted() == [1, 2, 3, 4, 5]

  page = draw(painter, sawing, boards, 1)
  places = boards.map(graded => places_of(card.draw(graded, painter, 1), page))
  expect places.all(found => found.size == 1 and found[0].1 == places[0][0].1)
  expect places.is_sorted()
  expect F64(page.width * page.height) <= megapixels(painter.grain.tree, sawing, 1) * 1_000_000
}
