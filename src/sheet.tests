import ./eye { places_of }
import ./samples { Job, job_for }

test "every board is on the sheet once, side by side and in order" {
  Job { painter, sawing, boards } = job_for(
    "length 400\nyears 20 fair\nwhorl 3 at 150 facing 0 diameter 14 died 9",
    "saw top 18 x all",
  )

  expect boards.map(graded => graded.number).sorted() == [1, 2, 3, 4, 5]

  page = draw(painter, sawing, boards, 1)
  places = boards.map(graded => places_of(card.draw(graded, painter, 1), page))
  expect places.all(found => found.size == 1 and found[0].1 == places[0][0].1)
  expect places.is_sorted()
  expect F64(page.width * page.height) <= megapixels(painter.grain, sawing, 1) * 1_000_000
}

test "a larger base has its label, overlaps nothing, and counts toward the megapixels" {
  set_time_limit(120s)
  (scale, pixels, title) = each(
    (0.1, 760, "the base of the log: count its thin rings in the core"),
    (0.2, 800, "the base of the log: count its thin rings in the core"),
    (1.0, 1041, "the base of the log"),
  )

  Job { painter, sawing, boards } =
    job_for("length 100\nrings 20 0.32 20", "cut top at 10\nsaw top 20")

  log = base.draw(painter, sawing.carriage, boards, scale)
  expect (log.width, log.height) == (pixels, pixels + 760 + 92)
  expect log.crop(0, 0, pixels, 14).trim_sides(backdrop) == style.label(title)

  page = draw(painter, sawing, boards, scale)
  expect page.crop(40, 248, log.width, log.height) == log
  expect places_of(card.draw(boards[0], painter, scale), page) == [(40 + pixels + 80, 248)]
  expect F64(page.width * page.height) <= megapixels(painter.grain, sawing, scale) * 1_000_000
}

test "edged boards are level on the sheet, and what they recover is under the title" {
  set_time_limit(120s)
  Job { painter, sawing, boards } =
    job_for("length 700\ntaper 60\nrings 30 30", "edge 30 45\ncut top at 45\nsaw top 20 x 2")

  expect Set.of(sawing.boards.map(board => board.stretch().length())).size > 1

  page = draw(painter, sawing, boards, 0.2)
  places = boards.map(graded => places_of(card.draw(graded, painter, 0.2), page))
  expect places.all(found => found.size == 1 and found[0].1 == places[0][0].1)
  expect F64(page.width * page.height) <= megapixels(painter.grain, sawing, 0.2) * 1_000_000

  top = page.crop(0, 0, page.width, 150)
  expect recovery.lines(painter.grain.tree, boards)
      .map(line => places_of(label(line, style.ink), top))
    == [[(40, 78)], [(40, 102)], [(40, 126)]]
}
