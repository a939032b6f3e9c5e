import random
import ./tree { Seed }

fn row_of(widths: List<Width>, kerf: Kerf, room: Mm) -> List<Width> {
  Stock(widths, kerf, room).row_in(room)
}

test "a row needs a kerf between its boards, and none at its edges" {
  expect row_of([100], 3, 100) == [100] and row_of([100], 3, 99.99) == []
  expect row_of([150, 100], 3, 203) == [100, 100] and row_of([150, 100], 3, 202.99) == [150]
  expect row_of([20], 0.01, 60.02) == [20, 20, 20] and row_of([20], 0.01, 60.01) == [20, 20]
  expect row_of([20], 20, 0) == []
}

test "in a tie the row has the fewest boards, then the widest, and then the next widest" {
  expect row_of([50, 100, 150], 0, 200) == [150, 50]
  expect row_of([20, 60, 80], 0, 120) == [60, 60]
  expect row_of([40, 50, 60, 200, 200], 0, 300) == [200, 60, 40]
}

// A plain model: every row that fits, with its boards from widest to narrowest.
fn all_rows(widths: [Width], kerf: Kerf, room: Mm) -> List<List<Width>> {
  var rows: List<List<Width>> = [[]]
  for width in widths.filter(each => Mm(each) <= room) {
    for rest in all_rows(widths.filter(each => each <= width), kerf, room - Mm(width) - kerf) {
      rows.push([width] + rest)
    }
  }

  rows
}

test "the row is the best of all that fit" (seed: Seed, any_kerf: Kerf, has_kerf: Bool) {
  var rng = random.new(seed)

  // Round numbers make ties likely.
  step = if rng.chance(0.7) { 10 } else { 1 }
  widths = List.filled_by(rng.between(1, 5), _ => Width(rng.between(20, 120).round_up(step)))
  kerf = if has_kerf { any_kerf } else { Kerf(0) }
  stock = Stock(widths, kerf, 200)
  for _ in 0..10 {
    room = Mm.units(rng.between(0, 20_000))
    best = all_rows(widths, kerf, room).max_by(row => (row.sum(), -row.size, copy row))
    expect best == stock.row_in(room) and best?.sum() == stock.total_in(room)
  }
}
