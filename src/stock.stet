// The widths that boards are ripped to, and the best row of them for any width of wood.
import ./mill { Kerf }
import ./units { Mm }

// In whole millimeters.
pub type Width = Int where 20 <= it <= 2000

// What decides between two rows. The default is a row with no boards.
data Merit { total: Size = 0, boards: Size = 0, widest: Size = 0 }

fn Merit.rank(self) -> (Int, Int, Int) { (@total, -@boards, @widest) }

pub type Stock {
  pub readonly widths: List<Width>,
  pub readonly kerf: Kerf,
  best: List<Merit>,  // The best row's, for each hundredth of a millimeter of room.
}
  claim every room in 0..@best.size { is_settled(@best, room, @widths, @kerf) }

// Whether the row for a room is one stock board and then the row for what that leaves, and no other
// first board would do better.
spec fn is_settled(best: [Merit], room: Size, widths: [Width], kerf: Kerf) -> Bool {
  own = best[room]
  (own.total == 0 or any width in widths {
    width == own.widest
      and 100 * width <= room
      and own.total == width + best[room_after(width, room, kerf)].total
  })
    and every width in widths {
      if 100 * width <= room {
        width + best[room_after(width, room, kerf)].total <= own.total
      }
    }
}

// The last board of a row needs no kerf beside it, so that may not fit.
fn room_after(width: Size, room: Size, kerf: Kerf) -> Size {
  max(room - 100 * width - kerf.units, 0)
}

// Works out the rows for any wood that's no wider than `most_room`.
pub fn Stock.new(widths: [Width], kerf: Kerf, most_room: Mm) -> Stock {
  claim result.widths == widths and result.kerf == kerf

  var best = List<Merit>()
  for room in 0..most_room.units + 1 {
    var own = Merit {}
    for width in widths {
      if 100 * width > room { continue }

      rest = best[room_after(width, room, kerf)]
      merit = Merit { total: width + rest.total, boards: 1 + rest.boards, widest: width }
      if merit.rank() > own.rank() { own = merit }
    }

    best.push(own)
  }

  Stock { widths, kerf, best }
}

// How much wood a row takes, in hundredths of a millimeter. Its outer edges need no kerf.
pub spec fn room_for(row: [Width], kerf: Kerf) -> Int {
  100 * row.sum() + (row.size - 1) * kerf.units
}

pub spec fn Stock.has_all(self, row: [Width]) -> Bool {
  every width in row { @widths.has(width) }
}

// The widths of the best row's boards, added up.
pub fn Stock.total_in(self, room: Mm) -> Size {
  require 0 <= room.units < @best.size

  // No row that fits has more.
  claim every row: List<Width> {
    if @has_all(row) and room_for(row, @kerf) <= room.units { row.sum() <= result }
  }

  total = @best[room.units].total
  prove every row: List<Width> {
    if @has_all(row) and room_for(row, @kerf) <= room.units { row.sum() <= total }
  } by {
    no_row_has_more(self, row, room.units)
  }

  total
}

proof fn no_row_has_more(stock: Stock, row: [Width], room: Size) {
  require room < stock.best.size, stock.has_all(row), room_for(row, stock.kerf) <= room
  claim row.sum() <= stock.best[room].total

  if row.last() is some(width) {
    rest = row[..row.size - 1]
    no_row_has_more(stock, rest, room_after(width, room, stock.kerf))
  }
}

// The row with the greatest total, then the fewest boards, then the widest board, the next widest
// and so on. Its boards go from widest to narrowest.
pub fn Stock.row_in(self, room: Mm) -> List<Width> {
  require 0 <= room.units < @best.size
  claim @has_all(result) and room_for(result, @kerf) <= room.units
  claim result.sum() == @total_in(room)

  var row = List<Width>(), left = Size(room.units)
  while @best[left].total > 0 {
    invariant left == 0 or left + room_for(row, @kerf) + @kerf.units == room.units
    invariant row.sum() + @best[left].total == @best[room.units].total

    width = @best[left].widest
    row.push(width)
    left = room_after(width, left, @kerf)
  }

  row
}
