// Trims a sawn piece to one stretch, and rips that into a row of square-edged boards.
import parallel
import ./board { Board }
import ./faces { search_step }
import ./grain { Grain }
import ./mill { Block, Kerf }
import ./slab { is_long_enough }
import ./spans { Span }
import ./stock { Stock, Width, room_for }
import ./strips { Strip, covers }
import ./units { Mm }

// Every board's length is a multiple of this many millimeters.
pub type Trim = Int where 10 <= it <= 30_000 and it % 10 == 0

pub data Edger { stock: Stock, trim: Trim }

// A stretch of a piece, and a strip that's wood all along it.
data Blank { stretch: Span, strip: Strip }

// Returns the boards from left to right, or none of them if the piece is a slab.
pub fn Edger.boards_from(self, piece: Board, grain: Grain) -> List<Board> {
  // Each board has a stock width and a trimmed length, and lies where only wood was found.
  claim every board in result {
    @stock.widths.any(width => board.width().units == 100 * width)
      and board.trimmed_to is some(stretch)
      and @allows(stretch.from, stretch.to, grain.tree.length)
      and has_wood(piece, stretch, -board.block.left.units, board.block.right.units, grain)
  }

  // No wood is in two boards.
  claim is_row_from(result, piece, @stock.kerf)

  // No other allowed stretch and row would give more, wherever that row is put.
  claim every stretch: Span {
    every row: List<Width> {
      every left: Int {
        if @allows(stretch.from, stretch.to, grain.tree.length)
            and row.size > 0
            and @stock.has_all(row)
            and has_wood(piece, stretch, left, left + room_for(row, @stock.kerf), grain) {
          row.sum() * (stretch.to - stretch.from) * 100 <= area_of(result)
        }
      }
    }
  }

  length = grain.tree.length
  levels = length.to_int(:floor) / search_step + 1
  wood = parallel.filled_by(levels, level => strips.across(piece, F64(level * search_step), grain))
  prove every stretch: Span {
    every left: Int {
      every right: Int {
        if 100 * stretch.to <= length.units {
          has_wood(piece, stretch, left, right, grain)
            == covers_all(wood, stretch.from / 10, stretch.to / 10, left, right)
        }
      }
    }
  }

  blank = @best_blank(wood, length) else return []
  @rip(piece, blank)
}

// Whether a board may run between two heights.
spec fn Edger.allows(self, from: Int, to: Int, log_length: Mm) -> Bool {
  0 <= from < to
    and 100 * to <= log_length.units
    and from % 10 == 0
    and (to - from) % @trim == 0
    and (to - from >= 300 or 2 * 100 * (to - from) >= log_length.units)
}

// Whether wood was found between two edges, right through a piece, at every 10 mm of a stretch.
spec fn has_wood(piece: Board, stretch: Span, left: Int, right: Int, grain: Grain) -> Bool {
  every level in stretch.from / 10..=stretch.to / 10 {
    covers(strips.across(piece, F64(level * 10), grain), left, right)
  }
}

// Whether boards are all parts of a piece, as thick as it is, with a kerf between any two.
pub spec fn is_row_from(boards: [Board], piece: Board, kerf: Kerf) -> Bool {
  (every board in boards { is_part_of(board, piece) }) and every i in 0..boards.size {
    every j in 0..i { boards[j].block.right + kerf <= -boards[i].block.left }
  }
}

pub spec fn is_part_of(board: Board, piece: Board) -> Bool {
  board.upper_side == piece.upper_side
    and identical(board.across, piece.across)
    and identical(board.up, piece.up)
    and board.block.top == piece.block.top
    and board.block.bottom == piece.block.bottom
    and -piece.block.left <= -board.block.left < board.block.right <= piece.block.right
}

// In hundredths of a square millimeter.
spec fn area_of(boards: [Board]) -> Int {
  boards.sum(board => if board.trimmed_to is some(stretch) {
    (board.block.left.units + board.block.right.units) * (stretch.to - stretch.from)
  } else {
    0
  })
}

// Whether some strip has all of a width, at each level from `first` to `last`.
spec fn covers_all(wood: [List<Strip>], first: Int, last: Int, left: Int, right: Int) -> Bool {
  every level in first..=last { covers(wood[level], left, right) }
}

// Whether no row that fits from one level to another, if a board may, has more than this area.
spec fn Edger.gives_at_most(
  self,
  area: Int,
  first: Int,
  last: Int,
  wood: [List<Strip>],
  log_length: Mm,
) -> Bool {
  every row: List<Width> {
    every left: Int {
      if 0 <= first < last < wood.size
          and @allows(first * 10, last * 10, log_length)
          and row.size > 0
          and @stock.has_all(row)
          and covers_all(wood, first, last, left, left + room_for(row, @stock.kerf)) {
        row.sum() * ((last - first) * 10) <= area
      }
    }
  }
}

// Whether a blank is allowed, is all wood and gives this area. With no blank there's no area.
spec fn Edger.gives(self, area: Int, choice: Blank?, wood: [List<Strip>], log_length: Mm) -> Bool {
  blank = choice else return area == 0
  (from, to) = (blank.stretch.from, blank.stretch.to)
  @allows(from, to, log_length)
    and to / 10 < wood.size
    and covers_all(wood, from / 10, to / 10, blank.strip.left.units, blank.strip.right.units)
    and area == @area_in(blank)
}

spec fn Edger.area_in(self, blank: Blank) -> Int {
  @stock.total_in(blank.strip.width()) * (blank.stretch.to - blank.stretch.from)
}

// Chooses the greatest volume, then the longest stretch, and then the lowest. `wood` has the strips
// at every 10 mm from the base.
fn Edger.best_blank(self, wood: [List<Strip>], log_length: Mm) -> Blank? {
  require 1000 * (wood.size - 1) <= log_length.units
  spec greatest = if result is some(blank) { @area_in(blank) } else { 0 }
  claim @gives(greatest, result, wood, log_length)
  claim every first in 0..wood.size {
    every last in 0..wood.size { @gives_at_most(greatest, first, last, wood, log_length) }
  }

  var best: Blank? = none, most = 0, longest = 0
  for first in 0..wood.size {
    invariant most >= 0 and @gives(most, best, wood, log_length)
    invariant every lower in 0..first {
      every last in 0..wood.size { @gives_at_most(most, lower, last, wood, log_length) }
    }

    var common = copy wood[first]
    for last in first + 1..wood.size {
      invariant most >= 0 and @gives(most, best, wood, log_length)
      invariant every lower in 0..first {
        every upper in 0..wood.size { @gives_at_most(most, lower, upper, wood, log_length) }
      }

      invariant every upper in 0..last { @gives_at_most(most, first, upper, wood, log_length) }
      invariant every left: Int {
        every right: Int {
          if left <= right {
            covers(common, left, right) == covers_all(wood, first, last - 1, left, right)
          }
        }
      }

      common = strips.common(common, wood[last])
      strip = common.max_by(each => each.width()) else break
      length = (last - first) * search_step
      if length % @trim != 0 or not is_long_enough(Mm(length), log_length) { continue }

      // All of a piece's boards are equally thick, so their area decides.
      area = @stock.total_in(strip.width()) * length
      if area > 0 and (area, length) > (most, longest) {
        best = Blank { stretch: Span { from: first * search_step, to: last * search_step }, strip }
        most = area
        longest = length
      }
    }
  }

  best
}

// Centers the best row in the blank's strip.
fn Edger.rip(self, piece: Board, blank: Blank) -> List<Board> {
  proved require -piece.block.left <= blank.strip.left and blank.strip.right <= piece.block.right
  claim is_row_from(result, piece, @stock.kerf)
  claim every board in result {
    @stock.widths.any(width => board.width().units == 100 * width)
      and board.trimmed_to == blank.stretch
      and blank.strip.left <= -board.block.left
      and board.block.right <= blank.strip.right
  }

  claim area_of(result) == 100 * @area_in(blank)

  row = @stock.row_in(blank.strip.width())
  spare = blank.strip.width() - Mm(row.sum()) - @stock.kerf * (row.size - 1)
  var boards = List<Board>(), left = blank.strip.left + spare.div(2, :floor)
  for index, width in row {
    invariant boards.size == index and is_row_from(boards, piece, @stock.kerf)
    invariant left.units
      == blank.strip.left.units
        + spare.units / 2
        + 100 * row[..index].sum()
        + index * @stock.kerf.units
    invariant area_of(boards) == 100 * row[..index].sum() * (blank.stretch.to - blank.stretch.from)
    invariant every i, board in boards {
      board.block.left.units + board.block.right.units == 100 * row[i]
        and board.trimmed_to == blank.stretch
        and blank.strip.left <= -board.block.left
        and board.block.right <= blank.strip.right
        and board.block.right + @stock.kerf <= left
    }

    prove row[..index].sum() + width <= row.sum()
    block = Block { ..piece.block, left: -left, right: left + Mm(width) }
    boards.push(Board { ..piece, block, trimmed_to: blank.stretch })
    left = block.right + @stock.kerf
  }

  boards
}
