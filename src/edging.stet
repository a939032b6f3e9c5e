// Trims a sawn piece to one stretch, and rips that into a row of square-edged boards.
import parallel
import ./board { Board, is_long_enough, search_step }
import ./grain { Grain }
import ./mill { Block }
import ./spans { Span }
import ./stock { Stock }
import ./strips { Strip }
import ./units { Mm }

// Every board's length is a multiple of this many millimeters.
pub type Trim = Int where 10 <= it <= 30_000 and it % 10 == 0

pub data Edger { stock: Stock, trim: Trim }

// A stretch of a piece, and a strip that's wood all along it.
data Blank { stretch: Span, strip: Strip }

// Returns the boards from left to right, or none of them if the piece is a slab.
pub fn Edger.boards_from(self, piece: Board, grain: Grain) -> List<Board> {
  length = grain.tree.length
  levels = length.to_int(:floor) / search_step + 1
  wood = parallel.filled_by(levels, level => strips.across(piece, F64(level * search_step), grain))
  blank = @best_blank(wood, length) else return []
  @rip(piece, blank)
}

// Chooses the greatest volume, then the longest stretch, and then the lowest. `wood` has the strips
// at every 10 mm from the base.
fn Edger.best_blank(self, wood: [List<Strip>], log_length: Mm) -> Blank? {
  var best: Blank? = none, most = 0, longest = 0
  for first in 0..wood.size {
    var common = copy wood[first]
    for last in first + 1..wood.size {
      common = strips.common(common, wood[last])
      strip = common.max_by(each => each.width()) else break
      length = (last - first) * search_step
      if length % @trim != 0 or not is_long_enough(Mm(length), log_length) { continue }

      // All of a piece's boards are equally thick, so their area decides.
      area = @stock.total_in(strip.width()) * length
      if area > 0 and (area, length) > (most, longest) {
        best = Blank { stretch: Span { from: first * search_step, to: last * search_step }, strip }
        most = area
        longest = length
      }
    }
  }

  best
}

// Centers the best row in the blank's strip.
fn Edger.rip(self, piece: Board, blank: Blank) -> List<Board> {
  row = @stock.row_in(blank.strip.width())
  spare = blank.strip.width() - Mm(row.sum()) - @stock.kerf * (row.size - 1)
  var boards = List<Board>(), left = blank.strip.left + spare.div(2, :floor)
  for width in row {
    block = Block { ..piece.block, left: -left, right: left + Mm(width) }
    boards.push(Board { ..piece, block, trimmed_to: blank.stretch })
    left = block.right + @stock.kerf
  }

  boards
}
