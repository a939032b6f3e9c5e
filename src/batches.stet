// Finds each sawn piece's boards. Edging thousands of pieces takes minutes, so they're taken in
// batches, and a caller that has seen enough boards can stop.
import parallel
import ./board { Board }
import ./cuts { SawnLog }
import ./grain { Grain }
import ./sawing { Sawing, boards_from, collect_boards, sawn_pieces }
import ./script { Mistake }

// Most logs have fewer pieces than this, and so take one batch.
const least_batch = 16

// A look at the boards so far takes longer the more there are, so batches grow, to keep the looks
// few. They grow slowly, so that once the boards are too many, at most a quarter more work is done.
fn batch_size(done: Int) -> Int { max(done / 4, least_batch) }

pub type Batches {
  log: SawnLog,
  grain: read Grain,
  pieces: List<Board>,
  rows: List<List<Board>>,  // Each piece's boards. There are none while it's waiting.
  waiting: List<Size>,      // Those nearest the pith come first, since they give the most.
}
  claim identical(@pieces, sawn_pieces(@log.mill, @log.carriage)) and @rows.size == @pieces.size
  claim every i in 0..@pieces.size {
    gives(@pieces[i], @rows[i], @log, @grain) or (@waiting.has(i) and @rows[i].size == 0)
  }

spec fn gives(piece: Board, row: [Board], log: SawnLog, grain: Grain) -> Bool {
  boards_from(piece, log.edger, grain) returns _
    and identical(row, boards_from(piece, log.edger, grain))
}

pub fn Batches.new(take log: SawnLog, grain: Grain) -> Batches {
  claim identical(result.log, old log) and identical(result.grain, grain)

  pieces = sawn_pieces(log.mill, log.carriage)
  waiting = List
    .filled_by(pieces.size, index => Size(index))
    .sorted_by(index => pieces[index].block.from_pith())
  Batches { rows: List.filled(pieces.size, List<Board>()), log, grain, pieces, waiting }
}

// Returns false if no piece was left.
pub fn Batches.do_next(edit self) -> Bool {
  claim identical(@log, old @log) and identical(@grain, old @grain)
  claim result or @waiting.size == 0

  if @waiting.is_empty() { return false }

  batch = @waiting.first_items(batch_size(@pieces.size - @waiting.size))
  for at, row in parallel.map(batch, index => boards_from(@pieces[index], @log.edger, @grain)) {
    @rows[batch[at]] = row
  }

  @waiting.remove_range(0, batch.size)
  true
}

// A piece that's still waiting counts as a slab here.
pub fn Batches.so_far(self) -> Sawing { collect_boards(@rows, @log) }

// Does any batches that are left.
pub fn Batches.finish(take self) -> Sawing {
  // The boards are just what each sawn piece gives, in turn, and one that gives none is a slab.
  // They may be turned on their sides.
  spec log = old @log
  spec given_by =
    sawn_pieces(log.mill, log.carriage).map(piece => boards_from(piece, log.edger, old @grain))
  claim fails == every row in given_by { row.size == 0 }
  claim if succeeds {
    result.kerf == log.mill.kerf
      and identical(
        result.boards,
        given_by.flat_map(row => row).map(board => board.broad_side_up(log.carriage)),
      )
      and result.slabs == given_by.count(row => row.size == 0)
  }

  while @do_next() {}

  prove identical(@rows, given_by)
  whole = @so_far()
  if whole.boards.is_empty() {
    fail Mistake { line: none, message: "these cuts make no boards" }
  }

  whole
}
