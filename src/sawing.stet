// The boards that a sawn log gives.
part proofs/sawing

import ./board { Board }
import ./branch { PinLimit }
import ./carriage { Carriage }
import ./cuts { SawnLog }
import ./edging { Edger, is_part_of, is_row_from }
import ./grain { Grain }
import ./mill { Kerf, Mill, are_apart, is_solid }
import ./slab

pub type Sawing {
  pub readonly carriage: Carriage,
  pub readonly kerf: Kerf,
  pub readonly pins: PinLimit?,
  pub readonly boards: List<Board>,  // In the order that they were sawn, and then from the left.
  // How many pieces were sawn as boards, but have given none.
  pub readonly slabs: Size,
}
  claim every board in @boards { board.is_square_to(@carriage) and is_solid(board.block) }
  // The boards are all edged, or none of them is.
  claim every board in @boards { board.is_edged() == @boards[0].is_edged() }
  // An edged board's faces are its broad sides.
  claim every board in @boards {
    board.trimmed_to is none or board.thickness() <= board.width()
  }
  // No wood is in two boards: there's always room for the saw between them.
  claim every i in 0..@boards.size {
    every j in 0..i {
      are_apart(@boards[i].on_carriage(), @boards[j].on_carriage(), @kerf)
    }
  }

pub fn Sawing.is_edged(self) -> Bool { @boards.first()?.is_edged() == true }

pub fn sawn_pieces(mill: Mill, carriage: Carriage) -> List<Board> {
  claim have_own_wood(result, carriage, mill.kerf)
  claim result.size == mill.pieces.count(piece => piece.board_from is not none)
  claim every board in result {
    any piece in mill.pieces {
      piece.board_from is some(side) and identical(board, Board(piece.block, side, carriage))
    }
  }

  claim every piece in mill.pieces {
    if piece.board_from is some(side) {
      any board in result { identical(board, Board(piece.block, side, carriage)) }
    }
  }

  mill.pieces.filter_map(piece => Board(piece.block, try piece.board_from, carriage))
}

// What a sawn piece gives. It's a slab if that's nothing.
pub fn boards_from(piece: Board, edger: Edger?, grain: Grain) -> List<Board> {
  claim if edger is some(given) {
    identical(result, given.boards_from(piece, grain))
  } else if slab.has_stretch(piece, grain) {
    identical(result, [piece])
  } else {
    result.size == 0
  }

  if edger is some(given) { return given.boards_from(piece, grain) }
  if slab.is_slab(piece, grain) { [] } else { [piece] }
}

// `rows` has the boards from each sawn piece. This is the one place where they're turned.
pub fn collect_boards(rows: [List<Board>], log: SawnLog) -> Sawing {
  spec pieces = sawn_pieces(log.mill, log.carriage)
  proved require rows.size == pieces.size
  proved require every i in 0..rows.size { is_row_from(rows[i], pieces[i], log.mill.kerf) }
  proved require every row in rows {
    every board in row { board.is_edged() == (log.edger is not none) }
  }

  claim result.kerf == log.mill.kerf and result.slabs == rows.count(row => row.size == 0)
  claim identical(
    result.boards,
    rows.flat_map(row => row).map(board => board.broad_side_up(log.carriage)),
  )

  claim (result.boards.size == 0) == every row in rows { row.size == 0 }

  proof rows_stay_apart(pieces, rows, log.carriage, log.mill.kerf)
  proof rows_join(rows)
  Sawing {
    carriage: log.carriage,
    kerf: log.mill.kerf,
    pins: log.pins,
    boards: rows.flat_map(row => row).map(board => board.broad_side_up(log.carriage)),
    slabs: rows.count(row => row.is_empty()),
  }
}

spec fn have_own_wood(boards: [Board], carriage: Carriage, kerf: Kerf) -> Bool {
  (every board in boards { board.is_square_to(carriage) and is_solid(board.block) })
    and every i in 0..boards.size {
      every j in 0..i {
        are_apart(boards[i].on_carriage(), boards[j].on_carriage(), kerf)
      }
    }
}
