// What carries over from each piece's row of boards to the list of them all.
part of sawing

// Boards from one piece have a kerf between them, and so do those from pieces that had one.
proof fn rows_stay_apart(pieces: [Board], rows: [List<Board>], carriage: Carriage, kerf: Kerf) {
  require rows.size == pieces.size, have_own_wood(pieces, carriage, kerf)
  require every i in 0..rows.size { is_row_from(rows[i], pieces[i], kerf) }
  claim have_own_wood(rows.flat_map(row => row), carriage, kerf)
  claim every board in rows.flat_map(row => row) {
    any piece in pieces { is_part_of(board, piece) }
  }

  if rows.size > 0 {
    last = rows.size - 1
    rows_stay_apart(pieces[..last], rows[..last], carriage, kerf)
    earlier = rows[..last].flat_map(row => row)
    prove identical(rows.flat_map(row => row), earlier + rows[last])
    prove have_own_wood(rows[last], carriage, kerf)
    prove every board in earlier {
      are_apart(pieces[last].on_carriage(), board.on_carriage(), kerf)
    }

    prove every board in earlier {
      every later in rows[last] { are_apart(later.on_carriage(), board.on_carriage(), kerf) }
    }
  }
}

proof fn rows_join(rows: [List<Board>]) {
  claim (rows.flat_map(row => row).size == 0) == every row in rows { row.size == 0 }
}
