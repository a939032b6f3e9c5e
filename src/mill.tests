const log = Block { top: 100, right: 110, bottom: 90, left: 80 }

test "boards come off one after another, a kerf apart" {
  var mill = Mill(log, 3)
  expect mill.cut(:left, 50) == 1
  expect mill.saw_board(:left, 60) and mill.saw_board(:left, 25)
  expect mill.pieces.map(piece => piece.block) == [
    Block { ..log, left: -41 },
    Block { ..log, right: -53 },
    Block { ..log, left: 50, right: 10 },
    Block { ..log, left: -13, right: 38 },
  ]
}

test "the last board may take all that's left, and then there's nothing to cut" {
  var mill = Mill(log, 3)
  expect not mill.saw_board(:top, 190.01)
  expect mill.saw_board(:top, 190)
  expect not mill.saw_board(:top, 0.01)
  expect mill.cut(:top, -91) is none
}

test "a piece that was set aside can be sawn later" {
  var mill = Mill(log, 2)
  upper = mill.cut(:top, 0) else panic("that's through the pith")
  mill.load(upper)
  expect mill.saw_board(:bottom, 20)
  expect mill.pieces[2]
    == Piece { block: Block { ..log, top: 22, bottom: -2 }, board_from: :bottom }
}
