// Carries out a cuts file on a log.
part proofs/cuts

import parallel
import ./board { Board }
import ./branch { PinLimit }
import ./carriage { Carriage }
import ./edging { Edger, is_part_of, is_row_from }
import ./grain { Grain }
import ./mill { Kerf, Mill, Side, are_apart, is_behind, is_solid }
import ./script { Statement, one_of }
import ./setup { Setting, Setup, setting_in }
import ./units { Mm }

// This is more than the width of any log that a tree file can describe.
const max_distance: Mm = 20_000

pub type Sawing {
  pub readonly carriage: Carriage,
  pub readonly kerf: Kerf,
  pub readonly is_edged: Bool,
  pub readonly pins: PinLimit?,
  pub readonly boards: List<Board>,  // In the order that they were sawn, and then from the left.
  // How many pieces were sawn as boards, but have too little wood to give one.
  pub readonly slabs: Size,
}
  claim every board in @boards { board.is_square_to(@carriage) and is_solid(board.block) }
  // An edged board's faces are its broad sides.
  claim every board in @boards {
    board.trimmed_to is none or board.thickness() <= board.width()
  }
  // No wood is in two boards: there's always room for the saw between them.
  claim every i in 0..@boards.size {
    every j in 0..i {
      are_apart(@boards[i].on_carriage(), @boards[j].on_carriage(), @kerf)
    }
  }

// A log once all of the cuts are made, and what the file says to do with its pieces.
pub type SawnLog {
  pub readonly mill: Mill,
  pub readonly carriage: Carriage,
  pub readonly edger: Edger?,
  pub readonly pins: PinLimit?,
}
  claim if @edger is some(edger) { edger.stock.kerf == @mill.kerf }

// The mill, and the names that the file has given to its pieces.
type Sawyer { mill: Mill, pieces_by_name: Map<Text, Size> }

// Edging many pieces takes long, so `check` is shown the boards so far from time to time, and at
// last all of them. It can stop the work by failing.
pub fn saw<E>(text: Str, grain: Grain, check: fn(Carriage, [Board]) fails E = allow) -> Sawing {
  SawnLog { mill, carriage, edger, pins } = carry_out(text, grain)
  by_piece = rows_from(sawn_pieces(mill, carriage), edger, grain, so_far => {
    check(carriage, so_far.map(board => board.broad_side_up(carriage)))
  })

  collect_boards(by_piece, mill, carriage, edger, pins, grain)
}

pub fn allow(_carriage: Carriage, _boards: [Board]) {}

// Makes the cuts, without judging or edging the pieces.
pub fn carry_out(text: Str, grain: Grain) -> SawnLog {
  var statements = script.statements(text)
  first_action = statements.find_where(each => setting_in(each) is none) else statements.size
  setup = Setup(edit statements[..first_action])
  carriage = Carriage(grain, setup.turn)
  var sawyer = Sawyer {
    mill: Mill(carriage.bounds, setup.kerf),
    pieces_by_name: Map.of_pairs([("log", 0)]),
  }

  for edit statement in statements[first_action..] { sawyer.obey(edit statement) }
  SawnLog { mill: sawyer.mill, carriage, edger: setup.edger(carriage), pins: setup.pins }
}

fn sawn_pieces(mill: Mill, carriage: Carriage) -> List<Board> {
  claim have_own_wood(result, carriage, mill.kerf)
  claim result.size == mill.pieces.count(piece => piece.board_from is not none)
  claim every board in result {
    any piece in mill.pieces {
      piece.board_from is some(side) and identical(board, Board(piece.block, side, carriage))
    }
  }

  claim every piece in mill.pieces {
    if piece.board_from is some(side) {
      any board in result { identical(board, Board(piece.block, side, carriage)) }
    }
  }

  mill.pieces.filter_map(piece => Board(piece.block, try piece.board_from, carriage))
}

// What a sawn piece gives. It's a slab if that's nothing.
fn boards_from(piece: Board, edger: Edger?, grain: Grain) -> List<Board> {
  claim if edger is some(given) {
    identical(result, given.boards_from(piece, grain))
  } else if piece.has_stretch(grain) {
    identical(result, [piece])
  } else {
    result.size == 0
  }

  if edger is some(given) { return given.boards_from(piece, grain) }
  if piece.is_slab(grain) { [] } else { [piece] }
}

// Most logs have fewer pieces than this.
const least_batch = 16

// What each piece gives. Those nearest the pith are taken first, since they give the most.
fn rows_from<E>(
  pieces: [Board],
  edger: Edger?,
  grain: Grain,
  check: fn([Board]) fails E,
) -> List<List<Board>> {
  claim if succeeds {
    result.size == pieces.size
      and every i in 0..pieces.size { gives(pieces[i], result[i], edger, grain) }
  }

  order =
    List.filled_by(pieces.size, index => index).sorted_by(index => pieces[index].block.from_pith())
  var rows = List.filled<List<Board>?>(pieces.size, none), done = 0
  while done < pieces.size {
    invariant are_rows_from(rows, pieces, edger, grain)

    batch = order[done..].first_items(max(done / 4, least_batch))
    for at, row in parallel.map(batch, index => boards_from(pieces[index], edger, grain)) {
      rows[batch[at]] = row
    }

    done += batch.size
    check(rows.flat_map(row => row else []))
  }

  rows.map(row => row else panic("every piece was in a batch"))
}

spec fn gives(piece: Board, row: [Board], edger: Edger?, grain: Grain) -> Bool {
  boards_from(piece, edger, grain) returns _ and identical(row, boards_from(piece, edger, grain))
}

// Whether each row that's known is what its piece gives.
spec fn are_rows_from(rows: [List<Board>?], pieces: [Board], edger: Edger?, grain: Grain) -> Bool {
  rows.size == pieces.size and every i in 0..rows.size {
    if rows[i] is some(row) { gives(pieces[i], row, edger, grain) }
  }
}

fn collect_boards(
  by_piece: [List<Board>],
  mill: Mill,
  carriage: Carriage,
  edger: Edger?,
  pins: PinLimit?,
  grain: Grain,
) -> Sawing {
  proved require if edger is some(given) { given.stock.kerf == mill.kerf }
  spec sawn = sawn_pieces(mill, carriage)
  proved require by_piece.size == sawn.size
  proved require every i in 0..sawn.size { gives(sawn[i], by_piece[i], edger, grain) }

  // The boards are just what each sawn piece gives, in turn, and one that gives none is a slab.
  // They may be turned on their sides.
  spec given_by = sawn.map(piece => boards_from(piece, edger, grain))
  claim fails == every row in given_by { row.size == 0 }
  claim if succeeds {
    result.kerf == mill.kerf
      and identical(
        result.boards,
        given_by.flat_map(row => row).map(board => board.broad_side_up(carriage)),
      )
      and result.slabs == given_by.count(row => row.size == 0)
  }

  as_sawn = by_piece.flat_map(row => row)
  boards = as_sawn.map(board => board.broad_side_up(carriage))
  prove every i in 0..sawn.size { is_row_from(by_piece[i], sawn[i], mill.kerf) }
  proof rows_stay_apart(sawn, by_piece, carriage, mill.kerf)
  proof rows_join(by_piece)

  if boards.is_empty() {
    fail script.Mistake { line: none, message: "these cuts make no boards" }
  }

  slabs = by_piece.count(row => row.is_empty())
  Sawing { carriage, kerf: mill.kerf, is_edged: edger is not none, pins, boards, slabs }
}

spec fn have_own_wood(boards: [Board], carriage: Carriage, kerf: Kerf) -> Bool {
  (every board in boards { board.is_square_to(carriage) and is_solid(board.block) })
    and every i in 0..boards.size {
      every j in 0..i {
        are_apart(boards[i].on_carriage(), boards[j].on_carriage(), kerf)
      }
    }
}

// What a statement may do, once the settings are over.
type Action = cut | saw | load

const any_keyword: Text =
  one_of(Setting.all.map(each => each.name) + Action.all.map(each => each.name))

fn Sawyer.obey(edit self, edit statement: Statement) {
  if setting_in(statement) is some(setting) { fail statement.mistake(setting.if_misplaced) }

  match statement.read(any_keyword, Action.from_name) {
    :cut => @cut(edit statement)
    :saw => @saw(read_side(edit statement), edit statement)
    :load => {
      names = @pieces_by_name.keys().join(" or ")
      piece = statement.read("a piece's name ({names})", name => @pieces_by_name.get(name))
      @mill.load(piece)
    }
  }

  statement.finish()
}

fn read_side(edit statement: Statement) -> Side {
  statement.read("top, bottom, left or right", Side.from_name)
}

// cut SIDE at DISTANCE [as NAME]
fn Sawyer.cut(edit self, edit statement: Statement) {
  side = read_side(edit statement)
  statement.keyword("at")
  distance = statement.length("a distance", -max_distance, max_distance)
  offcut = @mill.cut(side, distance) else {
    block = @mill.on_carriage()
    if block.thickness(side) <= 0 { fail statement.mistake("nothing is left of this piece") }

    near = units.show(-block.face(mill.opposite(side)))
    far = units.show(block.face(side))
    fail statement.mistake("the cut misses this piece, which runs from {near} to {far} mm")
  }

  if statement.accept("as") {
    name = statement.read<Text>("a name", word => word)
    if @pieces_by_name.has(name) { fail statement.mistake("a piece is already called '{name}'") }
    @pieces_by_name[name] = offcut
  }
}

// saw SIDE rest, or saw SIDE THICKNESS [x COUNT | x all]
fn Sawyer.saw(edit self, side: Side, edit statement: Statement) {
  // Only the kerf is lost behind each board.
  claim are_a_run(@mill, old @mill.pieces.size, side)

  if statement.accept("rest") {
    return @saw_one(side, @mill.on_carriage().thickness(side), statement)
  }

  thickness = statement.length("a thickness", 1, max_distance)
  if not statement.accept("x") { return @saw_one(side, thickness, statement) }

  if statement.accept("all") {
    while @mill.saw_board(side, thickness) {}
  } else {
    count = statement.whole_number("'all' or a number of boards", 1, 20_000)
    for _ in 0..count {
      invariant are_a_run(@mill, old @mill.pieces.size, side)

      @saw_one(side, thickness, statement)
    }
  }
}

// Whether each piece from `first` on has the next exactly a kerf behind it. Behind the last is the
// piece on the carriage.
spec fn are_a_run(mill: Mill, first: Size, side: Side) -> Bool {
  every i in first..mill.pieces.size {
    next = if i + 1 < mill.pieces.size { i + 1 } else { mill.loaded }
    is_behind(mill.pieces[next].block, mill.pieces[i].block, side, mill.kerf)
  }
}

fn Sawyer.saw_one(edit self, side: Side, thickness: Mm, statement: Statement) {
  if @mill.on_carriage().is_empty() { fail statement.mistake("nothing is left of this piece") }
  if @mill.saw_board(side, thickness) { return }

  left = units.show(@mill.on_carriage().thickness(side))
  fail statement.mistake(
    "a {units.show(thickness)} mm board won't fit in the {left} mm that's left"
  )
}
