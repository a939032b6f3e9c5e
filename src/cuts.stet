// Carries out a cuts file on a log, which leaves it in pieces.
import ./branch { PinLimit }
import ./carriage { Carriage }
import ./edging { Edger }
import ./grain { Grain }
import ./mill { Mill, Side, is_behind }
import ./script { Statement, one_of }
import ./setup { Setting, Setup, setting_in }
import ./units { Mm }

// This is more than the width of any log that a tree file can describe.
const max_distance: Mm = 20_000

// A log once all of the cuts are made, and what the file says to do with its pieces.
pub type SawnLog {
  pub readonly mill: Mill,
  pub readonly carriage: Carriage,
  pub readonly edger: Edger?,
  pub readonly pins: PinLimit?,
}
  claim if @edger is some(edger) { edger.stock.kerf == @mill.kerf }

// The mill, and the names that the file has given to its pieces.
type Sawyer { mill: Mill, pieces_by_name: Map<Text, Size> }

// Makes the cuts, without judging or edging the pieces.
pub fn carry_out(text: Str, grain: Grain) -> SawnLog {
  var statements = script.statements(text)
  first_action = statements.find_where(each => setting_in(each) is none) else statements.size
  setup = Setup(edit statements[..first_action])
  carriage = Carriage(grain, setup.turn)
  var sawyer = Sawyer {
    mill: Mill(carriage.bounds, setup.kerf),
    pieces_by_name: Map.of_pairs([("log", 0)]),
  }

  for edit statement in statements[first_action..] { sawyer.obey(edit statement) }
  SawnLog { mill: sawyer.mill, carriage, edger: setup.edger(carriage), pins: setup.pins }
}

// What a statement may do, once the settings are over.
type Action = cut | saw | load

const any_keyword: Text =
  one_of(Setting.all.map(each => each.name) + Action.all.map(each => each.name))

fn Sawyer.obey(edit self, edit statement: Statement) {
  if setting_in(statement) is some(setting) { fail statement.mistake(setting.if_misplaced) }

  match statement.read(any_keyword, Action.from_name) {
    :cut => @cut(edit statement)
    :saw => @saw(read_side(edit statement), edit statement)
    :load => {
      names = @pieces_by_name.keys().join(" or ")
      piece = statement.read("a piece's name ({names})", name => @pieces_by_name.get(name))
      @mill.load(piece)
    }
  }

  statement.finish()
}

fn read_side(edit statement: Statement) -> Side {
  statement.read("top, bottom, left or right", Side.from_name)
}

// cut SIDE at DISTANCE [as NAME]
fn Sawyer.cut(edit self, edit statement: Statement) {
  side = read_side(edit statement)
  statement.keyword("at")
  distance = statement.length("a distance", -max_distance, max_distance)
  offcut = @mill.cut(side, distance) else {
    block = @mill.on_carriage()
    if block.thickness(side) <= 0 { fail statement.mistake("nothing is left of this piece") }

    near = units.show(-block.face(mill.opposite(side)))
    far = units.show(block.face(side))
    fail statement.mistake("the cut misses this piece, which runs from {near} to {far} mm")
  }

  if statement.accept("as") {
    name = statement.read<Text>("a name", word => word)
    if @pieces_by_name.has(name) { fail statement.mistake("a piece is already called '{name}'") }
    @pieces_by_name[name] = offcut
  }
}

// saw SIDE rest, or saw SIDE THICKNESS [x COUNT | x all]
fn Sawyer.saw(edit self, side: Side, edit statement: Statement) {
  // Only the kerf is lost behind each board.
  claim are_a_run(@mill, old @mill.pieces.size, side)

  if statement.accept("rest") {
    return @saw_one(side, @mill.on_carriage().thickness(side), statement)
  }

  thickness = statement.length("a thickness", 1, max_distance)
  if not statement.accept("x") { return @saw_one(side, thickness, statement) }

  if statement.accept("all") {
    while @mill.saw_board(side, thickness) {}
  } else {
    count = statement.whole_number("'all' or a number of boards", 1, 20_000)
    for _ in 0..count {
      invariant are_a_run(@mill, old @mill.pieces.size, side)

      @saw_one(side, thickness, statement)
    }
  }
}

// Whether each piece from `first` on has the next exactly a kerf behind it. Behind the last is the
// piece on the carriage.
spec fn are_a_run(mill: Mill, first: Size, side: Side) -> Bool {
  every i in first..mill.pieces.size {
    next = if i + 1 < mill.pieces.size { i + 1 } else { mill.loaded }
    is_behind(mill.pieces[next].block, mill.pieces[i].block, side, mill.kerf)
  }
}

fn Sawyer.saw_one(edit self, side: Side, thickness: Mm, statement: Statement) {
  if @mill.on_carriage().is_empty() { fail statement.mistake("nothing is left of this piece") }
  if @mill.saw_board(side, thickness) { return }

  left = units.show(@mill.on_carriage().thickness(side))
  fail statement.mistake(
    "a {units.show(thickness)} mm board won't fit in the {left} mm that's left"
  )
}
