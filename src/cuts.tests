import ./board { Board }
import ./samples { grown, sawing_of }
import ./sawing { Sawing }
import ./space { vec2, vec3 }

pub fn sawn(text: Str) -> Sawing {
  sawing_of(text, grown("length 500\ntaper 0\nrings 25 25 25 25"))
}

// Each board's upper side, and the levels of its two faces.
fn levels(sawing: Sawing) -> List<(Side, F64, F64)> {
  sawing.boards.map(board => (board.upper_side, board.level_of(:upper), board.level_of(:lower)))
}

pub fn complaint(text: Str) -> Text {
  _ = sawn(text) catch e {
    return if e.line is some(line) { "{line}: {e.message}" } else { e.message }
  }

  "nothing"
}

test "sawing right through leaves a slab at the far side" {
  sawing = sawn("kerf 2.5\ncut top at 80\nsaw top 60 x all")
  expect levels(sawing) == [(:top, 80, 20), (:top, 17.5, -42.5)]
  expect sawing.slabs == 1
}

test "pieces are set aside by name, and sawn from any side" {
  sawing = sawn("""
    cut top at 0 as upper
    cut bottom at 40
    saw top rest
    load upper
    cut right at 50
    saw right 20 x 2
    """)

  expect levels(sawing) == [(:top, 0, -40), (:left, -30, -50), (:left, -7, -27)]

  // The upright boards come from above the first cut, and to the right of the pith.
  board = sawing.boards[1]
  expect (board.place_in_log(board.low_corner(), 9) - vec3(50, 3, 9)).length() < 0.000001
}

test "turning the log clockwise brings its left side to the top" {
  board = sawn("turn 90\nkerf 1\ncut top at 50\nsaw top 20").boards[0]
  expect (board.place_in_log(vec2(10, 50), 0) - vec3(-50, 10, 0)).length() < 0.000001
}

test "cuts that can't be made are refused" {
  expect complaint("cut top at 0\ncut bottom at 50\ncut top at 10")
    == "3: the cut misses this piece, which runs from -50 to 0 mm"
  expect complaint("cut top at 0\ncut bottom at 50\nsaw top 25 x 2")
    == "3: a 25 mm board won't fit in the 22 mm that's left"
  expect complaint("saw top rest\n" + each("saw top rest", "cut top at 0"))
    == "2: nothing is left of this piece"
  expect complaint("cut top at 0 as log") == "1: a piece is already called 'log'"
  expect complaint("cut top at 0 as a\nload b")
    == "2: expected a piece's name (log or a), but found 'b'"
  expect complaint(each("", "saw top 30")) == "these cuts make no boards"
}

test "a word that begins no statement is refused with all of those that do" {
  expect complaint("{each("kerf 2", "cut top at 0")}\nrip 20")
    == "2: expected one of kerf, turn, edge, trim, pins, cut, saw, load, but found 'rip'"
}

test "a piece that the saw has used up gives no boards from its other sides" {
  used_up = each(
    "cut top at 20\ncut bottom at 20\nsaw top rest",
    "cut top at 20\ncut bottom at 20\nsaw top 37",
    "cut top at 20\nsaw top 10\ncut top at 6 as dust\nload dust",
  )

  expect complaint("{used_up}\nsaw left {each("20", "20 x 5", "rest")}")
    == "{used_up.lines().size + 1}: nothing is left of this piece"
  expect sawn("{used_up}\nsaw left 20 x all") == sawn(used_up)
}

type Distance = Int where -120 <= it <= 120
type Thickness = Int where 10 <= it <= 60
type Name = a | b | log

type Order =
  | cut(Side, Distance, Name)
  | saw(Side, Thickness)
  | saw_all(Side, Thickness)
  | saw_rest(Side)
  | load(Name)

fn Order.statement(self) -> Text {
  match self {
    :cut(side, distance, name) => "cut {side.name} at {distance} as {name.name}"
    :saw(side, thickness) => "saw {side.name} {thickness}"
    :saw_all(side, thickness) => "saw {side.name} {thickness} x all"
    :saw_rest(side) => "saw {side.name} rest"
    :load(name) => "load {name.name}"
  }
}

test "whatever the cuts, no place in the log is in two boards" (orders: [Order; 10]) {
  var text = "turn 30\ncut top at 80\nsaw top 10"
  for order in orders {
    longer = "{text}\n{order.statement()}"
    if complaint(longer) == "nothing" { text = longer }
  }

  boards = sawn("{each("", "edge 20 31\n")}{text}").boards
  for x in -100..=100 by 4 {
    for y in -100..=100 by 4 {
      expect boards.count(board => {
        point = board.in_section(vec2(F64(x), F64(y)))
        point.max(board.low_corner()).min(board.high_corner()) == point
      }) <= 1
    }
  }
}

// A plain model of a piece: the millimeter-wide columns and rows of the base that it still has.
data Cells { columns: List<Int>, rows: List<Int> }

// Keeps the cells whose middles are from `near` to `far` from the pith, toward a side.
fn Cells.between(self, side: Side, near: Int, far: Int) -> Cells {
  match side {
    :top => Cells { ..self, rows: @rows.filter(y => near <= y < far) }
    :bottom => Cells { ..self, rows: @rows.filter(y => -far <= y < -near) }
    :right => Cells { ..self, columns: @columns.filter(x => near <= x < far) }
    :left => Cells { ..self, columns: @columns.filter(x => -far <= x < -near) }
  }
}

fn Cells.has_wood(self) -> Bool { @columns.size * @rows.size > 0 }

// The model starts with a square of this half width, which is all wood, so it makes no slabs.
const cant = 60

data Model { kerf: Int, pieces: Map<Name, Cells>, loaded: Name = :log, boards: List<Cells> = [] }

// Returns false, and changes nothing, if the order can't be carried out.
fn Model.obey(edit self, order: Order) -> Bool {
  if order is :saw(_, _) | :saw_rest(_) and not @piece().has_wood() { return false }

  match order {
    :cut(side, distance, name) => {
      layers = @layers(side)
      if @pieces.has(name) or not (layers.has(distance - 1) and layers.has(distance)) {
        return false
      }

      @pieces[name] = @piece().between(side, distance + @kerf, cant)
      @pieces[@loaded] = @piece().between(side, -cant, distance)
    }
    :saw(side, thickness) => {
      inner = @layers(side).reversed().get(thickness - 1) else return false
      @take_board(side, inner)
    }
    :saw_all(side, thickness) => while @obey(:saw(side, thickness)) {}
    :saw_rest(side) => {
      inner = @layers(side).first() else return false
      @take_board(side, inner)
    }
    :load(name) => if @pieces.has(name) { @loaded = name } else { return false }
  }

  true
}

fn Model.piece(self) -> Cells {
  @pieces.get(@loaded) else panic("the loaded piece has a name")
}

// How far toward a side each of the loaded piece's rows or columns begins, from the least.
fn Model.layers(self, side: Side) -> List<Int> {
  cells = if side is :top | :bottom { @piece().rows } else { @piece().columns }
  cells.map(cell => if side is :top | :right { cell } else { -cell - 1 }).sorted()
}

fn Model.take_board(edit self, side: Side, inner: Int) {
  @boards.push(@piece().between(side, inner, cant))
  @pieces[@loaded] = @piece().between(side, -cant, inner - @kerf)
}

fn cells_from(a: Int, b: Int) -> List<Int> {
  List.filled_by((a - b).abs(), index => min(a, b) + index)
}

fn nearest(place: F64) -> Int { place.round().to_int() else panic("a place is finite") }

// Reads where a board is in the same way as the code that draws it.
fn cells_of(board: Board) -> Cells {
  low = board.place_in_log(board.low_corner(), 0)
  high = board.place_in_log(board.high_corner(), 0)
  Cells {
    columns: cells_from(nearest(low.x), nearest(high.x)),
    rows: cells_from(nearest(low.y), nearest(high.y)),
  }
}

type WholeKerf = Int where 0 <= it <= 20

test "a cuts file makes the same boards and refusals as a plain model" (
  kerf: WholeKerf,
  orders: [Order; 10],
) {
  square = Cells { columns: cells_from(-cant, cant), rows: cells_from(-cant, cant) }
  var model = Model { kerf, pieces: Map.of_pairs([(Name.log, square)]) }
  var text = "kerf {kerf}\n" + Side.all.map(side => "cut {side.name} at {cant}").join("\n")
  for order in [Order.saw(:top, 10)] + orders[..] {
    longer = "{text}\n{order.statement()}"
    is_possible = model.obey(order)
    expect (complaint(longer) == "nothing") == is_possible
    if is_possible { text = longer }
  }

  expect sawn(text).boards.map(cells_of) == model.boards
}
