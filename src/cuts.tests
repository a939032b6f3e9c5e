import ./samples { grown }
import ./space { vec2, vec3 }

fn sawn(text: Str) -> Sawing { saw(text, grown("length 500\ntaper 0\nrings 25 25 25 25")) }

// Each board's upper side, and the levels of its two faces.
fn levels(sawing: Sawing) -> List<(Side, F64, F64)> {
  sawing.boards.map(board => (board.upper_side, board.level_of(:upper), board.level_of(:lower)))
}

fn complaint(text: Str) -> Text {
  _ = sawn(text) catch e {
    return if e.line is some(line) { "{line}: {e.message}" } else { e.message }
  }

  "nothing"
}

test "sawing right through leaves a slab at the far side" {
  sawing = sawn("kerf 2.5\ncut top at 80\nsaw top 60 x all")
  expect levels(sawing) == [(:top, 80, 20), (:top, 17.5, -42.5)]
  expect sawing.slabs == 1
}

test "pieces are set aside by name, and sawn from any side" {
  sawing = sawn("""
    cut top at 0 as upper
    cut bottom at 40
    saw top rest
    load upper
    cut right at 50
    saw right 20 x 2
    """)

  expect levels(sawing) == [(:top, 0, -40), (:left, -30, -50), (:left, -7, -27)]

  // The upright boards come from above the first cut, and to the right of the pith.
  board = sawing.boards[1]
  expect (board.place_in_log(board.low_corner(), 9) - vec3(50, 3, 9)).length() < 0.000001
}

test "turning the log clockwise brings its left side to the top" {
  board = sawn("turn 90\nkerf 1\ncut top at 50\nsaw top 20").boards[0]
  expect (board.place_in_log(vec2(10, 50), 0) - vec3(-50, 10, 0)).length() < 0.000001
}

test "cuts that can't be made are refused" {
  expect complaint("cut top at 0\ncut bottom at 50\ncut top at 10")
    == "3: the cut misses this piece, which runs from -50 to 0 mm"
  expect complaint("cut top at 0\ncut bottom at 50\nsaw top 25 x 2")
    == "3: a 25 mm board won't fit in the 22 mm that's left"
  expect complaint("saw top rest\n" + each("saw top rest", "cut top at 0"))
    == "2: nothing is left of this piece"
  expect complaint("cut top at 0 as log") == "1: a piece is already called 'log'"
  expect complaint("cut top at 0 as a\nload b")
    == "2: expected a piece's name (log or a), but found 'b'"
  expect complaint(each("cut top at 0\nturn 5", "kerf 2\nkerf 3"))
    == "2: kerf and turn are given once, before the first cut"
  expect complaint(each("", "saw top 30")) == "these cuts make no boards"
}

test "a piece that the saw has used up gives no boards from its other sides" {
  used_up = each(
    "cut top at 20\ncut bottom at 20\nsaw top rest",
    "cut top at 20\ncut bottom at 20\nsaw top 37",
    "cut top at 20\nsaw top 10\ncut top at 6 as dust\nload dust",
  )

  expect complaint("{used_up}\nsaw left {each("20", "20 x 5", "rest")}")
    == "{used_up.lines().size + 1}: nothing is left of this piece"
  expect sawn("{used_up}\nsaw left 20 x all") == sawn(used_up)
}

type Distance = Int where -120 <= it <= 120
type Thickness = Int where 10 <= it <= 60
type Name = a | b | log
type Order = cut(Side, Distance, Name) | saw(Side, Thickness) | saw_rest(Side) | load(Name)

test "whatever the cuts, no place in the log is in two boards" (orders: [Order; 10]) {
  var text = "turn 30\ncut top at 80\nsaw top 10"
  for order in orders {
    longer = text + match order {
      :cut(side, distance, name) => "\ncut {side.name} at {distance} as {name.name}"
      :saw(side, thickness) => "\nsaw {side.name} {thickness}"
      :saw_rest(side) => "\nsaw {side.name} rest"
      :load(name) => "\nload {name.name}"
    }

    if complaint(longer) == "nothing" { text = longer }
  }

  boards = sawn(text).boards
  for x in -100..=100 by 4 {
    for y in -100..=100 by 4 {
      expect boards.count(board => {
        point = board.in_section(vec2(F64(x), F64(y)))
        point.max(board.low_corner()).min(board.high_corner()) == point
      }) <= 1
    }
  }
}
