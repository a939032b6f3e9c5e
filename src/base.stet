// Two views of the base of the log as it lies on the carriage: whole, and with the cuts laid out.
import ./board { Board }
import ./carriage { Carriage }
import ./font
import ./grade { Graded }
import ./grain { Grain }
import ./paint { Painter, View, backdrop }
import ./picture { Color, Picture }
import ./space { Vec3 }
import ./style { column, label }
import ./units

const base_pixels = 760

pub fn draw(painter: Painter, carriage: Carriage, boards: [Graded]) -> Picture {
  view = view_of(carriage, base_pixels)
  whole = painter.picture(view)
  column(
    [
      column([label("the base of the log"), whole], 12),
      column(
        [label("where each board comes from"), with_cuts(whole, view, boards, painter.grain)],
        12,
      ),
    ],
    40,
  )
}

fn view_of(carriage: Carriage, pixels: Size) -> View {
  bounds = carriage.bounds
  step = units.to_float(max(bounds.thickness(:top), bounds.thickness(:left))) / F64(pixels)
  corner = carriage.toward(:left) * units.to_float(bounds.left)
    + carriage.toward(:top) * units.to_float(bounds.top)

  View {
    top_left: Vec3.of(corner, 0),
    right: Vec3.of(carriage.toward(:right) * step, 0),
    down: Vec3.of(carriage.toward(:bottom) * step, 0),
    width: pixels,
    height: pixels,
  }
}

// Dims all that isn't in a board, and numbers the boards.
fn with_cuts(whole: Picture, view: View, boards: [Graded], grain: Grain) -> Picture {
  var pattern = Picture.of(whole.width, whole.height, (x, y) => dimmed(whole.at(x, y)))
  for graded in boards {
    board = graded.board
    (x1, y1) = pixel_of(board.place_in_log(board.low_corner(), 0), view)
    (x2, y2) = pixel_of(board.place_in_log(board.high_corner(), 0), view)
    (left, top) = (min(x1, x2), min(y1, y2))
    pattern.paste(whole.crop(left, top, (x1 - x2).abs(), (y1 - y2).abs()), left, top)
  }

  for graded in boards {
    number = font.lettering("{graded.number}", 2, style.ink, backdrop).with_border(3, backdrop)
    (x, y) = pixel_of(middle_of_wood(graded.board, grain), view)
    pattern.paste(number, x - number.width / 2, y - number.height / 2)
  }

  pattern
}

// Moves a color three quarters of the way to the backdrop.
fn dimmed(color: Color) -> Color {
  var result = Color(0)
  for shift in [16, 8, 0] {
    channel = (((color >> shift) & 0xff) + 3 * ((backdrop >> shift) & 0xff)) / 4
    result |= channel << shift
  }

  result
}

// The corner between pixels that's nearest to a place, seen from the base.
fn pixel_of(place: Vec3, view: View) -> (Int, Int) {
  offset = place - view.top_left
  x = offset.dot(view.right) / view.right.length_squared()
  y = offset.dot(view.down) / view.down.length_squared()
  (x.round().to_int_clamped(0, view.width), y.round().to_int_clamped(0, view.height))
}

// A board's own middle may be air, if it still has the round of the log on one edge.
fn middle_of_wood(board: Board, grain: Grain) -> Vec3 {
  var middle = Vec3.zero()
  for face in [board.level_of(:upper), board.level_of(:lower)] {
    places = board.wood_on_level(face, grain)
    for place in places { middle += place / F64(2 * places.size) }
  }

  middle
}
