// Two views of the base of the log as it lies on the carriage: whole, and with the cuts laid out.
import ./carriage { Carriage }
import ./faces
import ./grade { Graded }
import ./grain { Grain }
import ./paint { Painter, View, backdrop }
import ./picture { Color, Picture }
import ./plates
import ./space { Vec3, vec3 }
import ./style { column, label }
import ./units

// The width of the pattern of cuts, and the least for the whole base.
pub const usual_pixels = 760

// The whole base grows until its thinnest ring is this wide, up to a limit that goes by the scale.
const ring_pixels = 3.0
const most_pixels_at_scale_1 = 4000.0

// The width and height of the view of the whole base.
pub data Fit { pixels: Size, shows_every_ring: Bool }

pub fn fit(grain: Grain, carriage: Carriage, scale: F64) -> Fit {
  thinnest = grain.trunk.narrowest(units.to_float(grain.tree.rings.thinnest()))
  needed = whole_pixels(ring_pixels * extent_of(carriage) / thinnest)
  limit = max(whole_pixels(most_pixels_at_scale_1 * scale), usual_pixels)
  Fit { pixels: needed.clamp(usual_pixels, limit), shows_every_ring: needed <= limit }
}

fn whole_pixels(pixels: F64) -> Size {
  pixels.round().to_int(0) else panic("a view has a finite size")
}

table title(shows_every_ring: Bool) -> Str {
  true  => "the base of the log"
  false => "the base of the log: count its thin rings in the core"
}

fn pattern_title(left_out: Int) -> Text {
  if left_out == 0 { return "where each board comes from" }
  "where each board comes from: {left_out.with_noun("number", "numbers")} left out"
}

pub fn draw(painter: Painter, carriage: Carriage, boards: [Graded], scale: F64) -> Picture {
  size = fit(painter.grain, carriage, scale)
  view = view_of(carriage, usual_pixels)
  small = painter.picture(view)
  var pattern = with_cuts(small, view, boards, painter)
  left_out = plates.add_numbers(edit pattern, view, boards, painter.grain)
  whole = if size.pixels == usual_pixels {
    small
  } else {
    painter.picture(view_of(carriage, size.pixels))
  }

  column(
    [
      column([label(title(size.shows_every_ring)), whole], 12),
      column([label(pattern_title(left_out)), pattern], 12),
    ],
    40,
  )
}

// Both views show a square that's this many millimeters wide.
fn extent_of(carriage: Carriage) -> F64 { units.to_float(carriage.breadth()) }

fn view_of(carriage: Carriage, pixels: Size) -> View {
  bounds = carriage.bounds
  step = extent_of(carriage) / F64(pixels)
  corner = carriage.toward(:left) * units.to_float(bounds.left)
    + carriage.toward(:top) * units.to_float(bounds.top)

  View {
    top_left: Vec3.of(corner, 0),
    right: Vec3.of(carriage.toward(:right) * step, 0),
    down: Vec3.of(carriage.toward(:bottom) * step, 0),
    width: pixels,
    height: pixels,
  }
}

// Dims all that isn't in a board.
fn with_cuts(whole: Picture, view: View, boards: [Graded], painter: Painter) -> Picture {
  grain = painter.grain
  var pattern = Picture.of(whole.width, whole.height, (x, y) => dimmed(whole.at(x, y)))
  for graded in boards {
    board = graded.board
    (x1, y1) = view.pixel_of(board.place_in_log(board.low_corner(), 0))
    (x2, y2) = view.pixel_of(board.place_in_log(board.high_corner(), 0))
    (left, top) = (min(x1, x2), min(y1, y2))
    (width, height) = ((x1 - x2).abs(), (y1 - y2).abs())

    // A board that begins higher up shows its own end, since a bowed log's base may miss it.
    raised = vec3(0, 0, faces.end_height(board, grain))
    end = if raised.z == 0 {
      whole.crop(left, top, width, height)
    } else {
      painter.picture(View {
        ..view,
        top_left: view.place(F64(left), F64(top)) + raised,
        width,
        height,
      })
    }

    pattern.paste(end, left, top)
  }

  pattern
}

// Moves a color three quarters of the way to the backdrop.
fn dimmed(color: Color) -> Color {
  var result = Color(0)
  for shift in [16, 8, 0] {
    channel = (((color >> shift) & 0xff) + 3 * ((backdrop >> shift) & 0xff)) / 4
    result |= channel << shift
  }

  result
}
