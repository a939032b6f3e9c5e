// Two views of the base of the log as it lies on the carriage: whole, and with the cuts laid out.
import ./board { Board, Face }
import ./carriage { Carriage }
import ./faces
import ./grade { Graded }
import ./grain { Grain }
import ./paint { Painter, View, backdrop }
import ./picture { Color, Picture }
import ./plates { Choices, Plate }
import ./space { Vec3, vec3 }
import ./style { column, label }
import ./units

// The width of the pattern of cuts, and the least for the whole base.
pub const usual_pixels = 760

// The whole base grows until its thinnest ring is this wide, up to a limit that goes by the scale.
const ring_pixels = 3.0
const most_pixels_at_scale_1 = 4000.0

// The width and height of the view of the whole base.
pub data Fit { pixels: Size, shows_every_ring: Bool }

pub fn fit(grain: Grain, carriage: Carriage, scale: F64) -> Fit {
  thinnest = grain.trunk.narrowest(units.to_float(grain.tree.rings.thinnest()))
  needed = whole_pixels(ring_pixels * extent_of(carriage) / thinnest)
  limit = max(whole_pixels(most_pixels_at_scale_1 * scale), usual_pixels)
  Fit { pixels: needed.clamp(usual_pixels, limit), shows_every_ring: needed <= limit }
}

fn whole_pixels(pixels: F64) -> Size {
  pixels.round().to_int(0) else panic("a view has a finite size")
}

table title(shows_every_ring: Bool) -> Str {
  true  => "the base of the log"
  false => "the base of the log: count its thin rings in the core"
}

fn pattern_title(left_out: Int) -> Text {
  if left_out == 0 { return "where each board comes from" }
  "where each board comes from: {left_out.with_noun("number", "numbers")} left out"
}

pub fn draw(painter: Painter, carriage: Carriage, boards: [Graded], scale: F64) -> Picture {
  size = fit(painter.grain, carriage, scale)
  view = view_of(carriage, usual_pixels)
  small = painter.picture(view)
  var pattern = with_cuts(small, view, boards, painter)
  left_out = add_numbers(edit pattern, view, boards, painter.grain)
  whole = if size.pixels == usual_pixels {
    small
  } else {
    painter.picture(view_of(carriage, size.pixels))
  }

  column(
    [
      column([label(title(size.shows_every_ring)), whole], 12),
      column([label(pattern_title(left_out)), pattern], 12),
    ],
    40,
  )
}

// Both views show a square that's this many millimeters wide.
fn extent_of(carriage: Carriage) -> F64 { units.to_float(carriage.breadth()) }

fn view_of(carriage: Carriage, pixels: Size) -> View {
  bounds = carriage.bounds
  step = extent_of(carriage) / F64(pixels)
  corner = carriage.toward(:left) * units.to_float(bounds.left)
    + carriage.toward(:top) * units.to_float(bounds.top)

  View {
    top_left: Vec3.of(corner, 0),
    right: Vec3.of(carriage.toward(:right) * step, 0),
    down: Vec3.of(carriage.toward(:bottom) * step, 0),
    width: pixels,
    height: pixels,
  }
}

// Dims all that isn't in a board.
fn with_cuts(whole: Picture, view: View, boards: [Graded], painter: Painter) -> Picture {
  grain = painter.grain
  var pattern = Picture.of(whole.width, whole.height, (x, y) => dimmed(whole.at(x, y)))
  for graded in boards {
    board = graded.board
    (x1, y1) = pixel_of(board.place_in_log(board.low_corner(), 0), view)
    (x2, y2) = pixel_of(board.place_in_log(board.high_corner(), 0), view)
    (left, top) = (min(x1, x2), min(y1, y2))
    (width, height) = ((x1 - x2).abs(), (y1 - y2).abs())

    // A board that begins higher up shows its own end, since a bowed log's base may miss it.
    raised = vec3(0, 0, faces.end_height(board, grain))
    end = if raised.z == 0 {
      whole.crop(left, top, width, height)
    } else {
      painter.picture(View {
        ..view,
        top_left: view.place(F64(left), F64(top)) + raised,
        width,
        height,
      })
    }

    pattern.paste(end, left, top)
  }

  pattern
}

// Returns how many numbers there's no room for.
fn add_numbers(edit pattern: Picture, view: View, boards: [Graded], grain: Grain) -> Int {
  // The boards with the least room choose first.
  all = boards
    .map(graded => choices_for(graded, view, grain))
    .sorted_by(choices => (choices.others.size, choices.number))

  places = plates.arrange(all)
  for index, place in places {
    if place is some(plate) {
      pattern.paste(plate_of(all[index].number), plate.left, plate.top)
    }
  }

  places.count(place => place is none)
}

fn plate_of(number: Int) -> Picture {
  label("{number}", style.ink).with_border(plates.border, backdrop)
}

// A number may slide from the middle of its board, as far as the wood that's shown goes.
fn choices_for(graded: Graded, view: View, grain: Grain) -> Choices {
  (board, size) = (graded.board, plate_of(graded.number))
  middle = Vec3.of(middle_of_wood(board, grain).xy(), faces.end_height(board, grain))
  (x, y) = pixel_of(middle, view)
  usual = Plate {
    left: x - size.width / 2,
    top: y - size.height / 2,
    width: size.width,
    height: size.height,
  }

  var others = List<Plate>()
  for distance in 1..view.width {
    for (right, down) in [(1, 0), (-1, 0), (0, 1), (0, -1)] {
      step = view.right * F64(right) + view.down * F64(down)
      half = (if down == 0 { size.width } else { size.height }) / 2
      if [-half, 0, half].all(
        part => is_on_wood(middle + step * F64(distance + part), board, grain)
      ) {
        others.push(Plate {
          ..usual,
          left: usual.left + right * distance,
          top: usual.top + down * distance,
        })
      }
    }
  }

  Choices { number: graded.number, usual, others }
}

fn is_on_wood(place: Vec3, board: Board, grain: Grain) -> Bool {
  board.holds(board.in_section(place.xy())) and grain.has_wood_at(place)
}

// Moves a color three quarters of the way to the backdrop.
fn dimmed(color: Color) -> Color {
  var result = Color(0)
  for shift in [16, 8, 0] {
    channel = (((color >> shift) & 0xff) + 3 * ((backdrop >> shift) & 0xff)) / 4
    result |= channel << shift
  }

  result
}

// The corner between pixels that's nearest to a place, seen from the base.
fn pixel_of(place: Vec3, view: View) -> (Int, Int) {
  offset = place - view.top_left
  x = offset.dot(view.right) / view.right.length_squared()
  y = offset.dot(view.down) / view.down.length_squared()
  (x.round().to_int_clamped(0, view.width), y.round().to_int_clamped(0, view.height))
}

// A board's own middle may be air, if it still has the round of the log on one edge.
fn middle_of_wood(board: Board, grain: Grain) -> Vec3 {
  var middle = Vec3.zero()
  for face in Face.all {
    places = faces.wood_on(board, face, grain)
    for place in places { middle += place / F64(2 * places.size) }
  }

  middle
}
