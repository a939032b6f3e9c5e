import ./board { Board }
import ./eye
import ./forest
import ./mill { Side }
import ./rings { RingWidth }
import ./samples { Job, LeanDegrees, grown, job_for, sawing_of }
import ./sawing { Sawing }
import ./script { Bearing }
import ./space { vec2 }
import ./spans
import ./species { Species }
import ./tree { Seed }

test "the pattern lights up the wood that's in a board, on the side that it was sawn from" {
  Job { painter, sawing, boards } = job_for(
    "length 300\nrings 20 20 20 20",
    "turn {each(0, 130)}\ncut right at 60\ncut top at 10\nsaw right 40",
  )

  view = view_of(sawing.carriage, 100)
  whole = painter.picture(view)
  pattern = with_cuts(whole, view, boards, painter)

  expect pattern.at(72, 50) == whole.at(72, 50)
  expect pattern.at(28, 50) == dimmed(whole.at(28, 50)) and whole.at(28, 50) != backdrop
  expect pattern.at(72, 30) == dimmed(whole.at(72, 30)) and whole.at(72, 30) != backdrop
  expect pattern.at(0, 0) == backdrop
}

test "the pattern lights up edged boards, and not the edgings or the kerf between them" {
  Job { painter, sawing, boards } =
    job_for("length 300\ntaper 0\nrings 50 50", "kerf 10\nedge 60\ncut top at 20\nsaw top 40")

  view = view_of(sawing.carriage, 200)
  whole = painter.picture(view)
  pattern = with_cuts(whole, view, boards, painter)
  for (across, is_lit) in [(-80, false), (-55, true), (0, false), (55, true), (80, false)] {
    (x, y) = view.pixel_of(vec3(F64(across), 0, 0))
    expect whole.at(x, y) != backdrop
    expect pattern.at(x, y) == if is_lit { whole.at(x, y) } else { dimmed(whole.at(x, y)) }
  }
}

test "the pattern shows a board from a log's bow, though the base has no wood at that place" {
  Job { painter, sawing, boards } = job_for(
    "length 3000\ntaper 0\nlean 45 toward 0\nrings 30 30",
    "edge 60\ncut top at 170\nsaw top 30",
  )

  view = view_of(sawing.carriage, 400)
  whole = painter.picture(view)
  pattern = with_cuts(whole, view, boards, painter)

  board = sawing.boards[0]
  (x, y) = view.pixel_of(board.place_in_log(board.low_corner() + vec2(3, 3), 0))
  expect whole.at(x, y) == backdrop and pattern.at(x, y) != backdrop
}

// Each pixel of a view from the pith to one side. These take far less time to paint than all of it.
fn pith_to(side: Side, view: View) -> List<View> {
  (x, y) = view.pixel_of(Vec3.zero())
  pixels = match side {
    :top => List.filled_by(y + 1, step => (x, y - step))
    :bottom => List.filled_by(view.height - y, step => (x, y + step))
    :left => List.filled_by(x + 1, step => (x - step, y))
    :right => List.filled_by(view.width - x, step => (x + step, y))
  }

  pixels.map(((left, top)) => {
    View { ..view, top_left: view.place(F64(left), F64(top)), width: 1, height: 1 }
  })
}

fn whole_view(grain: Grain, turn: Bearing, scale: F64) -> View {
  carriage = Carriage(grain, turn)
  size = fit(grain, carriage, scale)
  expect size.shows_every_ring
  view_of(carriage, size.pixels)
}

// These keep each ring several pixels wide, as `eye.starts_on_base` needs.
type BroadRing = RingWidth where 4 <= it <= 8
type BroadRings = List<BroadRing> where 1 <= it.size <= 14

test "the picture of the base shows one ring for each year, on every side" (
  species: Species,
  seed: Seed,
  widths: BroadRings,
  lean: LeanDegrees,
  turn: Bearing,
) {
  painter = Painter(grown("""
    species {species.name}
    seed {seed}
    length 100
    lean {lean} toward 0
    rings {widths.map(width => units.show(width)).join(" ")}
    whorl 4 at 2.01 facing {-turn} diameter 4 rise 0
    """))

  view = whole_view(painter.grain, turn, 1)
  rings = painter.grain.tree.rings
  heart_years = rings.years() - species.sapwood_years
  for side in Side.all {
    pixels = pith_to(side, view)
    line = pixels.map(pixel => painter.picture(pixel).at(0, 0))
    expect line.last() == backdrop

    var seen = 1
    for start in eye.starts_on_base(line) {
      depth = painter.grain.depth_at(pixels[start + 3].place(0.5, 0.5))
      if rings.season_at(depth)?.year == seen + 1 {
        seen += 1
      } else {
        // The wood also turns paler where the heartwood fades.
        expect heart_years > 0 and depth.is_near(rings.depth_after(heart_years), 8)
      }
    }

    expect seen == widths.size
  }
}

// Paints just one pixel of a view.
fn pixel_in(view: View, x: Int, y: Int, painter: Painter) -> Color {
  painter.picture(View { ..view, top_left: view.place(F64(x), F64(y)), width: 1, height: 1 })
    .at(0, 0)
}

test "all 150 rings of an oak with 60 lean years can be counted, along any line from the pith" {
  set_time_limit(120s)
  painter = Painter(grown("""
    species oak
    length 200
    years 20 good
    years 40 fair
    years 60 lean
    years 30 fair
    """))

  view = whole_view(painter.grain, 0, 1)
  (x, y) = view.pixel_of(Vec3.zero())
  counts = List.filled_by(360, bearing => {
    eye.rings_along(
      vec2(F64(x), F64(y)),
      space.toward(F64(bearing)),
      (left, top) => pixel_in(view, left, top, painter),
    )
  })

  expect counts == List.filled(360, 150)
}

// How far out along a line from the pith each ring ends, after a 0 for the pith itself.
fn edges_along(outward: Vec3, grain: Grain) -> List<F64> {
  grain.tree.rings.edges.map(edge => {
    // `crossing` is good to a thousandth of its unit, and a millimeter would be too coarse.
    space.crossing(out => grain.depth_at(outward * (out / 1000)) > units.to_float(edge)) / 1000
  })
}

test "in the base of a tree of any shape, every ring is about 3 pixels or more, and has a dark band" (
  seed: Seed,
  turn: Bearing,
  bearing: Bearing,
) {
  set_time_limit(120s)
  painter = Painter(forest.grown(seed))
  view = whole_view(painter.grain, turn, 1000)  // No tree reaches the limit at this scale.

  // One of the two sides that are in line with the lean is the narrow one.
  (pixel, downhill) = (view.right.length(), painter.grain.tree.lean.toward)
  for degrees in [bearing, downhill, downhill + 180] {
    outward = Vec3.of(space.toward(F64(degrees)), 0)
    edges = edges_along(outward, painter.grain)
    for year in 1..edges.size { expect (edges[year] - edges[year - 1]) / pixel > 2.75 }
    for edge in edges[1..edges.size - 1] {
      colors = List.filled_by(9, step => {
        // The corner that's nearest to this place is the top left of the pixel that holds it.
        (x, y) =
          view.pixel_of(outward * (edge + pixel * F64(step - 4) / 2) - (view.right + view.down) / 2)
        pixel_in(view, x, y, painter)
      })

      expect eye.has_dark_band(colors[..5], colors[5..])
    }
  }
}

test "the base grows no more than its rings need, and no more than the scale allows" {
  grain = grown("length 100\nlean {each(0, 20, 45)} toward 30\nrings 50 0.5 50")
  carriage = Carriage(grain, 0)
  full = fit(grain, carriage, 20)
  edges = edges_along(Vec3.of(space.toward(210), 0), grain)
  expect 2.75 < (edges[2] - edges[1]) / view_of(carriage, full.pixels).right.length() < 3.75

  expect fit(grain, carriage, F64(full.pixels) / 4000) == Fit { ..full, shows_every_ring: true }
  expect fit(grain, carriage, F64(full.pixels - 1) / 4000)
    == Fit { pixels: full.pixels - 1, shows_every_ring: false }
  expect fit(grain, carriage, 0.01) == Fit { pixels: 760, shows_every_ring: false }
}

test "a base with broad rings stays 760 pixels wide at any scale, and doesn't need the core" {
  grain = grown("length 100\nyears 30 good")
  expect fit(grain, Carriage(grain, 0), each(0.01, 1, 20))
    == Fit { pixels: 760, shows_every_ring: true }
}

// The pixels of a view that a board takes up, as left, top, width and height.
pub fn place_of(board: Board, view: View) -> (Int, Int, Int, Int) {
  (x1, y1) = view.pixel_of(board.place_in_log(board.low_corner(), 0))
  (x2, y2) = view.pixel_of(board.place_in_log(board.high_corner(), 0))
  (min(x1, x2), min(y1, y2), (x1 - x2).abs(), (y1 - y2).abs())
}

test "the pattern shows every board's wood, from as low down as both of its faces have some" (
  seed: Seed,
  is_edged: Bool,
) {
  set_time_limit(120s)
  (grain, sawing) = samples.bowed_sawing(seed, is_edged)
  painter = Painter(grain)
  view = view_of(sawing.carriage, 300)
  whole = painter.picture(view)
  for board in sawing.boards.first_items(2) + sawing.boards.last_items(2) {
    (left, top, width, height) = place_of(board, view)
    corner = view.place(F64(left), F64(top)) + vec3(0, 0, samples.height_of_end(board, grain))
    end = painter.picture(View { ..view, top_left: corner, width, height })
    expect eye.has_wood(end)

    pattern = with_cuts(whole, view, grade.grade_all([board], grain, none), painter)
    expect pattern.crop(left, top, width, height) == end
  }
}

// Boards with no grade, which the pattern doesn't show.
pub fn numbered(boards: [Board]) -> List<Graded> {
  List.filled_by(boards.size, index => Graded {
    number: index + 1,
    board: boards[index],
    ring_angle: 0,
    figure: :flat,
    knots: [],
    clear: spans.Span { from: 0, to: 0 },
  })
}

pub fn view_of_pattern(carriage: Carriage) -> View { view_of(carriage, 760) }

// The pattern of cuts, and the label over it.
fn pattern_and_label(painter: Painter, sawing: Sawing) -> (Picture, Picture) {
  both = draw(painter, sawing.carriage, numbered(sawing.boards), 0.1)
  (
    both.crop(0, both.height - 760, 760, 760),
    both.crop(0, both.height - 786, 760, 14).trim_sides(backdrop),
  )
}

test "all 70 numbers of an oak's thin boards can be read" {
  set_time_limit(120s)
  painter = Painter(grown("species oak\nlength 600\nyears 150 fair"))
  sawing = sawing_of("saw top 10 x all", painter.grain)
  (pattern, heading) = pattern_and_label(painter, sawing)
  expect eye.plates_in(pattern, 70).count(place => place is not none) == 70
  expect heading == label("where each board comes from")
}

test "the label says how many numbers have no room on their boards" {
  set_time_limit(120s)
  (count, ending) = each((2, "1 number left out"), (3, "2 numbers left out"))
  painter = Painter(grown("length 100\nrings 50 50 50 50"))
  cuts_text = "kerf 0\ncut left at 5\ncut right at 5\ncut top at 20\nsaw top 2 x {count}"
  (pattern, heading) = pattern_and_label(painter, sawing_of(cuts_text, painter.grain))
  expect eye.plates_in(pattern, count).count(place => place is not none) == 1
  expect heading == label("where each board comes from: {ending}")
}
