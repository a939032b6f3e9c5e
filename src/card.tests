import ./eye { places_of }
import ./forest
import ./marks { KnotMark }
import ./mill { Kerf, Side }
import ./samples { SampleTree, boards_of, grade_of, grades_of, grown, sawn_pieces, trimmed }
import ./script { Bearing }
import ./tree { Seed }
import ./units { Mm }

fn face_picture(painter: Painter, board: Board, face: Face) -> Picture {
  painter.picture(face_view(board, face, painter.grain, 0.25))
}

// The face that a board turned to the side that it was sawn from, and its other face.
fn outer_and_inner(side: Side) -> (Face, Face) {
  if side is :top | :left { (:upper, :lower) } else { (:lower, :upper) }
}

type SmallKerf = Int where 0 <= it <= 4

test "neighboring faces show the same wood, separated only by the kerf" (
  sample: SampleTree,
  turn: Bearing,
  side: Side,
  kerf: SmallKerf,
) {
  painter = Painter(sample.grain())
  opening = "turn {turn}\ncut {side.name} at 5\nsaw {side.name} 4"
  real = sawn_pieces("kerf {kerf}\n{opening} x 2", painter.grain)
  (outer, inner) = outer_and_inner(side)

  // A saw with no thickness keeps the sawdust as a thin board, whose faces are the neighbors' own.
  if kerf > 0 {
    dust = sawn_pieces("kerf 0\n{opening}\nsaw {side.name} {kerf}", painter.grain)[1]
    expect face_picture(painter, real[0], inner) == face_picture(painter, dust, outer)
    expect face_picture(painter, real[1], outer) == face_picture(painter, dust, inner)
    expect face_picture(painter, real[0], inner) != face_picture(painter, real[1], outer)
  } else {
    expect face_picture(painter, real[0], inner) == face_picture(painter, real[1], outer)
  }
}

test "in a tree of any shape, each face shows the log just where the cuts file puts it" (
  seed: Seed,
  turn: Bearing,
  side: Side,
  kerf: Kerf,
) {
  grain = forest.grown(seed)
  cuts_text = "kerf {kerf}\nturn {turn}\ncut {side.name} at 0.5\nsaw {side.name} 1 x 2"
  boards = sawn_pieces(cuts_text, grain) catch _ { [] }
  if boards.size < 2 {
    // The wood is too thin for two boards.
    expect grain.tree.rings.radius() - kerf * 2 < 4
    return
  }

  outward = space.toward(F64(side.bearing - turn))
  (outer, inner) = outer_and_inner(side)
  first = face_view(boards[0], outer, grain, 1)
  for index, board in boards {
    showing = 0.5 - F64(index) * (1 + units.to_float(kerf))
    for (face, distance) in [(outer, showing), (inner, showing - 1)] {
      view = face_view(board, face, grain, 1)
      expect view.width == first.width and view.height == first.height

      // Each pixel is straight behind the same pixel of the first face.
      for (x, y) in [(0.0, 0.0), (F64(view.width), F64(view.height))] {
        expect view.place(x, y).xy().dot(outward).is_near(distance, 0.000001)
        expect (view.place(x, y) - first.place(x, y)).length().is_near(0.5 - distance, 0.000001)
      }
    }
  }
}

test "a card has both faces over their sides' names, and the board's own grade" {
  painter = Painter(grown("""
    length 300
    rings 20 20 20
    branch at 60 facing 0 diameter 10 rise 0 died 1
    branch at 90 facing 0 diameter 10 rise 0
    branch at 120 facing 0 diameter 10 rise 0
    """))

  graded = grades_of("cut top at 50\nsaw top 12", painter.grain)[0]
  card = draw(graded, painter, 0.25)
  for (face, side) in [(Face.upper, "top"), (Face.lower, "bottom")] {
    surface = face_picture(painter, graded.board, face).trim_sides(backdrop)
    expect places_of(column([surface, label(side)], 8), card).size == 1
  }

  expect places_of(label("12 mm thick"), card).size == 1
  expect places_of(label("175 mm clear", style.clear_color), card).size == 1
  expect places_of(label("2 sound", style.knot_color(:sound)), card).size == 1
  expect places_of(label("1 loose", style.knot_color(:loose)), card).size == 1
}

fn brightness(color: Color) -> Int { color.be_bytes().sum(part => Int(part)) }

test "a knot is drawn where its branch was, with a black rim only if it's loose" {
  died = each(5, 20)
  painter = Painter(grown("""
    length 400
    rings {"5 ".repeat(20)}
    branch at 100 facing 0 diameter 20 rise 0 died {died}
    """))

  cuts_text = "cut left at 30\ncut right at 50\ncut top at 80\nsaw top 20"
  board = boards_of(cuts_text, painter.grain)[0]
  face = painter.picture(face_view(board, :upper, painter.grain, 1))
  expect face.width == 80 and face.height == 400
  expect brightness(face.at(34, 300)) < 400 and brightness(face.at(34, 100)) > 400
  expect (brightness(face.at(39, 300)) < 150) == (died == 5)

  // Every pixel of an edged board is wood.
  for y in 0..400 {
    for x in 0..80 { expect face.at(x, y) != backdrop }
  }
}

test "the gauge marks the knots and the clear length, with the base at the bottom" {
  grain = grown("length 400\nrings 40 40\nbranch at 100 facing 0 diameter 20 rise 0 died 1")
  graded = grades_of("cut top at 70\nsaw top 10", grain)[0]
  strip = gauge(graded, grain, 0.5)
  expect strip.at(0, 0) == style.clear_color and strip.at(0, 144) == style.clear_color
  expect strip.at(0, 145) == style.knot_color(:loose) and strip.at(0, 199) != style.clear_color
}

test "the tip of a branch that was pruned alive has no black rim" {
  died = each(14, 15)
  painter = Painter(grown("""
    length 130
    rings {"5 ".repeat(30)}
    branch at 100 facing 0 diameter 40 rise 0 died {died} shed 15
    """))

  // These faces are a millimeter apart, from inside the knot to beyond its tip.
  cuts_text = "kerf 0\ncut left at 30\ncut right at 30\ncut top at 98\nsaw top 1 x 14"
  has_rim = boards_of(cuts_text, painter.grain).any(board => {
    face = painter.picture(face_view(board, :upper, painter.grain, 1))
    face.pixels.any(color => brightness(color) < 70)
  })

  expect has_rim == (died == 14)
}

test "the gauge still marks a loose knot that's smaller than a pixel" {
  grain = grown("length 400\nrings 40 40\nbranch at 100 facing 0 diameter 8 rise 0 died 1")
  graded = grades_of("cut top at 70\nsaw top 10", grain)[0]
  expect gauge(graded, grain, 0.1).pixels.has(style.knot_color(:loose))
}

type KnotHeight = Int where 0 <= it <= 400
type ScalePercent = Int where 1 <= it <= 200

test "at any scale, the gauge marks a knot of any size, within a pixel of where it is" (
  from: KnotHeight,
  size: KnotHeight,
  condition: Condition,
  percent: ScalePercent,
) {
  grain = grown("length 400\nrings 40 40")
  var graded = copy grades_of("cut top at 70\nsaw top 10", grain)[0]
  span = Span { from, to: min(from + size, 400) }
  graded.knots = [KnotMark { span, condition, is_pin: false }]

  strip = gauge(graded, grain, F64(percent) / 100)
  expect strip.pixels.has(style.knot_color(condition))

  pixel = 400 / F64(strip.height)
  for y in 0..strip.height {
    height = 400 - (F64(y) + 0.5) * pixel
    outside = max(F64(span.from) - height, height - F64(span.to)) / pixel
    expect if strip.at(0, y) == style.knot_color(condition) {
      outside < 1
    } else {
      outside > -0.001
    }
  }
}

test "an edged board's card has its size, its faces at their true heights and its own lower end" {
  painter = Painter(grown("""
    species oak
    length 1000
    taper 0
    lean 40 toward 0
    rings 50 50 50
    branch at 450 facing 0 diameter 20 rise 0
    """))

  grain = painter.grain
  graded = grades_of("edge 75\ntrim 300\ncut top at 100\nsaw top 25", grain)[0]
  board = graded.board
  stretch = board.trimmed_to else panic("an edged board is trimmed")
  expect 0 < stretch.from and stretch.length() == 600

  card = draw(graded, painter, 1)
  expect places_of(label("75 mm wide"), card).size == 1
  expect places_of(label("600 mm long"), card).size == 1

  // Each face is a part of the one that the board had before it was trimmed.
  (log_top, rows) = (caption(graded).height + 14, 1000 - stretch.to)
  for index, face in Face.all {
    untrimmed = painter.picture(face_view(Board { ..board, trimmed_to: none }, face, grain, 1))
    var expected = Picture.blank(75, 1000, backdrop)
    expected.paste(untrimmed.crop(0, rows, 75, 600), 0, rows)
    expect card.crop(12 + 85 * index, log_top, 75, 1000) == expected
  }

  // This board's place is partly air at the base of the log.
  at_base = end_view(trimmed(board, 0, 1000), grain, 1)
  end = painter.picture(View {
    ..at_base,
    top_left: at_base.top_left + vec3(0, 0, F64(stretch.from)),
  })

  expect painter.picture(at_base).pixels.has(backdrop) and not end.pixels.has(backdrop)
  expect places_of(end, card).size == 1

  strip = gauge(graded, grain, 1)
  for y in 0..1000 {
    expect (strip.at(0, y) != backdrop) == (rows <= y < rows + 600)
  }

  expect strip.at(0, 550) == style.knot_color(:sound)
}

test "at any scale, a trimmed face shows just its own stretch, within a pixel of where it is" (
  from: KnotHeight,
  size: KnotHeight,
  percent: ScalePercent,
) {
  grain = grown("length 900\nrings 40 40")
  stretch = Span { from, to: from + size + 50 }
  board = Board { ..boards_of("cut top at 10\nsaw top 10", grain)[0], trimmed_to: stretch }
  scale = F64(percent) / 100
  view = face_view(board, :upper, grain, scale)
  expect view.place(0, 0).z == F64(stretch.to)
  expect view.place(0, F64(view.height)).z.is_near(F64(from), 0.000001)

  placed = at_true_height(Picture.blank(1, view.height, 0), board, grain, scale)
  top = placed.pixels.find(0) else panic("the face is drawn")
  expect placed.height == 9 * percent and placed.pixels.count(color => color == 0) == view.height
  expect F64(top).is_near(F64(900 - stretch.to) * scale, 1)
  expect F64(top + view.height).is_near(F64(900 - from) * scale, 1)
}

test "a pin is left out of the caption and the gauge, but its faces still show it" {
  painter = Painter(grown("""
    length 300
    rings 20 20 20
    branch at 60 facing 0 diameter 6 rise 0 died 1
    branch at 90 facing 0 diameter 20 rise 0
    branch at 120 facing 0 diameter 6 rise 0
    """))

  grain = painter.grain
  cuts_text = "cut top at 50\nsaw top 12"
  (strict, lenient) = (grades_of(cuts_text, grain)[0], grades_of("pins 6\n{cuts_text}", grain)[0])
  (before, after) = (gauge(strict, grain, 1), gauge(lenient, grain, 1))
  expect before.at(0, 300 - 60) == style.knot_color(:loose)
  expect before.at(0, 300 - 120) == style.knot_color(:sound)

  bare = before.at(0, 299)
  for y in 0..300 {
    is_kept = (300 - y - 90).abs() < 15 or before.at(0, y) == style.clear_color
    expect after.at(0, y) == if is_kept { before.at(0, y) } else { bare }
  }

  card = draw(lenient, painter, 0.25)
  expect places_of(label("1 sound", style.knot_color(:sound)), card).size == 1
  expect places_of(label("0 loose", style.faint_ink), card).size == 1
  for face in Face.all {
    expect places_of(face_picture(painter, strict.board, face).trim_sides(backdrop), card).size == 1
  }
}

type StickSize = Int where 20 <= it <= 60
type StickFace = Int where -20 <= it <= 80

test "an edged stick that isn't square has one grade and one card, whichever side it's sawn from" (
  seed: Seed,
  turn: Bearing,
  top: StickFace,
  left: StickFace,
  tall: StickSize,
  broad: StickSize,
) {
  set_time_limit(120s)
  painter = Painter(grown("""
    seed {seed}
    length 400
    lean 5 toward 40
    rings {"10 ".repeat(16)}
    whorl 5 at 100 facing {seed % 360} diameter 24 rise 30 died 5
    """))

  // These cuts leave just the stick, which is all wood.
  grain = painter.grain
  stick = """
    turn {turn}
    cut top at {top}
    cut bottom at {tall - top}
    cut left at {left}
    cut right at {broad - left}
    """

  listed = Side.all.map(side => {
    width = if side is :top | :bottom { broad } else { tall }
    grades_of("edge {width}\n{stick}\nsaw {side.name} rest", grain)[0]
  })

  for side in Side.all {
    graded = listed[Int(side)]
    board = graded.board
    expect (board.thickness(), board.width()) == (Mm(min(tall, broad)), Mm(max(tall, broad)))
    expect graded.clear == listed[0].clear and graded.knots == listed[0].knots

    is_upright = if tall == broad { side is :left | :right } else { tall > broad }
    expect board.side_of(:upper) == if is_upright { :left } else { :top }
    if tall != broad {
      expect graded == listed[0] and draw(graded, painter, 0.25) == draw(listed[0], painter, 0.25)
    }
  }
}

test "every board's card ends with its wood, from as low down as both faces have some" (
  seed: Seed,
  is_edged: Bool,
) {
  set_time_limit(120s)
  (grain, sawing) = samples.bowed_sawing(seed, is_edged)
  painter = Painter(grain)
  for board in sawing.boards.first_items(2) + sawing.boards.last_items(2) {
    view = end_view(board, grain, 0.1)
    expect view.top_left.z == samples.height_of_end(board, grain)

    end = painter.picture(view).trim_sides(backdrop)
    card = draw(grade_of(board, grain, none), painter, 0.1)
    expect eye.has_wood(end)
      and card.crop(12, card.height - end.height, end.width, end.height) == end
  }
}
