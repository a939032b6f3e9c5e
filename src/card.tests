import ./cuts
import ./eye { places_of }
import ./forest
import ./mill { Kerf, Side }
import ./samples { SampleTree, grown, sawn_pieces }
import ./script { Bearing }
import ./tree { Seed }

fn face_picture(painter: Painter, board: Board, face: Face) -> Picture {
  painter.picture(face_view(board, face, painter.grain.trunk.length, 0.25))
}

// The face that a board turned to the side that it was sawn from, and its other face.
fn outer_and_inner(side: Side) -> (Face, Face) {
  if side is :top | :left { (:upper, :lower) } else { (:lower, :upper) }
}

type SmallKerf = Int where 0 <= it <= 4

test "neighboring faces show the same wood, separated only by the kerf" (
  sample: SampleTree,
  turn: Bearing,
  side: Side,
  kerf: SmallKerf,
) {
  painter = Painter(sample.grain())
  opening = "turn {turn}\ncut {side.name} at 5\nsaw {side.name} 4"
  real = sawn_pieces("kerf {kerf}\n{opening} x 2", painter.grain)
  (outer, inner) = outer_and_inner(side)

  // A saw with no thickness keeps the sawdust as a thin board, whose faces are the neighbors' own.
  if kerf > 0 {
    dust = sawn_pieces("kerf 0\n{opening}\nsaw {side.name} {kerf}", painter.grain)[1]
    expect face_picture(painter, real[0], inner) == face_picture(painter, dust, outer)
    expect face_picture(painter, real[1], outer) == face_picture(painter, dust, inner)
    expect face_picture(painter, real[0], inner) != face_picture(painter, real[1], outer)
  } else {
    expect face_picture(painter, real[0], inner) == face_picture(painter, real[1], outer)
  }
}

test "in a tree of any shape, each face shows the log just where the cuts file puts it" (
  seed: Seed,
  turn: Bearing,
  side: Side,
  kerf: Kerf,
) {
  grain = forest.grown(seed)
  cuts_text = "kerf {kerf}\nturn {turn}\ncut {side.name} at 0.5\nsaw {side.name} 1 x 2"
  boards = sawn_pieces(cuts_text, grain) catch _ { [] }
  if boards.size < 2 {
    // The wood is too thin for two boards.
    expect grain.tree.rings.radius() - kerf * 2 < 4
    return
  }

  outward = space.toward(F64(side.bearing - turn))
  (outer, inner) = outer_and_inner(side)
  first = face_view(boards[0], outer, grain.trunk.length, 1)
  for index, board in boards {
    showing = 0.5 - F64(index) * (1 + units.to_float(kerf))
    for (face, distance) in [(outer, showing), (inner, showing - 1)] {
      view = face_view(board, face, grain.trunk.length, 1)
      expect view.width == first.width and view.height == first.height

      // Each pixel is straight behind the same pixel of the first face.
      for (x, y) in [(0.0, 0.0), (F64(view.width), F64(view.height))] {
        expect view.place(x, y).xy().dot(outward).is_near(distance, 0.000001)
        expect (view.place(x, y) - first.place(x, y)).length().is_near(0.5 - distance, 0.000001)
      }
    }
  }
}

test "a card has both faces over their sides' names, and the board's own grade" {
  painter = Painter(grown("""
    length 300
    rings 20 20 20
    branch at 60 facing 0 diameter 10 rise 0 died 1
    branch at 90 facing 0 diameter 10 rise 0
    branch at 120 facing 0 diameter 10 rise 0
    """))

  boards = cuts.saw("cut top at 50\nsaw top 12", painter.grain).boards
  card = draw(grade.grade_all(boards, painter.grain)[0], painter, 0.25)
  for (face, side) in [(Face.upper, "top"), (Face.lower, "bottom")] {
    surface = face_picture(painter, boards[0], face).trim_sides(backdrop)
    expect places_of(column([surface, label(side)], 8), card).size == 1
  }

  expect places_of(label("12 mm thick"), card).size == 1
  expect places_of(label("175 mm clear", style.clear_color), card).size == 1
  expect places_of(label("2 sound", style.knot_color(:sound)), card).size == 1
  expect places_of(label("1 loose", style.knot_color(:loose)), card).size == 1
}

fn brightness(color: Color) -> Int { color.be_bytes().sum(part => Int(part)) }

test "a knot is drawn where its branch was, with a black rim only if it's loose" {
  died = each(5, 20)
  painter = Painter(grown("""
    length 400
    rings {"5 ".repeat(20)}
    branch at 100 facing 0 diameter 20 rise 0 died {died}
    """))

  cuts_text = "cut left at 30\ncut right at 50\ncut top at 80\nsaw top 20"
  board = cuts.saw(cuts_text, painter.grain).boards[0]
  face = painter.picture(face_view(board, :upper, 400, 1))
  expect face.width == 80 and face.height == 400
  expect brightness(face.at(34, 300)) < 400 and brightness(face.at(34, 100)) > 400
  expect (brightness(face.at(39, 300)) < 150) == (died == 5)

  // Every pixel of an edged board is wood.
  for y in 0..400 {
    for x in 0..80 { expect face.at(x, y) != backdrop }
  }
}

test "the gauge marks the knots and the clear length, with the base at the bottom" {
  grain = grown("length 400\nrings 40 40\nbranch at 100 facing 0 diameter 20 rise 0 died 1")
  graded = grade.grade_all(cuts.saw("cut top at 70\nsaw top 10", grain).boards, grain)[0]
  strip = gauge(graded, 400, 0.5)
  expect strip.at(0, 0) == style.clear_color and strip.at(0, 144) == style.clear_color
  expect strip.at(0, 145) == style.knot_color(:loose) and strip.at(0, 199) != style.clear_color
}

test "the tip of a branch that was pruned alive has no black rim" {
  died = each(14, 15)
  painter = Painter(grown("""
    length 130
    rings {"5 ".repeat(30)}
    branch at 100 facing 0 diameter 40 rise 0 died {died} shed 15
    """))

  // These faces are a millimeter apart, from inside the knot to beyond its tip.
  cuts_text = "kerf 0\ncut left at 30\ncut right at 30\ncut top at 98\nsaw top 1 x 14"
  has_rim = cuts.saw(cuts_text, painter.grain).boards.any(board => {
    face = painter.picture(face_view(board, :upper, 130, 1))
    face.pixels.any(color => brightness(color) < 70)
  })

  expect has_rim == (died == 14)
}

test "the gauge still marks a loose knot that's smaller than a pixel" {
  grain = grown("length 400\nrings 40 40\nbranch at 100 facing 0 diameter 8 rise 0 died 1")
  graded = grade.grade_all(cuts.saw("cut top at 70\nsaw top 10", grain).boards, grain)[0]
  expect gauge(graded, 400, 0.1).pixels.has(style.knot_color(:loose))
}

type KnotHeight = Int where 0 <= it <= 400
type ScalePercent = Int where 1 <= it <= 200

test "at any scale, the gauge marks a knot of any size, within a pixel of where it is" (
  from: KnotHeight,
  size: KnotHeight,
  condition: Condition,
  percent: ScalePercent,
) {
  grain = grown("length 400\nrings 40 40")
  var graded = copy grade.grade_all(cuts.saw("cut top at 70\nsaw top 10", grain).boards, grain)[0]
  span = Span { from, to: min(from + size, 400) }
  graded.knots = [grade.KnotMark { span, condition }]

  strip = gauge(graded, 400, F64(percent) / 100)
  expect strip.pixels.has(style.knot_color(condition))

  pixel = 400 / F64(strip.height)
  for y in 0..strip.height {
    height = 400 - (F64(y) + 0.5) * pixel
    outside = max(F64(span.from) - height, height - F64(span.to)) / pixel
    expect if strip.at(0, y) == style.knot_color(condition) {
      outside < 1
    } else {
      outside > -0.001
    }
  }
}
