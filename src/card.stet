// One board's part of the picture: its grade, its two faces with the base downward, and its end.
import ./board { Board, Face }
import ./branch { Condition }
import ./faces { end_height }
import ./grade { Graded }
import ./grain { Grain }
import ./paint { Painter, View, backdrop }
import ./picture { Color, Picture }
import ./space { Vec3, vec2, vec3 }
import ./spans { Heights, Span }
import ./style { column, heading, label, row }
import ./units

const gauge_width = 6

// `scale` is in pixels for each millimeter.
pub fn draw(graded: Graded, painter: Painter, scale: F64) -> Picture {
  board = graded.board
  grain = painter.grain
  faces = Face.all.map(face => {
    surface = painter.picture(face_view(board, face, grain, scale)).trim_sides(backdrop)
    column([at_true_height(surface, board, grain, scale), label(board.side_of(face).name)], 8)
  })

  end = painter.picture(end_view(board, grain, scale)).trim_sides(backdrop)
  body = row([gauge(graded, grain, scale), column([row(faces, 10), end], 14)], 6)
  column([caption(graded), body], 14)
}

fn caption(graded: Graded) -> Picture {
  counts = Condition.all.map(condition => {
    count = graded.count(condition)
    label(
      "{count} {condition.name}",
      if count > 0 { style.knot_color(condition) } else { style.faint_ink },
    )
  })

  board = graded.board
  var sizes: List<Picture> = [label("{units.show(board.thickness())} mm thick")]
  if board.trimmed_to is some(stretch) {
    sizes += [label("{units.show(board.width())} mm wide"), label("{stretch.length()} mm long")]
  }

  column(
    [
      heading("{graded.number}"),
      column(sizes, 8),
      label("{graded.ring_angle}° {graded.figure.name}", style.ink),
      label("{graded.clear.length()} mm clear", style.clear_color),
      row(counts, 14),
    ],
    8,
  )
}

// Pixels are stretched a little to fit, so that none shows wood from beyond the board's edge.
fn pixels_for(length: F64, scale: F64) -> Size {
  max((length * scale).round().to_int(0) else panic("a board has a finite size"), 1)
}

// Rows of pixels, of those that the whole log would take. They're counted down from its top.
data Rows { top: Size, height: Size }

// There's at least one, however close the two heights are.
fn rows_between(heights: Heights, grain: Grain, scale: F64) -> Rows {
  length = grain.trunk.length
  rows = pixels_for(length, scale)
  top = ((1 - heights.high / length) * F64(rows)).round().to_int_clamped(0, rows - 1)
  bottom = ((1 - heights.low / length) * F64(rows)).round().to_int_clamped(top + 1, rows)
  Rows { top, height: bottom - top }
}

// Leaves room for what was trimmed off above and below, so that neighbors line up.
fn at_true_height(part: Picture, board: Board, grain: Grain, scale: F64) -> Picture {
  var whole = Picture.blank(part.width, pixels_for(grain.trunk.length, scale), backdrop)
  whole.paste(part, 0, rows_between(board.ends(grain), grain, scale).top)
  whole
}

// Both faces are seen from above, as if the board were clear, so that neighbors line up.
fn face_view(board: Board, face: Face, grain: Grain, scale: F64) -> View {
  ends = board.ends(grain)
  breadth = board.high_corner().x - board.low_corner().x
  width = pixels_for(breadth, scale)
  height = rows_between(ends, grain, scale).height
  View {
    top_left: board.place_in_log(vec2(board.low_corner().x, board.level_of(face)), ends.high),
    right: Vec3.of(board.across * (breadth / F64(width)), 0),
    down: vec3(0, 0, (ends.low - ends.high) / F64(height)),
    width,
    height,
  }
}

fn end_view(board: Board, grain: Grain, scale: F64) -> View {
  size = board.high_corner() - board.low_corner()
  width = pixels_for(size.x, scale)
  height = pixels_for(size.y, scale)
  View {
    top_left: board.place_in_log(
      vec2(board.low_corner().x, board.high_corner().y),
      end_height(board, grain),
    ),
    right: Vec3.of(board.across * (size.x / F64(width)), 0),
    down: Vec3.of(board.up * (-size.y / F64(height)), 0),
    width,
    height,
  }
}

// A strip beside the faces, which marks the clear length and each knot that's counted.
fn gauge(graded: Graded, grain: Grain, scale: F64) -> Picture {
  rows = rows_between(graded.board.ends(grain), grain, scale)
  bare = Picture.blank(gauge_width, rows.height, 0x3c444b)
  var strip = at_true_height(bare, graded.board, grain, scale)
  if graded.clear.length() > 0 {
    mark(edit strip, graded.clear, style.clear_color, grain, scale)
  }

  for condition in Condition.all {  // Loose comes last, so that it's never hidden.
    for knot in graded.knots {
      if knot.counts_as(condition) {
        mark(edit strip, knot.span, style.knot_color(condition), grain, scale)
      }
    }
  }

  strip
}

fn mark(edit strip: Picture, span: Span, color: Color, grain: Grain, scale: F64) {
  rows = rows_between(span.heights(), grain, scale)
  strip.paste(Picture.blank(strip.width, rows.height, color), 0, rows.top)
}
