// One board's part of the picture: its grade, its two faces with the base downward, and its end.
import ./board { Board, Face }
import ./branch { Condition }
import ./grade { Graded }
import ./paint { Painter, View, backdrop }
import ./picture { Color, Picture }
import ./space { Vec3, vec2, vec3 }
import ./spans { Span }
import ./style { column, heading, label, row }
import ./units

const gauge_width = 6

// `scale` is in pixels for each millimeter.
pub fn draw(graded: Graded, painter: Painter, scale: F64) -> Picture {
  board = graded.board
  length = painter.grain.trunk.length
  faces = Face.all.map(face => {
    surface = painter.picture(face_view(board, face, length, scale)).trim_sides(backdrop)
    column([surface, label(board.side_of(face).name)], 8)
  })

  end = painter.picture(end_view(board, scale)).trim_sides(backdrop)
  body = row([gauge(graded, length, scale), column([row(faces, 10), end], 14)], 6)
  column([caption(graded), body], 14)
}

fn caption(graded: Graded) -> Picture {
  counts = Condition.all.map(condition => {
    count = graded.count(condition)
    label(
      "{count} {condition.name}",
      if count > 0 { style.knot_color(condition) } else { style.faint_ink },
    )
  })

  column(
    [
      heading("{graded.number}"),
      label("{units.show(graded.board.thickness())} mm thick"),
      label("{graded.ring_angle}° {graded.figure.name}", style.ink),
      label("{graded.clear.length()} mm clear", style.clear_color),
      row(counts, 14),
    ],
    8,
  )
}

// Pixels are stretched a little to fit, so that none shows wood from beyond the board's edge.
fn pixels_for(length: F64, scale: F64) -> Size {
  max((length * scale).round().to_int(0) else panic("a board has a finite size"), 1)
}

// Both faces are seen from above, as if the board were clear, so that neighbors line up.
fn face_view(board: Board, face: Face, length: F64, scale: F64) -> View {
  breadth = board.high_corner().x - board.low_corner().x
  width = pixels_for(breadth, scale)
  height = pixels_for(length, scale)
  View {
    top_left: board.place_in_log(vec2(board.low_corner().x, board.level_of(face)), length),
    right: Vec3.of(board.across * (breadth / F64(width)), 0),
    down: vec3(0, 0, -length / F64(height)),
    width,
    height,
  }
}

fn end_view(board: Board, scale: F64) -> View {
  size = board.high_corner() - board.low_corner()
  width = pixels_for(size.x, scale)
  height = pixels_for(size.y, scale)
  View {
    top_left: board.place_in_log(vec2(board.low_corner().x, board.high_corner().y), 0),
    right: Vec3.of(board.across * (size.x / F64(width)), 0),
    down: Vec3.of(board.up * (-size.y / F64(height)), 0),
    width,
    height,
  }
}

// A strip beside the faces, which marks the clear length and each knot.
fn gauge(graded: Graded, length: F64, scale: F64) -> Picture {
  var strip = Picture.blank(gauge_width, pixels_for(length, scale), 0x3c444b)
  if graded.clear.length() > 0 { mark(edit strip, graded.clear, length, style.clear_color) }
  for condition in Condition.all {  // Loose comes last, so that it's never hidden.
    for knot in graded.knots {
      if knot.condition == condition {
        mark(edit strip, knot.span, length, style.knot_color(condition))
      }
    }
  }

  strip
}

// Colors at least one row, however short the span is.
fn mark(edit strip: Picture, span: Span, length: F64, color: Color) {
  rows = strip.height
  top = ((1 - F64(span.to) / length) * F64(rows)).round().to_int_clamped(0, rows - 1)
  bottom = ((1 - F64(span.from) / length) * F64(rows)).round().to_int_clamped(top + 1, rows)
  strip.paste(Picture.blank(strip.width, bottom - top, color), 0, top)
}
