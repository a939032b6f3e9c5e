// Lays out the picture that the command saves.
import ./carriage { Carriage }
import ./paint { Painter, View }
import ./picture { Picture }
import ./space { vec3 }
import ./units

const base_pixels = 900

pub fn draw(painter: Painter) -> Picture {
  bounds = Carriage(painter.grain, 0).bounds
  step = units.to_float(max(bounds.thickness(:top), bounds.thickness(:left))) / F64(base_pixels)
  painter.picture(View {
    top_left: vec3(-units.to_float(bounds.left), units.to_float(bounds.top), 0),
    right: vec3(step, 0, 0),
    down: vec3(0, -step, 0),
    width: base_pixels,
    height: base_pixels,
  })
}
