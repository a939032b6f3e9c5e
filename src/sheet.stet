// Lays out the picture that the command saves.
import ./paint { Painter, View }
import ./picture { Picture }
import ./space { vec3 }

const base_pixels = 900

pub fn draw(painter: Painter) -> Picture {
  reach = painter.grain.base_reach()
  step = 2 * reach / F64(base_pixels)
  painter.picture(View {
    top_left: vec3(-reach, reach, 0),
    right: vec3(step, 0, 0),
    down: vec3(0, -step, 0),
    width: base_pixels,
    height: base_pixels,
  })
}
