// A grid of pixels, and its PPM file.

pub type Color = u32  // 0xrrggbb

pub type Picture { pub readonly width: Size, pub readonly height: Size, pixels: List<Color> }
  claim @pixels.size == @width * @height

pub fn Picture.blank(width: Size, height: Size, color: Color) -> Picture {
  Picture { width, height, pixels: List.filled(width * height, color) }
}

// Makes a picture on all cores, from the color at each column and row.
pub fn Picture.of(width: Size, height: Size, color_at: pure fn(Int, Int) -> Color) -> Picture {
  var pixels = List.filled(width * height, Color(0))
  pixels.parallel_chunks(4096, (start, edit chunk) => {
    for offset in 0..chunk.size {
      chunk[offset] = color_at((start + offset) % width, (start + offset) / width)
    }
  })

  Picture { width, height, pixels }
}

pub fn Picture.at(self, column: Int, row: Int) -> Color {
  require 0 <= column < @width, 0 <= row < @height

  @pixels[row * @width + column]
}

// Passes the bytes of a binary PPM file to `add`, a row at a time.
pub fn Picture.write_ppm<E>(self, add: fn([u8]) fails E) {
  add("P6\n{@width} {@height}\n255\n")
  var bytes = List<u8>()
  for row in 0..@height {
    bytes.clear()
    for column in 0..@width { bytes.extend(@at(column, row).be_bytes()[1..]) }
    add(bytes)
  }
}

test "a PPM file has its rows from the top, in red, green and blue" {
  var file = List<u8>()
  Picture
    .of(2, 2, (column, row) => u32(0x414243 + column + row * 0x200000))
    .write_ppm(bytes => file.extend(bytes))

  expect file == "P6\n2 2\n255\nABCABDaBCaBD".bytes
}
