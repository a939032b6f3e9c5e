// A grid of pixels, and its PPM file.

pub type Color = u32  // 0xrrggbb

pub type Picture { pub readonly width: Size, pub readonly height: Size, pixels: List<Color> }
  claim @pixels.size == @width * @height

pub fn Picture.blank(width: Size, height: Size, color: Color) -> Picture {
  Picture { width, height, pixels: List.filled(width * height, color) }
}

// Makes a picture on all cores, from the color at each column and row.
pub fn Picture.of(width: Size, height: Size, color_at: pure fn(Int, Int) -> Color) -> Picture {
  var pixels = List.filled(width * height, Color(0))
  pixels.parallel_chunks(4096, (start, edit chunk) => {
    for offset in 0..chunk.size {
      chunk[offset] = color_at((start + offset) % width, (start + offset) / width)
    }
  })

  Picture { width, height, pixels }
}

pub fn Picture.at(self, column: Int, row: Int) -> Color {
  require 0 <= column < @width, 0 <= row < @height

  @pixels[row * @width + column]
}

// Copies `part` so that its top left corner is at this column and row. What doesn't fit is left
// out.
pub fn Picture.paste(edit self, part: Picture, left: Int, top: Int) {
  for row in max(top, 0)..min(top + part.height, @height) {
    for column in max(left, 0)..min(left + part.width, @width) {
      @pixels[row * @width + column] = part.at(column - left, row - top)
    }
  }
}

pub fn Picture.crop(self, left: Int, top: Int, width: Size, height: Size) -> Picture {
  Picture.of(width, height, (column, row) => @at(left + column, top + row))
}

pub fn Picture.with_border(self, border: Size, paper: Color) -> Picture {
  var framed = Picture.blank(@width + 2 * border, @height + 2 * border, paper)
  framed.paste(self, border, border)
  framed
}

// Drops the columns at each side that hold nothing but `paper`.
pub fn Picture.trim_sides(self, paper: Color) -> Picture {
  var left = 0, right = @width
  while left < right and @is_blank_column(left, paper) { left += 1 }
  while left < right and @is_blank_column(right - 1, paper) { right -= 1 }
  @crop(left, 0, right - left, @height)
}

fn Picture.is_blank_column(self, column: Int, paper: Color) -> Bool {
  for row in 0..@height {
    if @at(column, row) != paper { return false }
  }

  true
}

// Sets pictures in a row, with their tops level.
pub fn side_by_side(parts: [Picture], gap: Size, paper: Color) -> Picture {
  width = parts.sum(part => part.width) + gap * max(parts.size - 1, 0)
  var whole = Picture.blank(width, parts.map(part => part.height).max() else 0, paper), left = 0
  for part in parts {
    whole.paste(part, left, 0)
    left += part.width + gap
  }

  whole
}

// Sets pictures in a column, with their left sides in line.
pub fn stacked(parts: [Picture], gap: Size, paper: Color) -> Picture {
  height = parts.sum(part => part.height) + gap * max(parts.size - 1, 0)
  var whole = Picture.blank(parts.map(part => part.width).max() else 0, height, paper), top = 0
  for part in parts {
    whole.paste(part, 0, top)
    top += part.height + gap
  }

  whole
}

// Passes the bytes of a binary PPM file to `add`, a row at a time.
pub fn Picture.write_ppm<E>(self, add: fn([u8]) fails E) {
  add("P6\n{@width} {@height}\n255\n")
  var bytes = List<u8>()
  for row in 0..@height {
    bytes.clear()
    for column in 0..@width { bytes.extend(@at(column, row).be_bytes()[1..]) }
    add(bytes)
  }
}

test "a PPM file has its rows from the top, in red, green and blue" {
  var file = List<u8>()
  Picture
    .of(2, 2, (column, row) => u32(0x414243 + column + row * 0x200000))
    .write_ppm(bytes => file.extend(bytes))

  expect file == "P6\n2 2\n255\nABCABDaBCaBD".bytes
}

test "pictures are set side by side, stacked and trimmed" {
  parts = [Picture.blank(1, 2, 7), Picture.blank(2, 1, 8)]
  expect side_by_side(parts, 1, 0)
    == Picture { width: 4, height: 2, pixels: [7, 0, 8, 8, 7, 0, 0, 0] }
  expect stacked(parts, 0, 0) == Picture { width: 2, height: 3, pixels: [7, 0, 7, 0, 8, 8] }

  var page = Picture.blank(4, 2, 0)
  page.paste(parts[0], 1, 1)
  expect page.trim_sides(0) == Picture { width: 1, height: 2, pixels: [0, 7] }
}
