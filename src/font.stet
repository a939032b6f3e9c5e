// Capital letters of 5 by 7 dots, since a PPM file has no text of its own.
import ./picture { Color, Picture }

const glyph_width = 5
const glyph_height = 7
const advance = glyph_width + 1

// Each strip is some characters, and their glyphs side by side.
const strips: List<(Text, Text)> = [
  (
    "abcdefghijklmn",
    """
      .###. ####. .###. ####. ##### ##### .###. #...# .###. ..### #...# #.... #...# #...#
      #...# #...# #...# #...# #.... #.... #...# #...# ..#.. ...#. #..#. #.... ##.## #...#
      #...# #...# #.... #...# #.... #.... #.... #...# ..#.. ...#. #.#.. #.... #.#.# ##..#
      ##### ####. #.... #...# ####. ####. #.### ##### ..#.. ...#. ##... #.... #.#.# #.#.#
      #...# #...# #.... #...# #.... #.... #...# #...# ..#.. ...#. #.#.. #.... #...# #..##
      #...# #...# #...# #...# #.... #.... #...# #...# ..#.. #..#. #..#. #.... #...# #...#
      #...# ####. .###. ####. ##### #.... .#### #...# .###. .##.. #...# ##### #...# #...#
      """,
  ),
  (
    "opqrstuvwxyz01",
    """
      .###. ####. .###. ####. .#### ##### #...# #...# #...# #...# #...# ##### .###. ..#..
      #...# #...# #...# #...# #.... ..#.. #...# #...# #...# #...# #...# ....# #...# .##..
      #...# #...# #...# #...# #.... ..#.. #...# #...# #...# .#.#. .#.#. ...#. #..## ..#..
      #...# ####. #...# ####. .###. ..#.. #...# #...# #.#.# ..#.. ..#.. ..#.. #.#.# ..#..
      #...# #.... #.#.# #.#.. ....# ..#.. #...# #...# #.#.# .#.#. ..#.. .#... ##..# ..#..
      #...# #.... #..#. #..#. ....# ..#.. #...# .#.#. #.#.# #...# ..#.. #.... #...# ..#..
      .###. #.... .##.# #...# ####. ..#.. .###. ..#.. .#.#. #...# ..#.. ##### .###. .###.
      """,
  ),
  (
    "23456789.,:-° %",
    """
      .###. ####. ...#. ##### ..##. ##### .###. .###. ..... ..... ..... ..... .##.. ..... ##...
      #...# ....# ..##. #.... .#... ....# #...# #...# ..... ..... .##.. ..... #..#. ..... ##..#
      ....# ....# .#.#. ####. #.... ...#. #...# #...# ..... ..... .##.. ..... #..#. ..... ...#.
      ...#. .###. #..#. ....# ####. ..#.. .###. .#### ..... ..... ..... .###. .##.. ..... ..#..
      ..#.. ....# ##### ....# #...# .#... #...# ....# ..... .##.. .##.. ..... ..... ..... .#...
      .#... ....# ...#. #...# #...# .#... #...# ...#. .##.. ..#.. .##.. ..... ..... ..... #..##
      ##### ####. ...#. .###. .###. .#... .###. .##.. .##.. .#... ..... ..... ..... ..... ...##
      """,
  ),
]

// Draws one line of lower-case text, in capitals. Each dot is `size` pixels square.
pub fn lettering(text: Str, size: Size, ink: Color, paper: Color) -> Picture {
  characters = text.char_list()
  var line = Picture.blank(max(characters.size * advance - 1, 0) * size, glyph_height * size, paper)
  for index, character in characters {
    for (column, row) in dots_of(character) {
      line.paste(Picture.blank(size, size, ink), (index * advance + column) * size, row * size)
    }
  }

  line
}

fn dots_of(character: Char) -> List<(Int, Int)> {
  for (characters, art) in strips {
    position = characters.char_list().find(character) else continue
    var dots = List<(Int, Int)>()
    for row, line in art.lines() {
      for column in 0..glyph_width {
        if line[position * advance + column] == '#' { dots.push((column, row)) }
      }
    }

    return dots
  }

  panic("the program only writes characters that the font has")
}

test "letters are drawn side by side" {
  line = lettering("l°", 1, '#', '.')
  expect List.filled_by(11, column => u8(line.at(column, 1))) == "#.....#..#.".bytes
  expect List.filled_by(11, column => u8(line.at(column, 6))) == "#####......".bytes
}

test "no two characters look alike" {
  characters = strips.flat_map(strip => strip.0.char_list())
  expect Set.of(characters.map(dots_of)).size == characters.size
}
