// What the saved picture shows.
import server/scenarios { read_file_bytes, run_command, write_file }
import ../eye
import ../main { tally_of, with_tool }
import ../picture { Picture }
import ../space { vec2 }
import ../style

const bowed_oak = "species oak\nlength 4900\nlean 12 toward 0\nyears 50 fair"

fn height_of_picture(name: Str) -> Int {
  bytes = read_file_bytes(name) else panic("the picture was saved")
  bytes.words().get(2)?.to_int() else panic("a PPM file's third word is its height")
}

fn saved_picture(name: Str) -> Picture {
  bytes = read_file_bytes(name) else panic("the picture was saved")
  width = bytes.words().get(1)?.to_int() else panic("a PPM file's second word is its width")
  height = height_of_picture(name)
  first = bytes.size - 3 * width * height
  Picture.of(width, height, (x, y) => {
    at = first + 3 * (y * width + x)
    (u32(bytes[at]) << 16) | (u32(bytes[at + 1]) << 8) | u32(bytes[at + 2])
  })
}

test "the scale sets how many pixels a millimeter takes" with scenarios {
  set_time_limit(120s)
  with_tool(() => {
    write_file("long", "length 2000\nrings 10 10 10 10\n")
    expect run_command("long cuts small.ppm").exit_code == 0
    expect run_command("long cuts large.ppm --scale 1.5").exit_code == 0

    // The length of a board and the thickness of its end both grow by half.
    expect height_of_picture("large.ppm") - height_of_picture("small.ppm") == 1000 + 9
  })
}

test "the base in the saved picture has a ring for each year that the file describes"
    with scenarios {
  with_tool(() => {
    write_file("tree", "length 300\nyears 5 good\nyears 3 lean\nrings 2 6\nyears 3 fair\n")
    expect run_command("tree cuts out.ppm --scale 0.2").exit_code == 0

    // The base is under the title and the core. An upright tree has its pith near the middle.
    view = saved_picture("out.ppm").crop(40, 274, 760, 760)
    middle = List.filled_by(60 * 60, index => (350 + index % 60, 350 + index / 60))
    pith = middle.filter(((left, top)) => view.at(left, top) == 0x5e3a20)
    (x, y) = pith[pith.size / 2]
    for (right, down) in [(1, 0), (-1, 0), (0, 1), (0, -1), (1, 1), (-1, -1)] {
      line = List
        .filled_by(760, step => (x + step * right, y + step * down))
        .filter(((left, top)) => 0 <= left < 760 and 0 <= top < 760)
        .map(((left, top)) => view.at(left, top))

      expect 1 + eye.starts_on_base(line).size == 13
    }
  })
}

test "a base that has to grow for its lean years has a ring for each year" with scenarios {
  set_time_limit(120s)
  with_tool(() => {
    write_file("tree", "length 300\nrings 20 {"0.2 ".repeat(10)} 20\n")
    expect run_command("tree cuts out.ppm --scale 0.5").exit_code == 0

    page = saved_picture("out.ppm")
    pith = eye.places_of(Picture.blank(1, 1, 0x5e3a20), page.crop(0, 274, 1200, 1200))
    (x, y) = pith[pith.size / 2]
    for bearing in 0..360 by 15 {
      outward = space.toward(F64(bearing))
      expect eye.rings_along(vec2(F64(x), F64(274 + y)), outward, (left, top) => page.at(left, top))
        == 12
    }
  })
}

test "a board from the outside of a bow has end grain, like all the others" with scenarios {
  set_time_limit(120s)
  with_tool(() => {
    expect tally_of(bowed_oak, "saw top 25 x all") == """
      oak, 50 years, 4900 mm long: 11 boards and 3 slabs with a 3 mm kerf
      board  thick  angle  sawn     clear   between  sound  loose
          5     25     70  quarter   4900    0-4900      0      0
          4     25     60  quarter   4900    0-4900      0      0
          6     25     60  quarter   4900    0-4900      0      0
          7     25     50  mixed     4900    0-4900      0      0
          3     25     40  mixed     4900    0-4900      0      0
          8     25     40  mixed     4900    0-4900      0      0
          9     25     30  mixed     4900    0-4900      0      0
          2     25     30  mixed     4260  100-4360      0      0
          1     25     20  flat      2660  940-3600      0      0
         10     25     20  flat      1590    0-1590      0      0
         11     25     15  flat       740     0-740      0      0

      """

    // The ends are in a row, 14 pixels under the names of the faces.
    page = saved_picture("out.ppm")
    foot = page.crop(0, 1350, page.width, 70)
    names = eye.places_of(style.label("top"), foot)
    expect names.size == 11
    for (left, top) in names { expect eye.has_wood(foot.crop(left, top + 28, 80, 5)) }

    // In the pattern of cuts, there's wood on both sides of board 1's number.
    pattern = page.crop(40, page.height - 800, 760, 760)
    [(x, y)] = eye.places_of(eye.plate(1), pattern.crop(0, 0, 760, 100))
      else panic("board 1 is numbered once")
    expect [x - 10, x + 16].all(left => eye.has_wood(pattern.crop(left, y, 10, 20)))
  })
}
