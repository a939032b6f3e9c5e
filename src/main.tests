// These tests run the real main on a simulated machine.
import server/scenarios { CommandResult, read_file, read_file_bytes, run_command, write_file }
import ./eye
import ./mill { Side }
import ./picture { Picture }
import ./space { vec2 }
import ./style

const small_tree = "length 300\nrings 10 10 10 10\nbranch at 100 facing 0 diameter 10 died 2\n"
const small_cuts = "kerf 2\ncut top at 32\nsaw top 18 x all\n"

fn with_tool(scene: fn()) {
  scenarios.run(main, autostart: false, files: [("tree", small_tree), ("cuts", small_cuts)], scene)
}

test "saves a picture and prints the tally" with scenarios {
  with_tool(() => {
    expect run_command("tree cuts out.ppm") == CommandResult {
      stdout: """
        pine, 4 years, 300 mm long: 3 boards and 1 slab with a 2 mm kerf
        board  thick  angle  sawn     clear  between  sound  loose
            2     18     70  quarter    192  108-300      1      0
            3     18     45  mixed      300    0-300      0      0
            1     18     35  mixed      182  118-300      0      1

        """,
    }

    expect read_file_bytes("out.ppm") is some(bytes) and bytes.starts_with("P6\n")
  })
}

test "a mistake names its file and line, and nothing is saved" with scenarios {
  with_tool(() => {
    write_file("bad", "length 300\nyears 3 bad\n")
    expect run_command("bad cuts out.ppm") == CommandResult {
      exit_code: 1,
      stderr: "grain: bad:2: expected good, fair or lean, but found 'bad'\n",
    }

    write_file("bad", "\nsaw up 20\n")
    expect run_command("tree bad out.ppm") == CommandResult {
      exit_code: 1,
      stderr: "grain: bad:2: expected top, bottom, left or right, but found 'up'\n",
    }

    expect read_file_bytes("out.ppm") is none
  })
}

test "a file that can't be read or written is named, and each has its own exit code"
    with scenarios {
  with_tool(() => {
    expect run_command("x cuts out.ppm")
      == CommandResult { exit_code: 2, stderr: "grain: x: no such file or folder\n" }
    expect run_command("tree cuts x/out.ppm")
      == CommandResult { exit_code: 3, stderr: "grain: x/out.ppm: no such file or folder\n" }
  })
}

test "the picture never replaces a description" with scenarios {
  with_tool(() => {
    expect run_command("tree cuts tree")
      == CommandResult { exit_code: 2, stderr: "grain: the picture would overwrite tree\n" }
    expect run_command("tree cuts ./cuts").exit_code == 2
    expect read_file("tree") == small_tree and read_file("cuts") == small_cuts
  })
}

fn height_of_picture(name: Str) -> Int {
  bytes = read_file_bytes(name) else panic("the picture was saved")
  bytes.words().get(2)?.to_int() else panic("a PPM file's third word is its height")
}

test "the scale sets how many pixels a millimeter takes" with scenarios {
  set_time_limit(120s)
  with_tool(() => {
    write_file("long", "length 2000\nrings 10 10 10 10\n")
    expect run_command("long cuts small.ppm").exit_code == 0
    expect run_command("long cuts large.ppm --scale 1.5").exit_code == 0

    // The length of a board and the thickness of its end both grow by half.
    expect height_of_picture("large.ppm") - height_of_picture("small.ppm") == 1000 + 9
  })
}

test "a scale that's out of range, or makes too large a picture, is refused" with scenarios {
  with_tool(() => {
    refused = run_command("tree cuts out.ppm --scale {each("0", "21", "nan")}")
    expect refused.exit_code == 2 and refused.stderr.contains("--scale")

    write_file("long", "length 6000\nrings 20 20 20 20\n")
    expect run_command("long cuts out.ppm --scale 20") == CommandResult {
      exit_code: 2,
      stderr: "grain: the picture could be over 250 megapixels: lower --scale, or saw fewer boards\n",
    }

    expect read_file_bytes("out.ppm") is none
  })
}

test "a scale that only makes the base too large is refused" with scenarios {
  with_tool(() => {
    write_file("tree", "length 100\nrings 50 50 50 0.05\n")
    write_file("cuts", "{narrow_cant}\ncut top at 10\nsaw top 20")
    expect run_command("tree cuts out.ppm --scale 4") == CommandResult {
      exit_code: 2,
      stderr: "grain: the picture could be over 250 megapixels: lower --scale, or saw fewer boards\n",
    }
  })
}

fn saved_picture(name: Str) -> Picture {
  bytes = read_file_bytes(name) else panic("the picture was saved")
  width = bytes.words().get(1)?.to_int() else panic("a PPM file's second word is its width")
  height = height_of_picture(name)
  first = bytes.size - 3 * width * height
  Picture.of(width, height, (x, y) => {
    at = first + 3 * (y * width + x)
    (u32(bytes[at]) << 16) | (u32(bytes[at + 1]) << 8) | u32(bytes[at + 2])
  })
}

test "the base in the saved picture has a ring for each year that the file describes"
    with scenarios {
  with_tool(() => {
    write_file("tree", "length 300\nyears 5 good\nyears 3 lean\nrings 2 6\nyears 3 fair\n")
    expect run_command("tree cuts out.ppm --scale 0.2").exit_code == 0

    // The base is under the title and the core. An upright tree has its pith near the middle.
    view = saved_picture("out.ppm").crop(40, 274, 760, 760)
    middle = List.filled_by(60 * 60, index => (350 + index % 60, 350 + index / 60))
    pith = middle.filter(((left, top)) => view.at(left, top) == 0x5e3a20)
    (x, y) = pith[pith.size / 2]
    for (right, down) in [(1, 0), (-1, 0), (0, 1), (0, -1), (1, 1), (-1, -1)] {
      line = List
        .filled_by(760, step => (x + step * right, y + step * down))
        .filter(((left, top)) => 0 <= left < 760 and 0 <= top < 760)
        .map(((left, top)) => view.at(left, top))

      expect 1 + eye.starts_on_base(line).size == 13
    }
  })
}

test "a base that has to grow for its lean years has a ring for each year" with scenarios {
  set_time_limit(120s)
  with_tool(() => {
    write_file("tree", "length 300\nrings 20 {"0.2 ".repeat(10)} 20\n")
    expect run_command("tree cuts out.ppm --scale 0.5").exit_code == 0

    page = saved_picture("out.ppm")
    pith = eye.places_of(Picture.blank(1, 1, 0x5e3a20), page.crop(0, 274, 1200, 1200))
    (x, y) = pith[pith.size / 2]
    for bearing in 0..360 by 15 {
      outward = space.toward(F64(bearing))
      expect eye.rings_along(vec2(F64(x), F64(274 + y)), outward, (left, top) => page.at(left, top))
        == 12
    }
  })
}

fn tally_of(tree_text: Str, cuts_text: Str, scale: Str = "0.2") -> Text {
  write_file("tree", tree_text)
  write_file("cuts", cuts_text)
  ran = run_command("tree cuts out.ppm --scale {scale}")
  expect ran.exit_code == 0
  ran.stdout
}

const even_rings = "rings {"5 ".repeat(30)}"

const log_with_a_limb =
  "length 1000\ntaper 0\n{even_rings}\nbranch at 300 facing 0 diameter 40 rise 0"

const through_the_pith = "cut left at 10\nsaw left 20"
const from_the_top = "cut top at 145\nsaw top 25\nsaw top 50\nsaw top 30"

test "a branch that was pruned alive leaves a sound knot" with scenarios {
  with_tool(() => {
    pruned = "length 1000\nyears 40 fair\nbranch at 800 facing 0 diameter 20 died 15 shed 15"
    expect tally_of(pruned, through_the_pith) == """
      pine, 40 years, 1000 mm long: 1 board and 0 slabs with a 3 mm kerf
      board  thick  angle  sawn     clear  between  sound  loose
          1     20     80  quarter    799    0-799      1      0

      """

    expect tally_of("{log_with_a_limb} died 15 shed 15", from_the_top) == """
      pine, 30 years, 1000 mm long: 3 boards and 0 slabs with a 3 mm kerf
      board  thick  angle  sawn   clear   between  sound  loose
          3     30     50  mixed    683  317-1000      1      0
          2     50     30  mixed    680  320-1000      1      0
          1     25     15  flat    1000    0-1000      0      0

      """

    expect tally_of("{log_with_a_limb} died 30 shed 30", through_the_pith) == """
      pine, 30 years, 1000 mm long: 1 board and 0 slabs with a 3 mm kerf
      board  thick  angle  sawn     clear   between  sound  loose
          1     20     80  quarter    680  320-1000      1      0

      """
  })
}

test "a rising whorl that was pruned alive leaves sound knots in a leaning tree" with scenarios {
  with_tool(() => {
    oak = """
      species oak
      seed 4
      length 1200
      taper 12
      lean 4 toward 45
      {even_rings}
      whorl 4 at 900 facing 0 diameter 30 rise 35 died 14 shed 14
      """

    expect tally_of(oak, "turn 0\ncut top at 110\nsaw top 70\nsaw top 70\nsaw top 70") == """
      oak, 30 years, 1200 mm long: 3 boards and 0 slabs with a 3 mm kerf
      board  thick  angle  sawn     clear  between  sound  loose
          2     70     70  quarter    899    0-899      4      0
          3     70     40  mixed      915    0-915      1      0
          1     70     35  mixed      913    0-913      1      0

      """
  })
}

test "a stub that stood dead for a year or more leaves a loose knot" with scenarios {
  with_tool(() => {
    expect tally_of("{log_with_a_limb} died 14 shed 15", from_the_top) == """
      pine, 30 years, 1000 mm long: 3 boards and 0 slabs with a 3 mm kerf
      board  thick  angle  sawn   clear   between  sound  loose
          3     30     50  mixed    683  317-1000      1      0
          2     50     30  mixed    680  320-1000      0      1
          1     25     15  flat    1000    0-1000      0      0

      """

    never_shed = "branch at 500 facing 180 diameter 20 rise 0 died 15"
    expect tally_of("{log_with_a_limb} died 15 shed 15\n{never_shed}", through_the_pith) == """
      pine, 30 years, 1000 mm long: 1 board and 0 slabs with a 3 mm kerf
      board  thick  angle  sawn     clear   between  sound  loose
          1     20     80  quarter    490  510-1000      1      1

      """
  })
}

const narrow_cant = "cut left at 20\ncut right at 20"

test "a piece that only nicks a limb's swelling is a slab" with scenarios {
  with_tool(() => {
    limb = "length 1000\ntaper 0\n{even_rings}\nbranch at 500 facing 0 diameter 60 rise 0"
    outside = "cut left at 50\ncut right at 50\ncut top at 160\nsaw top 25\nsaw top 10"
    expect tally_of(limb, outside) == """
      pine, 30 years, 1000 mm long: 1 board and 1 slab with a 3 mm kerf
      board  thick  angle  sawn  clear  between  sound  loose
          1     10     10  flat    474    0-474      1      0

      """
  })
}

test "300 mm of wood makes a board, and any less doesn't" with scenarios {
  with_tool(() => {
    tapered = "length 1000\ntaper 100\n{even_rings}"
    expect tally_of(tapered, "{narrow_cant}\ncut top at 139\nsaw top 25") == """
      pine, 30 years, 1000 mm long: 1 board and 0 slabs with a 3 mm kerf
      board  thick  angle  sawn  clear  between  sound  loose
          1     25      5  flat    300    0-300      0      0

      """

    write_file("cuts", "{narrow_cant}\ncut top at 139.3\nsaw top 25")
    expect run_command("tree cuts out.ppm --scale 0.2")
      == CommandResult { exit_code: 1, stderr: "grain: cuts: these cuts make no boards\n" }
  })
}

test "in a short log, wood along half of its length makes a board" with scenarios {
  with_tool(() => {
    short = "length 200\ntaper 100\n{even_rings}"
    expect tally_of(short, "kerf 0\n{narrow_cant}\ncut top at 153\nsaw top 5 x 2") == """
      pine, 30 years, 200 mm long: 1 board and 1 slab with a 0 mm kerf
      board  thick  angle  sawn  clear  between  sound  loose
          1      5      5  flat    140    0-140      0      0

      """
  })
}

test "the stretches at the two ends of a bowed log don't add up" with scenarios {
  with_tool(() => {
    bowed = "length 3000\ntaper 0\nlean 20 toward 180\n{even_rings}"
    expect tally_of(bowed, "{narrow_cant}\ncut top at 79\nsaw top 10 x 2") == """
      pine, 30 years, 3000 mm long: 1 board and 1 slab with a 3 mm kerf
      board  thick  angle  sawn  clear  between  sound  loose
          1     10      5  flat    430    0-430      0      0

      """
  })
}

test "knots don't break a board's stretch of wood, sound or loose" with scenarios {
  with_tool(() => {
    knotty = """
      length 700
      taper 0
      {even_rings}
      branch at 220 facing 0 diameter 30 rise 0
      branch at 440 facing 0 diameter 30 rise 0 died 10
      """

    expect tally_of(knotty, "{narrow_cant}\ncut top at 130\nsaw top 25") == """
      pine, 30 years, 700 mm long: 1 board and 0 slabs with a 3 mm kerf
      board  thick  angle  sawn  clear  between  sound  loose
          1     25      5  flat    245  455-700      1      1

      """
  })
}

test "a plank that's centered on the pith is listed at its average angle" with scenarios {
  with_tool(() => {
    plank = "cut left at 50\ncut right at 50\ncut top at 12.5\nsaw top 25"
    expect tally_of("length 1000\ntaper 0\n{even_rings}", plank) == """
      pine, 30 years, 1000 mm long: 1 board and 0 slabs with a 3 mm kerf
      board  thick  angle  sawn     clear  between  sound  loose
          1     25     70  quarter   1000   0-1000      0      0

      """
  })
}

test "an edged board has its width, its length and the height where it begins" with scenarios {
  with_tool(() => {
    bowed = "species oak\nlength 1000\ntaper 0\nlean 40 toward 0\n{even_rings}"
    expect tally_of(bowed, "edge 75\ntrim 300\ncut top at 100\nsaw top 25") == """
      oak, 30 years, 1000 mm long: 1 board and 0 slabs with a 3 mm kerf
      board  thick  wide  long  from  angle  sawn  clear  between  sound  loose
          1     25    75   600   140     10  flat    600  140-740      0      0
      log: 300 mm at the base and 300 at the top, 70.7 liters
      boards: 1.1 liters, 2% of the log
      clear: 1.1 liters, 2% of the log

      """
  })
}

test "cuts that give no edged board are refused, and so is trim without edge" with scenarios {
  with_tool(() => {
    write_file("tree", "length 1000\ntaper 100\n{even_rings}")
    write_file("cuts", "edge 40\n{narrow_cant}\ncut top at 139\nsaw top 25")
    expect run_command("tree cuts out.ppm --scale 0.2")
      == CommandResult { exit_code: 1, stderr: "grain: cuts: these cuts make no boards\n" }

    write_file("tree", "length 1000\ntaper 0\n{even_rings}")
    write_file("cuts", "trim 300\ncut top at 100\nsaw top 25")
    expect run_command("tree cuts out.ppm --scale 0.2") == CommandResult {
      exit_code: 1,
      stderr: "grain: cuts:1: trim needs stock widths, such as 'edge 100 150'\n",
    }
  })
}

test "a knot that's trimmed away doesn't count, and a cant gives its full width" with scenarios {
  with_tool(() => {
    log = """
      length 1000
      taper 0
      {even_rings}
      branch at 300 facing 0 diameter 30 rise 0
      branch at 950 facing 0 diameter 20 rise 0 died 10
      """
    cuts_text = """
      edge 100 150
      trim 300
      cut left at 50
      cut right at 50
      cut top at 105
      saw top 25
      """
    expect tally_of(log, cuts_text) == """
      pine, 30 years, 1000 mm long: 1 board and 0 slabs with a 3 mm kerf
      board  thick  wide  long  from  angle  sawn  clear  between  sound  loose
          1     25   100   900     0     15  flat    588  312-900      1      0
      log: 300 mm at the base and 300 at the top, 70.7 liters
      boards: 2.3 liters, 3% of the log
      clear: 1.5 liters, 2% of the log

      """
  })
}

test "two boards need a whole kerf between them, and each has only its own knots" with scenarios {
  with_tool(() => {
    log = """
      length 1000
      taper 0
      {even_rings}
      branch at 400 facing 45 diameter 20 rise 0 died 10
      """
    cuts_text = """
      edge 150 100
      cut left at 101.5
      cut right at 101.5
      cut top at 80
      saw top 25
      cut right at 101.49
      cut top at 30
      saw top 20
      """
    expect tally_of(log, cuts_text) == """
      pine, 30 years, 1000 mm long: 3 boards and 0 slabs with a 3 mm kerf
      board  thick  wide  long  from  angle  sawn   clear   between  sound  loose
          3     20   150  1000     0     55  mixed    591  409-1000      1      0
          1     25   100  1000     0     35  mixed   1000    0-1000      0      0
          2     25   100  1000     0     35  mixed    590  410-1000      0      1
      log: 300 mm at the base and 300 at the top, 70.7 liters
      boards: 8.0 liters, 11% of the log
      clear: 5.7 liters, 8% of the log

      """
  })
}

test "a tapered log's boards are numbered by piece, and then from the left" with scenarios {
  with_tool(() => {
    log = "species oak\nlength 1200\ntaper 20\n{even_rings}"
    cuts_text = "trim 400\nkerf 3\nedge 100 150\ncut top at 147\nsaw top 30 x 3\nsaw top 32"
    expect tally_of(log, cuts_text) == """
      oak, 30 years, 1200 mm long: 5 boards and 1 slab with a 3 mm kerf
      board  thick  wide  long  from  angle  sawn     clear  between  sound  loose
          5     32   100  1200     0     65  quarter   1200   0-1200      0      0
          4     32   150  1200     0     50  mixed     1200   0-1200      0      0
          2     30   100  1200     0     35  mixed     1200   0-1200      0      0
          3     30   100  1200     0     35  mixed     1200   0-1200      0      0
          1     30   100  1200     0     15  flat      1200   0-1200      0      0
      log: 300 mm at the base and 276 at the top, 78.2 liters
      boards: 20.4 liters, 26% of the log
      clear: 20.4 liters, 26% of the log

      """
  })
}

test "a row that's sawn from the left runs from the bottom to the top" with scenarios {
  with_tool(() => {
    log = "length 1000\ntaper 0\n{even_rings}\nbranch at 700 facing 322 diameter 10 rise 0"
    cuts_text = """
      kerf 0
      edge 50 100 150
      cut top at 100
      cut bottom at 100
      cut left at 75
      saw left 25
      """
    expect tally_of(log, cuts_text) == """
      pine, 30 years, 1000 mm long: 2 boards and 0 slabs with a 0 mm kerf
      board  thick  wide  long  from  angle  sawn   clear  between  sound  loose
          2     25    50  1000     0     50  rift     695    0-695      1      0
          1     25   150  1000     0     30  mixed   1000   0-1000      0      0
      log: 300 mm at the base and 300 at the top, 70.7 liters
      boards: 5.0 liters, 7% of the log
      clear: 4.6 liters, 7% of the log

      """
  })
}

test "a knot is sound if its loose part is trimmed away" with scenarios {
  with_tool(() => {
    log = """
      length 1000
      taper 0
      {even_rings}
      branch at 850 facing 0 diameter 20 rise 45 died 20
      """
    cuts_text = """
      edge 100
      trim 300
      cut top at 120
      cut bottom at -20
      cut left at 10
      saw left 20
      """
    expect tally_of(log, cuts_text) == """
      pine, 30 years, 1000 mm long: 1 board and 0 slabs with a 3 mm kerf
      board  thick  wide  long  from  angle  sawn     clear  between  sound  loose
          1     20   100   900     0     85  quarter    865    0-865      1      0
      log: 300 mm at the base and 300 at the top, 70.7 liters
      boards: 1.8 liters, 3% of the log
      clear: 1.7 liters, 2% of the log

      """
  })
}

const even_log = "length 1200\ntaper 0\n{even_rings}"
const limb_and_twigs = """
  {even_log}
  branch at 400 facing 0 diameter 40 rise 0
  branch at 400 facing 30 diameter 6 rise 0 died 10
  branch at 400 facing 330 diameter 4 rise 0
  """

test "twigs that are no thicker than the pin limit aren't counted" with scenarios {
  with_tool(() => {
    expect tally_of(limb_and_twigs, "pins 6\ncut top at 100\nsaw top 25") == """
      pine, 30 years, 1200 mm long: 1 board and 0 slabs with a 3 mm kerf
      board  thick  angle  sawn   clear   between  sound  loose
          1     25     30  mixed    785  415-1200      1      0

      """

    expect tally_of(limb_and_twigs, "kerf 3\npins 5.5\nturn 0\ncut top at 100\nsaw top 25") == """
      pine, 30 years, 1200 mm long: 1 board and 0 slabs with a 3 mm kerf
      board  thick  angle  sawn   clear   between  sound  loose
          1     25     30  mixed    785  415-1200      1      1

      """
  })
}

test "a board from the heart isn't charged with the tips of branches" with scenarios {
  with_tool(() => {
    log = "{even_log}\nwhorl 4 at 400 facing 0 diameter 30 rise 0 died 20"
    expect tally_of(log, "pins 8\ncut top at 10\nsaw top 20") == """
      pine, 30 years, 1200 mm long: 1 board and 0 slabs with a 3 mm kerf
      board  thick  angle  sawn     clear   between  sound  loose
          1     20     80  quarter    785  415-1200      0      2

      """
  })
}

test "one branch leaves a pin near the pith, and a full knot farther out" with scenarios {
  with_tool(() => {
    log = """
      {even_log}
      branch at 400 facing 340 diameter 12 rise 0
      branch at 400 facing 35 diameter 40 rise 0 died 12
      """
    cuts_text = "pins 6\ncut top at 105\nsaw top 25\ncut top at 35\nsaw top 25"
    expect tally_of(log, cuts_text) == """
      pine, 30 years, 1200 mm long: 2 boards and 0 slabs with a 3 mm kerf
      board  thick  angle  sawn     clear   between  sound  loose
          2     25     65  quarter    785  415-1200      1      0
          1     25     30  mixed      780  420-1200      1      1

      """
  })
}

test "a sliver off the side of a thick knot isn't a pin" with scenarios {
  with_tool(() => {
    log = "{even_log}\nbranch at 400 facing 90 diameter 40 rise 0 died 10"
    expect tally_of(log, "pins 20\ncut top at 44\nsaw top 25") == """
      pine, 30 years, 1200 mm long: 1 board and 0 slabs with a 3 mm kerf
      board  thick  angle  sawn     clear   between  sound  loose
          1     25     60  quarter    793  407-1200      0      1

      """
  })
}

test "edging can leave only a pin" with scenarios {
  with_tool(() => {
    log = """
      {even_log}
      branch at 400 facing 90 diameter 12 rise 0
      branch at 400 facing 270 diameter 40 rise 0
      """
    cuts_text = "edge 75\npins 6\ncut top at 12.5\ncut left at 60\ncut right at 60\nsaw top 25"
    expect tally_of(log, cuts_text) == """
      pine, 30 years, 1200 mm long: 1 board and 0 slabs with a 3 mm kerf
      board  thick  wide  long  from  angle  sawn     clear   between  sound  loose
          1     25    75  1200     0     65  quarter    793  407-1200      1      0
      log: 300 mm at the base and 300 at the top, 84.8 liters
      boards: 2.3 liters, 3% of the log
      clear: 1.5 liters, 2% of the log

      """
  })
}

test "a pin limit that's out of range is refused, and so is a second one" with scenarios {
  with_tool(() => {
    write_file("tree", limb_and_twigs)
    write_file("cuts", "pins 0.5\ncut top at 100\nsaw top 25")
    expect run_command("tree cuts out.ppm") == CommandResult {
      exit_code: 1,
      stderr: "grain: cuts:1: expected a diameter from 1 to 20 mm with at most two decimal places, but found '0.5'\n",
    }

    write_file("cuts", "pins 6\npins 8\ncut top at 100\nsaw top 25")
    expect run_command("tree cuts out.ppm") == CommandResult {
      exit_code: 1,
      stderr: "grain: cuts:2: pins is given once, before the first cut\n",
    }
  })
}

test "a late, steep branch just under a thick limb is graded like any other" with scenarios {
  set_time_limit(120s)
  with_tool(() => {
    oak = """
      species oak
      length 1200
      years 30 good
      lean 10 toward 60
      branch at 300 facing 270 diameter 30 rise 70 born 27
      branch at 500 facing 270 diameter 120 rise 30 died 10
      """

    expect tally_of(oak, "saw top 50 x all") == """
      oak, 30 years, 1200 mm long: 5 boards and 1 slab with a 3 mm kerf
      board  thick  angle  sawn     clear   between  sound  loose
          3     50     65  quarter    482     0-482      1      1
          2     50     65  quarter    480     0-480      1      1
          4     50     40  mixed     1200    0-1200      0      0
          1     50     35  mixed      524  676-1200      0      1
          5     50     20  flat       560     0-560      0      0

      """
  })
}

const stud_log = "length 1200\ntaper 0\nrings {"5 ".repeat(36)}"

test "a quarter-sawn stud is called quarter, whichever side it was sawn from" with scenarios {
  with_tool(() => {
    from_above = "edge 50\ncut top at 130\ncut left at 78\ncut right at 78\nsaw top 100"
    expect tally_of(stud_log, from_above) == """
      pine, 36 years, 1200 mm long: 3 boards and 0 slabs with a 3 mm kerf
      board  thick  wide  long  from  angle  sawn     clear  between  sound  loose
          2     50   100  1200     0     80  quarter   1200   0-1200      0      0
          1     50   100  1200     0     55  rift      1200   0-1200      0      0
          3     50   100  1200     0     55  rift      1200   0-1200      0      0
      log: 360 mm at the base and 360 at the top, 122.1 liters
      boards: 18.0 liters, 15% of the log
      clear: 18.0 liters, 15% of the log

      """

    from_the_left = "edge 100\ncut top at 130\ncut bottom at -30\ncut left at 25\nsaw left 50"
    expect tally_of(stud_log, from_the_left) == """
      pine, 36 years, 1200 mm long: 1 board and 0 slabs with a 3 mm kerf
      board  thick  wide  long  from  angle  sawn     clear  between  sound  loose
          1     50   100  1200     0     80  quarter   1200   0-1200      0      0
      log: 360 mm at the base and 360 at the top, 122.1 liters
      boards: 6.0 liters, 5% of the log
      clear: 6.0 liters, 5% of the log

      """
  })
}

test "a board that's turned on its side keeps its number and its knots" with scenarios {
  with_tool(() => {
    log = "{stud_log}\nbranch at 400 facing 0 diameter 30 rise 0 died 10"
    cuts_text = "edge 25\ncut left at 40\ncut top at 115\ncut bottom at -62\nsaw left 80.5"
    expect tally_of(log, cuts_text) == """
      pine, 36 years, 1200 mm long: 2 boards and 0 slabs with a 3 mm kerf
      board  thick  wide  long  from  angle  sawn  clear   between  sound  loose
          1     25  80.5  1200     0     15  flat    785  415-1200      0      1
          2     25  80.5  1200     0     10  flat    785  415-1200      0      1
      log: 360 mm at the base and 360 at the top, 122.1 liters
      boards: 4.8 liters, 4% of the log
      clear: 3.2 liters, 3% of the log

      """
  })
}

test "a square board isn't turned, and nor is an unedged one" with scenarios {
  with_tool(() => {
    cuts_text = "edge 40 75\ncut top at 145\ncut left at 59\ncut right at 59\nsaw top 75"
    expect tally_of(stud_log, cuts_text) == """
      pine, 36 years, 1200 mm long: 2 boards and 0 slabs with a 3 mm kerf
      board  thick  wide  long  from  angle  sawn     clear  between  sound  loose
          2     40    75  1200     0     70  quarter   1200   0-1200      0      0
          1     75    75  1200     0     15  flat      1200   0-1200      0      0
      log: 360 mm at the base and 360 at the top, 122.1 liters
      boards: 10.4 liters, 8% of the log
      clear: 10.4 liters, 8% of the log

      """

    unedged = "cut top at 130\ncut left at 25\ncut right at 25\nsaw top 100"
    expect tally_of(stud_log, unedged) == """
      pine, 36 years, 1200 mm long: 1 board and 0 slabs with a 3 mm kerf
      board  thick  angle  sawn  clear  between  sound  loose
          1    100     10  flat   1200   0-1200      0      0

      """
  })
}

const bowed_oak = "species oak\nlength 4900\nlean 12 toward 0\nyears 50 fair"

test "a board from the outside of a bow has end grain, like all the others" with scenarios {
  set_time_limit(120s)
  with_tool(() => {
    expect tally_of(bowed_oak, "saw top 25 x all") == """
      oak, 50 years, 4900 mm long: 11 boards and 3 slabs with a 3 mm kerf
      board  thick  angle  sawn     clear   between  sound  loose
          5     25     70  quarter   4900    0-4900      0      0
          4     25     60  quarter   4900    0-4900      0      0
          6     25     60  quarter   4900    0-4900      0      0
          7     25     50  mixed     4900    0-4900      0      0
          3     25     40  mixed     4900    0-4900      0      0
          8     25     40  mixed     4900    0-4900      0      0
          9     25     30  mixed     4900    0-4900      0      0
          2     25     30  mixed     4260  100-4360      0      0
          1     25     20  flat      2660  940-3600      0      0
         10     25     20  flat      1590    0-1590      0      0
         11     25     15  flat       740     0-740      0      0

      """

    // The ends are in a row, 14 pixels under the names of the faces.
    page = saved_picture("out.ppm")
    foot = page.crop(0, 1350, page.width, 70)
    names = eye.places_of(style.label("top"), foot)
    expect names.size == 11
    for (left, top) in names { expect eye.has_wood(foot.crop(left, top + 28, 80, 5)) }

    // In the pattern of cuts, there's wood on both sides of board 1's number.
    pattern = page.crop(40, page.height - 800, 760, 760)
    [(x, y)] = eye.places_of(eye.plate(1), pattern.crop(0, 0, 760, 100))
      else panic("board 1 is numbered once")
    expect [x - 10, x + 16].all(left => eye.has_wood(pattern.crop(left, y, 10, 20)))
  })
}

type StockWidth = Int where 20 <= it <= 2000

// Edging all of these pieces would take far more than this test's time limit.
test "too large a picture is soon refused, however many pieces there are to edge" (
  side: Side,
  width: StockWidth,
  is_bowed: Bool,
) with scenarios {
  with_tool(() => {
    lean = if is_bowed { 20 } else { 0 }
    write_file("tree", "length 1000\nlean {lean} toward 30\nrings {"50 ".repeat(30)}")
    write_file("cuts", "kerf 0\nedge {width}\nsaw {side.name} 1 x all")
    expect run_command("tree cuts out.ppm --scale 20") == CommandResult {
      exit_code: 2,
      stderr: "grain: the picture could be over 250 megapixels: lower --scale, or saw fewer boards\n",
    }
  })
}

test "a turned board counts toward the picture's size as it's drawn" with scenarios {
  with_tool(() => {
    // By their narrow sides, these boards would take under 200 megapixels.
    write_file("tree", "length 300\nrings 50 50 50 50")
    write_file("cuts", "edge 20\ncut top at 100\nsaw top 200")
    refused = run_command("tree cuts out.ppm --scale 20")
    expect refused.exit_code == 2 and refused.stderr.contains("megapixels")
  })
}

test "a turned log's pieces are set aside, loaded and sawn from either side" with scenarios {
  with_tool(() => {
    log = """
      length 1000
      taper 0
      {even_rings}
      branch at 300 facing 270 diameter 20 rise 0 died 10
      """
    cuts_text = """
      kerf 4
      turn 90
      cut left at 30
      cut right at 30
      cut top at 0 as upper
      cut bottom at 40
      saw top rest
      load upper
      cut top at 100
      saw top 25
      cut top at 30
      saw bottom rest
      """
    expect tally_of(log, cuts_text, "0.1") == """
      pine, 30 years, 1000 mm long: 3 boards and 0 slabs with a 4 mm kerf
      board  thick  angle  sawn   clear   between  sound  loose
          1     40     40  mixed   1000    0-1000      0      0
          3     26     40  mixed    693  307-1000      1      0
          2     25     10  flat     690  310-1000      0      1

      """
  })
}

test "a late branch leaves no knot in a board from inside its first ring" with scenarios {
  with_tool(() => {
    log = """
      species cherry
      length 1000
      taper 0
      {even_rings}
      branch at 600 facing 0 diameter 20 rise 0 born 15 died 20
      """
    cuts_text = """
      cut left at 25
      cut right at 25
      cut top at 135
      saw top 20
      cut top at 60
      saw top 20
      """
    expect tally_of(log, cuts_text, "0.1") == """
      cherry, 30 years, 1000 mm long: 2 boards and 0 slabs with a 3 mm kerf
      board  thick  angle  sawn  clear  between  sound  loose
          2     20     15  flat   1000   0-1000      0      0
          1     20      5  flat    590    0-590      0      1

      """
  })
}

test "a cant that's sawn right through is listed from its middle outward" with scenarios {
  with_tool(() => {
    log = "length 1000\ntaper 0\n{even_rings}"
    cuts_text = "kerf 0\nedge 100\ncut left at 50\ncut right at 50\ncut top at 99\nsaw top 11 x 18"
    expect tally_of(log, cuts_text, "0.1") == """
      pine, 30 years, 1000 mm long: 18 boards and 0 slabs with a 0 mm kerf
      board  thick  wide  long  from  angle  sawn     clear  between  sound  loose
          9     11   100  1000     0     70  quarter   1000   0-1000      0      0
         10     11   100  1000     0     70  quarter   1000   0-1000      0      0
          8     11   100  1000     0     50  mixed     1000   0-1000      0      0
         11     11   100  1000     0     50  mixed     1000   0-1000      0      0
          7     11   100  1000     0     40  mixed     1000   0-1000      0      0
         12     11   100  1000     0     40  mixed     1000   0-1000      0      0
          6     11   100  1000     0     30  mixed     1000   0-1000      0      0
         13     11   100  1000     0     30  mixed     1000   0-1000      0      0
          5     11   100  1000     0     25  flat      1000   0-1000      0      0
         14     11   100  1000     0     25  flat      1000   0-1000      0      0
          3     11   100  1000     0     20  flat      1000   0-1000      0      0
          4     11   100  1000     0     20  flat      1000   0-1000      0      0
         15     11   100  1000     0     20  flat      1000   0-1000      0      0
         16     11   100  1000     0     20  flat      1000   0-1000      0      0
          1     11   100  1000     0     15  flat      1000   0-1000      0      0
          2     11   100  1000     0     15  flat      1000   0-1000      0      0
         17     11   100  1000     0     15  flat      1000   0-1000      0      0
         18     11   100  1000     0     15  flat      1000   0-1000      0      0
      log: 300 mm at the base and 300 at the top, 70.7 liters
      boards: 19.8 liters, 28% of the log
      clear: 19.8 liters, 28% of the log

      """
  })
}

test "all five settings may be given together, in any order" with scenarios {
  with_tool(() => {
    log = """
      length 1000
      taper 0
      {even_rings}
      branch at 400 facing 0 diameter 30 rise 0 died 10
      branch at 700 facing 0 diameter 5 rise 0
      """
    cuts_text = """
      pins 6
      trim 300
      edge 40
      turn 0
      kerf 2
      cut left at 20
      cut right at 20
      cut top at 130
      saw top 60
      """
    expect tally_of(log, cuts_text, "0.1") == """
      pine, 30 years, 1000 mm long: 1 board and 0 slabs with a 2 mm kerf
      board  thick  wide  long  from  angle  sawn     clear  between  sound  loose
          1     40    60   900     0     85  quarter    385    0-385      0      1
      log: 300 mm at the base and 300 at the top, 70.7 liters
      boards: 2.2 liters, 3% of the log
      clear: 0.9 liters, 1% of the log

      """
  })
}

// Runs a command that should fail, and expects it to print no tally and to change no file.
fn refusal_of(tree_text: Str, cuts_text: Str, arguments: Str) -> (Int, Text) {
  write_file("tree", tree_text)
  write_file("cuts", cuts_text)
  ran = run_command("tree cuts {arguments}")
  expect ran.stdout == "" and read_file_bytes("out.ppm") is none
  expect read_file("tree") == tree_text and read_file("cuts") == cuts_text
  (ran.exit_code, ran.stderr)
}

test "a cut that can't be made is refused ahead of a trim that has no edge" with scenarios {
  with_tool(() => {
    cuts_text = "trim 300\ncut top at 100\ncut bottom at 100\nsaw top 250"
    expect refusal_of("length 1000\ntaper 0\n{even_rings}", cuts_text, "out.ppm --scale 0.1")
      == (1, "grain: cuts:4: a 250 mm board won't fit in the 200 mm that's left\n")
  })
}

test "a setting that comes after the first cut is refused" with scenarios {
  with_tool(() => {
    cuts_text = "edge 100\ncut top at 100\nkerf 2\nsaw top 25"
    expect refusal_of("length 1000\ntaper 0\n{even_rings}", cuts_text, "out.ppm --scale 0.1")
      == (1, "grain: cuts:3: kerf and turn are given once, before the first cut\n")
  })
}

test "a branch that's shed without having died is refused" with scenarios {
  with_tool(() => {
    log = "length 1000\ntaper 0\n{even_rings}\nbranch at 500 facing 0 diameter 20 shed 20"
    expect refusal_of(log, "cut top at 100\nsaw top 25", "out.ppm --scale 0.1")
      == (1, "grain: tree:4: the branch can't be shed before it has died\n")
  })
}

test "the picture doesn't replace the cuts file under another spelling of its name" with scenarios {
  with_tool(() => {
    expect refusal_of("length 1000\ntaper 0\n{even_rings}", "cut top at 100\nsaw top 25", "./cuts")
      == (2, "grain: the picture would overwrite cuts\n")
  })
}

test "the lines about recovery don't count toward the picture's size until there's a board"
    with scenarios {
  with_tool(() => {
    // At the first scale, those lines would take the base over the limit.
    (log, no_boards) = ("length 100\nrings 50 50 50 0.05", "edge 2000\nsaw top 20")
    expect refusal_of(log, no_boards, "out.ppm --scale 3.76")
      == (1, "grain: cuts: these cuts make no boards\n")
    expect refusal_of(log, no_boards, "out.ppm --scale 3.77").0 == 2
  })
}
