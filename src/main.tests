// These tests run the real main on a simulated machine.
import server/scenarios { CommandResult, read_file, read_file_bytes, run_command, write_file }

const small_tree = "length 300\nrings 10 10 10 10\nbranch at 100 facing 0 diameter 10 died 2\n"
const small_cuts = "kerf 2\ncut top at 32\nsaw top 18 x all\n"

fn with_tool(scene: fn()) {
  scenarios.run(main, autostart: false, files: [("tree", small_tree), ("cuts", small_cuts)], scene)
}

test "saves a picture and prints the tally" with scenarios {
  with_tool(() => {
    expect run_command("tree cuts out.ppm") == CommandResult {
      stdout: """
        pine, 4 years, 300 mm long: 3 boards and 1 slab with a 2 mm kerf
        board  thick  angle  sawn     clear  between  sound  loose
            2     18     65  quarter    192  108-300      1      0
            3     18     45  mixed      300    0-300      0      0
            1     18     35  mixed      182  118-300      0      1

        """,
    }

    expect read_file_bytes("out.ppm") is some(bytes) and bytes.starts_with("P6\n")
  })
}

test "a mistake names its file and line, and nothing is saved" with scenarios {
  with_tool(() => {
    write_file("bad", "length 300\nyears 3 bad\n")
    expect run_command("bad cuts out.ppm") == CommandResult {
      exit_code: 1,
      stderr: "grain: bad:2: expected good, fair or lean, but found 'bad'\n",
    }

    write_file("bad", "\nsaw up 20\n")
    expect run_command("tree bad out.ppm") == CommandResult {
      exit_code: 1,
      stderr: "grain: bad:2: expected top, bottom, left or right, but found 'up'\n",
    }

    expect read_file_bytes("out.ppm") is none
  })
}

test "files that can't be read or written" with scenarios {
  with_tool(() => {
    expect run_command("x cuts out.ppm")
      == CommandResult { exit_code: 2, stderr: "grain: x: no such file or folder\n" }
    expect run_command("tree cuts x/out.ppm")
      == CommandResult { exit_code: 3, stderr: "grain: x/out.ppm: no such file or folder\n" }
  })
}

test "the picture never replaces a description" with scenarios {
  with_tool(() => {
    expect run_command("tree cuts tree")
      == CommandResult { exit_code: 2, stderr: "grain: the picture would overwrite tree\n" }
    expect run_command("tree cuts ./cuts").exit_code == 2
    expect read_file("tree") == small_tree and read_file("cuts") == small_cuts
  })
}

fn height_of_picture(name: Str) -> Int {
  bytes = read_file_bytes(name) else panic("the picture was saved")
  bytes.words().get(2)?.to_int() else panic("a PPM file's third word is its height")
}

test "the scale sets how many pixels a millimeter takes" with scenarios {
  with_tool(() => {
    write_file("long", "length 2000\nrings 10 10 10 10\n")
    expect run_command("long cuts small.ppm").exit_code == 0
    expect run_command("long cuts large.ppm --scale 1.5").exit_code == 0

    // The length of a board and the thickness of its end both grow by half.
    expect height_of_picture("large.ppm") - height_of_picture("small.ppm") == 1000 + 9
  })
}

test "a scale that's out of range, or makes too large a picture, is refused" with scenarios {
  with_tool(() => {
    refused = run_command("tree cuts out.ppm --scale {each("0", "21", "nan")}")
    expect refused.exit_code == 2 and refused.stderr.contains("--scale")

    write_file("long", "length 6000\nrings 20 20 20 20\n")
    expect run_command("long cuts out.ppm --scale 20") == CommandResult {
      exit_code: 2,
      stderr: "grain: the picture could be over 250 megapixels: lower --scale, or saw fewer boards\n",
    }

    expect read_file_bytes("out.ppm") is none
  })
}
