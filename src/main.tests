// These tests run the real main on a simulated machine, to try its files and its exit codes. Those
// in cases/ use the same helpers to try what it makes of a log.
import server/scenarios { CommandResult, read_file, read_file_bytes, run_command, write_file }
import ./cases/logs { meter_log }

const small_tree = "length 300\nrings 10 10 10 10\nbranch at 100 facing 0 diameter 10 died 2\n"
const small_cuts = "kerf 2\ncut top at 32\nsaw top 18 x all\n"

pub fn with_tool(scene: fn()) {
  scenarios.run(main, autostart: false, files: [("tree", small_tree), ("cuts", small_cuts)], scene)
}

pub fn tally_of(tree_text: Str, cuts_text: Str, scale: Str = "0.2") -> Text {
  write_file("tree", tree_text)
  write_file("cuts", cuts_text)
  ran = run_command("tree cuts out.ppm --scale {scale}")
  expect ran.exit_code == 0
  ran.stdout
}

// Runs a command that should fail, and expects it to print no tally and to change no file.
pub fn refusal_of(tree_text: Str, cuts_text: Str, arguments: Str) -> (Int, Text) {
  write_file("tree", tree_text)
  write_file("cuts", cuts_text)
  ran = run_command("tree cuts {arguments}")
  expect ran.stdout == "" and read_file_bytes("out.ppm") is none
  expect read_file("tree") == tree_text and read_file("cuts") == cuts_text
  (ran.exit_code, ran.stderr)
}

test "saves a picture and prints the tally" with scenarios {
  with_tool(() => {
    expect run_command("tree cuts out.ppm") == CommandResult {
      stdout: """
        pine, 4 years, 300 mm long: 3 boards and 1 slab with a 2 mm kerf
        board  thick  angle  sawn     clear  between  sound  loose
            2     18     70  quarter    192  108-300      1      0
            3     18     45  mixed      300    0-300      0      0
            1     18     35  mixed      182  118-300      0      1

        """,
    }

    expect read_file_bytes("out.ppm") is some(bytes) and bytes.starts_with("P6\n")
  })
}

test "a mistake names its file and line, and nothing is saved" with scenarios {
  with_tool(() => {
    write_file("bad", "length 300\nyears 3 bad\n")
    expect run_command("bad cuts out.ppm") == CommandResult {
      exit_code: 1,
      stderr: "grain: bad:2: expected good, fair or lean, but found 'bad'\n",
    }

    write_file("bad", "\nsaw up 20\n")
    expect run_command("tree bad out.ppm") == CommandResult {
      exit_code: 1,
      stderr: "grain: bad:2: expected top, bottom, left or right, but found 'up'\n",
    }

    expect read_file_bytes("out.ppm") is none
  })
}

test "a branch that's shed without having died is refused" with scenarios {
  with_tool(() => {
    log = "{meter_log}\nbranch at 500 facing 0 diameter 20 shed 20"
    expect refusal_of(log, "cut top at 100\nsaw top 25", "out.ppm --scale 0.1")
      == (1, "grain: tree:4: the branch can't be shed before it has died\n")
  })
}

test "a setting that comes after the first cut is refused" with scenarios {
  with_tool(() => {
    cuts_text = "edge 100\ncut top at 100\nkerf 2\nsaw top 25"
    expect refusal_of(meter_log, cuts_text, "out.ppm --scale 0.1")
      == (1, "grain: cuts:3: kerf and turn are given once, before the first cut\n")
  })
}

test "a cut that can't be made is refused ahead of a trim that has no edge" with scenarios {
  with_tool(() => {
    cuts_text = "trim 300\ncut top at 100\ncut bottom at 100\nsaw top 250"
    expect refusal_of(meter_log, cuts_text, "out.ppm --scale 0.1")
      == (1, "grain: cuts:4: a 250 mm board won't fit in the 200 mm that's left\n")
  })
}

test "a file that can't be read or written is named, and each has its own exit code"
    with scenarios {
  with_tool(() => {
    expect run_command("x cuts out.ppm")
      == CommandResult { exit_code: 2, stderr: "grain: x: no such file or folder\n" }
    expect run_command("tree cuts x/out.ppm")
      == CommandResult { exit_code: 3, stderr: "grain: x/out.ppm: no such file or folder\n" }
  })
}

test "the picture never replaces a description" with scenarios {
  with_tool(() => {
    expect run_command("tree cuts tree")
      == CommandResult { exit_code: 2, stderr: "grain: the picture would overwrite tree\n" }
    expect run_command("tree cuts ./cuts").exit_code == 2
    expect read_file("tree") == small_tree and read_file("cuts") == small_cuts
  })
}

test "the picture doesn't replace the cuts file under another spelling of its name" with scenarios {
  with_tool(() => {
    expect refusal_of(meter_log, "cut top at 100\nsaw top 25", "./cuts")
      == (2, "grain: the picture would overwrite cuts\n")
  })
}
