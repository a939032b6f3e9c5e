// These tests run the real main on a simulated machine.
import server/scenarios { CommandResult, read_file, read_file_bytes, run_command, write_file }

const small_tree = "length 300\nrings 10 10 10 10\n"

fn with_tool(scene: fn()) {
  scenarios.run(main, autostart: false, files: [("tree", small_tree)], scene)
}

test "saves a picture" with scenarios {
  with_tool(() => {
    expect run_command("tree out.ppm") == CommandResult {}
    expect read_file_bytes("out.ppm") is some(bytes) and bytes.starts_with("P6\n")
  })
}

test "a mistake names its file and line, and nothing is saved" with scenarios {
  with_tool(() => {
    write_file("bad", "length 300\nyears 3 bad\n")
    expect run_command("bad out.ppm") == CommandResult {
      exit_code: 1,
      stderr: "grain: bad:2: expected good, fair or lean, but found 'bad'\n",
    }

    expect read_file_bytes("out.ppm") is none
  })
}

test "files that can't be read or written" with scenarios {
  with_tool(() => {
    expect run_command("x out.ppm")
      == CommandResult { exit_code: 2, stderr: "grain: x: no such file or folder\n" }
    expect run_command("tree x/out.ppm")
      == CommandResult { exit_code: 3, stderr: "grain: x/out.ppm: no such file or folder\n" }
  })
}

test "the picture never replaces a description" with scenarios {
  with_tool(() => {
    expect run_command("tree tree")
      == CommandResult { exit_code: 2, stderr: "grain: the picture would overwrite tree\n" }
    expect read_file("tree") == small_tree
  })
}
