// Leaving small knots out of the counts.
import server/scenarios { CommandResult, run_command, write_file }
import ../main { tally_of, with_tool }
import ./logs { longer_log, meter_log }

const limb_and_twigs = """
  {longer_log}
  branch at 400 facing 0 diameter 40 rise 0
  branch at 400 facing 30 diameter 6 rise 0 died 10
  branch at 400 facing 330 diameter 4 rise 0
  """

test "twigs that are no thicker than the pin limit aren't counted" with scenarios {
  with_tool(() => {
    expect tally_of(limb_and_twigs, "pins 6\ncut top at 100\nsaw top 25") == """
      pine, 30 years, 1200 mm long: 1 board and 0 slabs with a 3 mm kerf
      board  thick  angle  sawn   clear   between  sound  loose
          1     25     30  mixed    785  415-1200      1      0

      """

    expect tally_of(limb_and_twigs, "kerf 3\npins 5.5\nturn 0\ncut top at 100\nsaw top 25") == """
      pine, 30 years, 1200 mm long: 1 board and 0 slabs with a 3 mm kerf
      board  thick  angle  sawn   clear   between  sound  loose
          1     25     30  mixed    785  415-1200      1      1

      """
  })
}

test "a board from the heart isn't charged with the tips of branches" with scenarios {
  with_tool(() => {
    log = "{longer_log}\nwhorl 4 at 400 facing 0 diameter 30 rise 0 died 20"
    expect tally_of(log, "pins 8\ncut top at 10\nsaw top 20") == """
      pine, 30 years, 1200 mm long: 1 board and 0 slabs with a 3 mm kerf
      board  thick  angle  sawn     clear   between  sound  loose
          1     20     80  quarter    785  415-1200      0      2

      """
  })
}

test "one branch leaves a pin near the pith, and a full knot farther out" with scenarios {
  with_tool(() => {
    log = """
      {longer_log}
      branch at 400 facing 340 diameter 12 rise 0
      branch at 400 facing 35 diameter 40 rise 0 died 12
      """
    cuts_text = "pins 6\ncut top at 105\nsaw top 25\ncut top at 35\nsaw top 25"
    expect tally_of(log, cuts_text) == """
      pine, 30 years, 1200 mm long: 2 boards and 0 slabs with a 3 mm kerf
      board  thick  angle  sawn     clear   between  sound  loose
          2     25     65  quarter    785  415-1200      1      0
          1     25     30  mixed      780  420-1200      1      1

      """
  })
}

test "a sliver off the side of a thick knot isn't a pin" with scenarios {
  with_tool(() => {
    log = "{longer_log}\nbranch at 400 facing 90 diameter 40 rise 0 died 10"
    expect tally_of(log, "pins 20\ncut top at 44\nsaw top 25") == """
      pine, 30 years, 1200 mm long: 1 board and 0 slabs with a 3 mm kerf
      board  thick  angle  sawn     clear   between  sound  loose
          1     25     60  quarter    793  407-1200      0      1

      """
  })
}

test "edging can leave only a pin" with scenarios {
  with_tool(() => {
    log = """
      {longer_log}
      branch at 400 facing 90 diameter 12 rise 0
      branch at 400 facing 270 diameter 40 rise 0
      """
    cuts_text = "edge 75\npins 6\ncut top at 12.5\ncut left at 60\ncut right at 60\nsaw top 25"
    expect tally_of(log, cuts_text) == """
      pine, 30 years, 1200 mm long: 1 board and 0 slabs with a 3 mm kerf
      board  thick  wide  long  from  angle  sawn     clear   between  sound  loose
          1     25    75  1200     0     65  quarter    793  407-1200      1      0
      log: 300 mm at the base and 300 at the top, 84.8 liters
      boards: 2.3 liters, 3% of the log
      clear: 1.5 liters, 2% of the log

      """
  })
}

test "all five settings may be given together, in any order" with scenarios {
  with_tool(() => {
    log = """
      {meter_log}
      branch at 400 facing 0 diameter 30 rise 0 died 10
      branch at 700 facing 0 diameter 5 rise 0
      """
    cuts_text = """
      pins 6
      trim 300
      edge 40
      turn 0
      kerf 2
      cut left at 20
      cut right at 20
      cut top at 130
      saw top 60
      """
    expect tally_of(log, cuts_text, "0.1") == """
      pine, 30 years, 1000 mm long: 1 board and 0 slabs with a 2 mm kerf
      board  thick  wide  long  from  angle  sawn     clear  between  sound  loose
          1     40    60   900     0     85  quarter    385    0-385      0      1
      log: 300 mm at the base and 300 at the top, 70.7 liters
      boards: 2.2 liters, 3% of the log
      clear: 0.9 liters, 1% of the log

      """
  })
}

test "a pin limit that's out of range is refused, and so is a second one" with scenarios {
  with_tool(() => {
    write_file("tree", limb_and_twigs)
    write_file("cuts", "pins 0.5\ncut top at 100\nsaw top 25")
    expect run_command("tree cuts out.ppm") == CommandResult {
      exit_code: 1,
      stderr: "grain: cuts:1: expected a diameter from 1 to 20 mm with at most two decimal places, but found '0.5'\n",
    }

    write_file("cuts", "pins 6\npins 8\ncut top at 100\nsaw top 25")
    expect run_command("tree cuts out.ppm") == CommandResult {
      exit_code: 1,
      stderr: "grain: cuts:2: pins is given once, before the first cut\n",
    }
  })
}
