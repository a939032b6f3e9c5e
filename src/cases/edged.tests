// Edging pieces into boards, and turning those that are thicker than they are wide.
import server/scenarios { CommandResult, run_command, write_file }
import ../main { tally_of, with_tool }
import ./logs { even_rings, meter_log, narrow_cant }

const stud_log = "length 1200\ntaper 0\nrings {"5 ".repeat(36)}"

test "an edged board has its width, its length and the height where it begins" with scenarios {
  with_tool(() => {
    bowed = "species oak\nlength 1000\ntaper 0\nlean 40 toward 0\n{even_rings}"
    expect tally_of(bowed, "edge 75\ntrim 300\ncut top at 100\nsaw top 25") == """
      oak, 30 years, 1000 mm long: 1 board and 0 slabs with a 3 mm kerf
      board  thick  wide  long  from  angle  sawn  clear  between  sound  loose
          1     25    75   600   140     10  flat    600  140-740      0      0
      log: 300 mm at the base and 300 at the top, 70.7 liters
      boards: 1.1 liters, 2% of the log
      clear: 1.1 liters, 2% of the log

      """
  })
}

test "cuts that give no edged board are refused, and so is trim without edge" with scenarios {
  with_tool(() => {
    write_file("tree", "length 1000\ntaper 100\n{even_rings}")
    write_file("cuts", "edge 40\n{narrow_cant}\ncut top at 139\nsaw top 25")
    expect run_command("tree cuts out.ppm --scale 0.2")
      == CommandResult { exit_code: 1, stderr: "grain: cuts: these cuts make no boards\n" }

    write_file("tree", meter_log)
    write_file("cuts", "trim 300\ncut top at 100\nsaw top 25")
    expect run_command("tree cuts out.ppm --scale 0.2") == CommandResult {
      exit_code: 1,
      stderr: "grain: cuts:1: trim needs stock widths, such as 'edge 100 150'\n",
    }
  })
}

test "two boards need a whole kerf between them, and each has only its own knots" with scenarios {
  with_tool(() => {
    log = """
      {meter_log}
      branch at 400 facing 45 diameter 20 rise 0 died 10
      """
    cuts_text = """
      edge 150 100
      cut left at 101.5
      cut right at 101.5
      cut top at 80
      saw top 25
      cut right at 101.49
      cut top at 30
      saw top 20
      """
    expect tally_of(log, cuts_text) == """
      pine, 30 years, 1000 mm long: 3 boards and 0 slabs with a 3 mm kerf
      board  thick  wide  long  from  angle  sawn   clear   between  sound  loose
          3     20   150  1000     0     55  mixed    591  409-1000      1      0
          1     25   100  1000     0     35  mixed   1000    0-1000      0      0
          2     25   100  1000     0     35  mixed    590  410-1000      0      1
      log: 300 mm at the base and 300 at the top, 70.7 liters
      boards: 8.0 liters, 11% of the log
      clear: 5.7 liters, 8% of the log

      """
  })
}

test "a tapered log's boards are numbered by piece, and then from the left" with scenarios {
  with_tool(() => {
    log = "species oak\nlength 1200\ntaper 20\n{even_rings}"
    cuts_text = "trim 400\nkerf 3\nedge 100 150\ncut top at 147\nsaw top 30 x 3\nsaw top 32"
    expect tally_of(log, cuts_text) == """
      oak, 30 years, 1200 mm long: 5 boards and 1 slab with a 3 mm kerf
      board  thick  wide  long  from  angle  sawn     clear  between  sound  loose
          5     32   100  1200     0     65  quarter   1200   0-1200      0      0
          4     32   150  1200     0     50  mixed     1200   0-1200      0      0
          2     30   100  1200     0     35  mixed     1200   0-1200      0      0
          3     30   100  1200     0     35  mixed     1200   0-1200      0      0
          1     30   100  1200     0     15  flat      1200   0-1200      0      0
      log: 300 mm at the base and 276 at the top, 78.2 liters
      boards: 20.4 liters, 26% of the log
      clear: 20.4 liters, 26% of the log

      """
  })
}

test "a row that's sawn from the left runs from the bottom to the top" with scenarios {
  with_tool(() => {
    log = "{meter_log}\nbranch at 700 facing 322 diameter 10 rise 0"
    cuts_text = """
      kerf 0
      edge 50 100 150
      cut top at 100
      cut bottom at 100
      cut left at 75
      saw left 25
      """
    expect tally_of(log, cuts_text) == """
      pine, 30 years, 1000 mm long: 2 boards and 0 slabs with a 0 mm kerf
      board  thick  wide  long  from  angle  sawn   clear  between  sound  loose
          2     25    50  1000     0     50  rift     695    0-695      1      0
          1     25   150  1000     0     30  mixed   1000   0-1000      0      0
      log: 300 mm at the base and 300 at the top, 70.7 liters
      boards: 5.0 liters, 7% of the log
      clear: 4.6 liters, 7% of the log

      """
  })
}

test "a cant that's sawn right through is listed from its middle outward" with scenarios {
  with_tool(() => {
    log = meter_log
    cuts_text = "kerf 0\nedge 100\ncut left at 50\ncut right at 50\ncut top at 99\nsaw top 11 x 18"
    expect tally_of(log, cuts_text, "0.1") == """
      pine, 30 years, 1000 mm long: 18 boards and 0 slabs with a 0 mm kerf
      board  thick  wide  long  from  angle  sawn     clear  between  sound  loose
          9     11   100  1000     0     70  quarter   1000   0-1000      0      0
         10     11   100  1000     0     70  quarter   1000   0-1000      0      0
          8     11   100  1000     0     50  mixed     1000   0-1000      0      0
         11     11   100  1000     0     50  mixed     1000   0-1000      0      0
          7     11   100  1000     0     40  mixed     1000   0-1000      0      0
         12     11   100  1000     0     40  mixed     1000   0-1000      0      0
          6     11   100  1000     0     30  mixed     1000   0-1000      0      0
         13     11   100  1000     0     30  mixed     1000   0-1000      0      0
          5     11   100  1000     0     25  flat      1000   0-1000      0      0
         14     11   100  1000     0     25  flat      1000   0-1000      0      0
          3     11   100  1000     0     20  flat      1000   0-1000      0      0
          4     11   100  1000     0     20  flat      1000   0-1000      0      0
         15     11   100  1000     0     20  flat      1000   0-1000      0      0
         16     11   100  1000     0     20  flat      1000   0-1000      0      0
          1     11   100  1000     0     15  flat      1000   0-1000      0      0
          2     11   100  1000     0     15  flat      1000   0-1000      0      0
         17     11   100  1000     0     15  flat      1000   0-1000      0      0
         18     11   100  1000     0     15  flat      1000   0-1000      0      0
      log: 300 mm at the base and 300 at the top, 70.7 liters
      boards: 19.8 liters, 28% of the log
      clear: 19.8 liters, 28% of the log

      """
  })
}

test "a knot that's trimmed away doesn't count, and a cant gives its full width" with scenarios {
  with_tool(() => {
    log = """
      {meter_log}
      branch at 300 facing 0 diameter 30 rise 0
      branch at 950 facing 0 diameter 20 rise 0 died 10
      """
    cuts_text = """
      edge 100 150
      trim 300
      cut left at 50
      cut right at 50
      cut top at 105
      saw top 25
      """
    expect tally_of(log, cuts_text) == """
      pine, 30 years, 1000 mm long: 1 board and 0 slabs with a 3 mm kerf
      board  thick  wide  long  from  angle  sawn  clear  between  sound  loose
          1     25   100   900     0     15  flat    588  312-900      1      0
      log: 300 mm at the base and 300 at the top, 70.7 liters
      boards: 2.3 liters, 3% of the log
      clear: 1.5 liters, 2% of the log

      """
  })
}

test "a knot is sound if its loose part is trimmed away" with scenarios {
  with_tool(() => {
    log = """
      {meter_log}
      branch at 850 facing 0 diameter 20 rise 45 died 20
      """
    cuts_text = """
      edge 100
      trim 300
      cut top at 120
      cut bottom at -20
      cut left at 10
      saw left 20
      """
    expect tally_of(log, cuts_text) == """
      pine, 30 years, 1000 mm long: 1 board and 0 slabs with a 3 mm kerf
      board  thick  wide  long  from  angle  sawn     clear  between  sound  loose
          1     20   100   900     0     85  quarter    865    0-865      1      0
      log: 300 mm at the base and 300 at the top, 70.7 liters
      boards: 1.8 liters, 3% of the log
      clear: 1.7 liters, 2% of the log

      """
  })
}

test "a quarter-sawn stud is called quarter, whichever side it was sawn from" with scenarios {
  with_tool(() => {
    from_above = "edge 50\ncut top at 130\ncut left at 78\ncut right at 78\nsaw top 100"
    expect tally_of(stud_log, from_above) == """
      pine, 36 years, 1200 mm long: 3 boards and 0 slabs with a 3 mm kerf
      board  thick  wide  long  from  angle  sawn     clear  between  sound  loose
          2     50   100  1200     0     80  quarter   1200   0-1200      0      0
          1     50   100  1200     0     55  rift      1200   0-1200      0      0
          3     50   100  1200     0     55  rift      1200   0-1200      0      0
      log: 360 mm at the base and 360 at the top, 122.1 liters
      boards: 18.0 liters, 15% of the log
      clear: 18.0 liters, 15% of the log

      """

    from_the_left = "edge 100\ncut top at 130\ncut bottom at -30\ncut left at 25\nsaw left 50"
    expect tally_of(stud_log, from_the_left) == """
      pine, 36 years, 1200 mm long: 1 board and 0 slabs with a 3 mm kerf
      board  thick  wide  long  from  angle  sawn     clear  between  sound  loose
          1     50   100  1200     0     80  quarter   1200   0-1200      0      0
      log: 360 mm at the base and 360 at the top, 122.1 liters
      boards: 6.0 liters, 5% of the log
      clear: 6.0 liters, 5% of the log

      """
  })
}

test "a board that's turned on its side keeps its number and its knots" with scenarios {
  with_tool(() => {
    log = "{stud_log}\nbranch at 400 facing 0 diameter 30 rise 0 died 10"
    cuts_text = "edge 25\ncut left at 40\ncut top at 115\ncut bottom at -62\nsaw left 80.5"
    expect tally_of(log, cuts_text) == """
      pine, 36 years, 1200 mm long: 2 boards and 0 slabs with a 3 mm kerf
      board  thick  wide  long  from  angle  sawn  clear   between  sound  loose
          1     25  80.5  1200     0     15  flat    785  415-1200      0      1
          2     25  80.5  1200     0     10  flat    785  415-1200      0      1
      log: 360 mm at the base and 360 at the top, 122.1 liters
      boards: 4.8 liters, 4% of the log
      clear: 3.2 liters, 3% of the log

      """
  })
}

test "a square board isn't turned, and nor is an unedged one" with scenarios {
  with_tool(() => {
    cuts_text = "edge 40 75\ncut top at 145\ncut left at 59\ncut right at 59\nsaw top 75"
    expect tally_of(stud_log, cuts_text) == """
      pine, 36 years, 1200 mm long: 2 boards and 0 slabs with a 3 mm kerf
      board  thick  wide  long  from  angle  sawn     clear  between  sound  loose
          2     40    75  1200     0     70  quarter   1200   0-1200      0      0
          1     75    75  1200     0     15  flat      1200   0-1200      0      0
      log: 360 mm at the base and 360 at the top, 122.1 liters
      boards: 10.4 liters, 8% of the log
      clear: 10.4 liters, 8% of the log

      """

    unedged = "cut top at 130\ncut left at 25\ncut right at 25\nsaw top 100"
    expect tally_of(stud_log, unedged) == """
      pine, 36 years, 1200 mm long: 1 board and 0 slabs with a 3 mm kerf
      board  thick  angle  sawn  clear  between  sound  loose
          1    100     10  flat   1200   0-1200      0      0

      """
  })
}
