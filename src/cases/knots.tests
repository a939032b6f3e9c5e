// Which knots a board has, and whether they are sound or loose.
import server/scenarios
import ../main { tally_of, with_tool }
import ./logs { even_rings, meter_log }

const log_with_a_limb = "{meter_log}\nbranch at 300 facing 0 diameter 40 rise 0"
const through_the_pith = "cut left at 10\nsaw left 20"
const from_the_top = "cut top at 145\nsaw top 25\nsaw top 50\nsaw top 30"

test "a branch that was pruned alive leaves a sound knot" with scenarios {
  with_tool(() => {
    pruned = "length 1000\nyears 40 fair\nbranch at 800 facing 0 diameter 20 died 15 shed 15"
    expect tally_of(pruned, through_the_pith) == """
      pine, 40 years, 1000 mm long: 1 board and 0 slabs with a 3 mm kerf
      board  thick  angle  sawn     clear  between  sound  loose
          1     20     80  quarter    799    0-799      1      0

      """

    expect tally_of("{log_with_a_limb} died 15 shed 15", from_the_top) == """
      pine, 30 years, 1000 mm long: 3 boards and 0 slabs with a 3 mm kerf
      board  thick  angle  sawn   clear   between  sound  loose
          3     30     50  mixed    683  317-1000      1      0
          2     50     30  mixed    680  320-1000      1      0
          1     25     15  flat    1000    0-1000      0      0

      """

    expect tally_of("{log_with_a_limb} died 30 shed 30", through_the_pith) == """
      pine, 30 years, 1000 mm long: 1 board and 0 slabs with a 3 mm kerf
      board  thick  angle  sawn     clear   between  sound  loose
          1     20     80  quarter    680  320-1000      1      0

      """
  })
}

test "a rising whorl that was pruned alive leaves sound knots in a leaning tree" with scenarios {
  with_tool(() => {
    oak = """
      species oak
      seed 4
      length 1200
      taper 12
      lean 4 toward 45
      {even_rings}
      whorl 4 at 900 facing 0 diameter 30 rise 35 died 14 shed 14
      """

    expect tally_of(oak, "turn 0\ncut top at 110\nsaw top 70\nsaw top 70\nsaw top 70") == """
      oak, 30 years, 1200 mm long: 3 boards and 0 slabs with a 3 mm kerf
      board  thick  angle  sawn     clear  between  sound  loose
          2     70     70  quarter    899    0-899      4      0
          3     70     40  mixed      915    0-915      1      0
          1     70     35  mixed      913    0-913      1      0

      """
  })
}

test "a stub that stood dead for a year or more leaves a loose knot" with scenarios {
  with_tool(() => {
    expect tally_of("{log_with_a_limb} died 14 shed 15", from_the_top) == """
      pine, 30 years, 1000 mm long: 3 boards and 0 slabs with a 3 mm kerf
      board  thick  angle  sawn   clear   between  sound  loose
          3     30     50  mixed    683  317-1000      1      0
          2     50     30  mixed    680  320-1000      0      1
          1     25     15  flat    1000    0-1000      0      0

      """

    never_shed = "branch at 500 facing 180 diameter 20 rise 0 died 15"
    expect tally_of("{log_with_a_limb} died 15 shed 15\n{never_shed}", through_the_pith) == """
      pine, 30 years, 1000 mm long: 1 board and 0 slabs with a 3 mm kerf
      board  thick  angle  sawn     clear   between  sound  loose
          1     20     80  quarter    490  510-1000      1      1

      """
  })
}

test "a late branch leaves no knot in a board from inside its first ring" with scenarios {
  with_tool(() => {
    log = """
      species cherry
      {meter_log}
      branch at 600 facing 0 diameter 20 rise 0 born 15 died 20
      """
    cuts_text = """
      cut left at 25
      cut right at 25
      cut top at 135
      saw top 20
      cut top at 60
      saw top 20
      """
    expect tally_of(log, cuts_text, "0.1") == """
      cherry, 30 years, 1000 mm long: 2 boards and 0 slabs with a 3 mm kerf
      board  thick  angle  sawn  clear  between  sound  loose
          2     20     15  flat   1000   0-1000      0      0
          1     20      5  flat    590    0-590      0      1

      """
  })
}

test "a late, steep branch just under a thick limb is graded like any other" with scenarios {
  set_time_limit(120s)
  with_tool(() => {
    oak = """
      species oak
      length 1200
      years 30 good
      lean 10 toward 60
      branch at 300 facing 270 diameter 30 rise 70 born 27
      branch at 500 facing 270 diameter 120 rise 30 died 10
      """

    expect tally_of(oak, "saw top 50 x all") == """
      oak, 30 years, 1200 mm long: 5 boards and 1 slab with a 3 mm kerf
      board  thick  angle  sawn     clear   between  sound  loose
          3     50     65  quarter    482     0-482      1      1
          2     50     65  quarter    480     0-480      1      1
          4     50     40  mixed     1200    0-1200      0      0
          1     50     35  mixed      524  676-1200      0      1
          5     50     20  flat       560     0-560      0      0

      """
  })
}
