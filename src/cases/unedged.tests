// Sawing boards that keep their bark, and telling them from slabs.
import server/scenarios { CommandResult, run_command, write_file }
import ../main { tally_of, with_tool }
import ./logs { even_rings, meter_log, narrow_cant }

test "a turned log's pieces are set aside, loaded and sawn from either side" with scenarios {
  with_tool(() => {
    log = """
      {meter_log}
      branch at 300 facing 270 diameter 20 rise 0 died 10
      """
    cuts_text = """
      kerf 4
      turn 90
      cut left at 30
      cut right at 30
      cut top at 0 as upper
      cut bottom at 40
      saw top rest
      load upper
      cut top at 100
      saw top 25
      cut top at 30
      saw bottom rest
      """
    expect tally_of(log, cuts_text, "0.1") == """
      pine, 30 years, 1000 mm long: 3 boards and 0 slabs with a 4 mm kerf
      board  thick  angle  sawn   clear   between  sound  loose
          1     40     40  mixed   1000    0-1000      0      0
          3     26     40  mixed    693  307-1000      1      0
          2     25     10  flat     690  310-1000      0      1

      """
  })
}

test "a plank that's centered on the pith is listed at its average angle" with scenarios {
  with_tool(() => {
    plank = "cut left at 50\ncut right at 50\ncut top at 12.5\nsaw top 25"
    expect tally_of(meter_log, plank) == """
      pine, 30 years, 1000 mm long: 1 board and 0 slabs with a 3 mm kerf
      board  thick  angle  sawn     clear  between  sound  loose
          1     25     70  quarter   1000   0-1000      0      0

      """
  })
}

test "a piece that only nicks a limb's swelling is a slab" with scenarios {
  with_tool(() => {
    limb = "{meter_log}\nbranch at 500 facing 0 diameter 60 rise 0"
    outside = "cut left at 50\ncut right at 50\ncut top at 160\nsaw top 25\nsaw top 10"
    expect tally_of(limb, outside) == """
      pine, 30 years, 1000 mm long: 1 board and 1 slab with a 3 mm kerf
      board  thick  angle  sawn  clear  between  sound  loose
          1     10     10  flat    474    0-474      1      0

      """
  })
}

test "300 mm of wood makes a board, and any less doesn't" with scenarios {
  with_tool(() => {
    tapered = "length 1000\ntaper 100\n{even_rings}"
    expect tally_of(tapered, "{narrow_cant}\ncut top at 139\nsaw top 25") == """
      pine, 30 years, 1000 mm long: 1 board and 0 slabs with a 3 mm kerf
      board  thick  angle  sawn  clear  between  sound  loose
          1     25      5  flat    300    0-300      0      0

      """

    write_file("cuts", "{narrow_cant}\ncut top at 139.3\nsaw top 25")
    expect run_command("tree cuts out.ppm --scale 0.2")
      == CommandResult { exit_code: 1, stderr: "grain: cuts: these cuts make no boards\n" }
  })
}

test "in a short log, wood along half of its length makes a board" with scenarios {
  with_tool(() => {
    short = "length 200\ntaper 100\n{even_rings}"
    expect tally_of(short, "kerf 0\n{narrow_cant}\ncut top at 153\nsaw top 5 x 2") == """
      pine, 30 years, 200 mm long: 1 board and 1 slab with a 0 mm kerf
      board  thick  angle  sawn  clear  between  sound  loose
          1      5      5  flat    140    0-140      0      0

      """
  })
}

test "the stretches at the two ends of a bowed log don't add up" with scenarios {
  with_tool(() => {
    bowed = "length 3000\ntaper 0\nlean 20 toward 180\n{even_rings}"
    expect tally_of(bowed, "{narrow_cant}\ncut top at 79\nsaw top 10 x 2") == """
      pine, 30 years, 3000 mm long: 1 board and 1 slab with a 3 mm kerf
      board  thick  angle  sawn  clear  between  sound  loose
          1     10      5  flat    430    0-430      0      0

      """
  })
}

test "knots don't break a board's stretch of wood, sound or loose" with scenarios {
  with_tool(() => {
    knotty = """
      length 700
      taper 0
      {even_rings}
      branch at 220 facing 0 diameter 30 rise 0
      branch at 440 facing 0 diameter 30 rise 0 died 10
      """

    expect tally_of(knotty, "{narrow_cant}\ncut top at 130\nsaw top 25") == """
      pine, 30 years, 700 mm long: 1 board and 0 slabs with a 3 mm kerf
      board  thick  angle  sawn  clear  between  sound  loose
          1     25      5  flat    245  455-700      1      1

      """
  })
}
