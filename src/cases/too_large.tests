// Refusing a picture that could be too large.
import server/scenarios { CommandResult, read_file_bytes, run_command, write_file }
import ../main { refusal_of, with_tool }
import ../mill { Side }
import ./logs { narrow_cant }

test "a scale that's out of range, or makes too large a picture, is refused" with scenarios {
  with_tool(() => {
    refused = run_command("tree cuts out.ppm --scale {each("0", "21", "nan")}")
    expect refused.exit_code == 2 and refused.stderr.contains("--scale")

    write_file("long", "length 6000\nrings 20 20 20 20\n")
    expect run_command("long cuts out.ppm --scale 20") == CommandResult {
      exit_code: 2,
      stderr: "grain: the picture could be over 250 megapixels: lower --scale, or saw fewer boards\n",
    }

    expect read_file_bytes("out.ppm") is none
  })
}

test "a scale that only makes the base too large is refused" with scenarios {
  with_tool(() => {
    write_file("tree", "length 100\nrings 50 50 50 0.05\n")
    write_file("cuts", "{narrow_cant}\ncut top at 10\nsaw top 20")
    expect run_command("tree cuts out.ppm --scale 4") == CommandResult {
      exit_code: 2,
      stderr: "grain: the picture could be over 250 megapixels: lower --scale, or saw fewer boards\n",
    }
  })
}

test "a turned board counts toward the picture's size as it's drawn" with scenarios {
  with_tool(() => {
    // By their narrow sides, these boards would take under 200 megapixels.
    write_file("tree", "length 300\nrings 50 50 50 50")
    write_file("cuts", "edge 20\ncut top at 100\nsaw top 200")
    refused = run_command("tree cuts out.ppm --scale 20")
    expect refused.exit_code == 2 and refused.stderr.contains("megapixels")
  })
}

test "the lines about recovery don't count toward the picture's size until there's a board"
    with scenarios {
  with_tool(() => {
    // At the first scale, those lines would take the base over the limit.
    (log, no_boards) = ("length 100\nrings 50 50 50 0.05", "edge 2000\nsaw top 20")
    expect refusal_of(log, no_boards, "out.ppm --scale 3.76")
      == (1, "grain: cuts: these cuts make no boards\n")
    expect refusal_of(log, no_boards, "out.ppm --scale 3.77").0 == 2
  })
}

type StockWidth = Int where 20 <= it <= 2000

// Edging all of these pieces would take far more than this test's time limit.
test "too large a picture is soon refused, however many pieces there are to edge" (
  side: Side,
  width: StockWidth,
  is_bowed: Bool,
) with scenarios {
  with_tool(() => {
    lean = if is_bowed { 20 } else { 0 }
    write_file("tree", "length 1000\nlean {lean} toward 30\nrings {"50 ".repeat(30)}")
    write_file("cuts", "kerf 0\nedge {width}\nsaw {side.name} 1 x all")
    expect run_command("tree cuts out.ppm --scale 20") == CommandResult {
      exit_code: 2,
      stderr: "grain: the picture could be over 250 megapixels: lower --scale, or saw fewer boards\n",
    }
  })
}
