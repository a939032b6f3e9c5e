import ./cuts { complaint, sawn }
import ./samples { grown, sawing_of }

test "kerf and turn are refused after the first cut, or a second time" {
  expect complaint(each("cut top at 0\nturn 5", "kerf 2\nkerf 3"))
    == "2: kerf and turn are given once, before the first cut"
}

test "a length that's too exact is refused for that, and not for its range" {
  expect complaint("kerf 3.175")
    == "1: expected a kerf with at most two decimal places, but found '3.175'"
}

test "edge and trim go before the first cut, in any order with kerf and turn" {
  cuts = "cut left at 52\ncut right at 52\ncut top at 10\nsaw top 20"
  sawing = sawn("edge 20 50\nturn 5\ntrim 160\nkerf 4\n{cuts}")
  expect sawing.boards.map(board => (board.width(), board.trimmed_to?.to)) == [(50, 480), (50, 480)]
  expect sawn("trim 160\nkerf 4\nturn 5\nedge 50 20 50\n{cuts}") == sawing
  expect complaint(each("cut top at 0\nedge 50", "edge 50\nedge 60", "trim 10\ntrim 20\nedge 50"))
    == "2: edge and trim are given once, before the first cut"
  expect complaint("kerf 2\ntrim 300\n{cuts}")
    == "2: trim needs stock widths, such as 'edge 100 150'"
}

test "edged lengths are multiples of 100 unless the file says otherwise" {
  sawing = sawing_of("edge 50\ncut top at 10\nsaw top 20", grown("length 799\nrings 40"))
  expect sawing.boards.map(board => board.trimmed_to?.to) == [700]
}

test "widths and trims that are out of range are refused" {
  (width, trim) = each(("19", "0"), ("2001", "30010"), ("50.5", "105"), ("wide", "10.5"))
  expect complaint("edge 50 {width}")
    == "1: expected a width in whole millimeters from 20 to 2000, but found '{width}'"
  expect complaint("edge 50\ntrim {trim}")
    == "2: expected a multiple of 10 from 10 to 30000, but found '{trim}'"
  expect complaint("edge").ends_with("but the line ended")
  expect complaint("edge {"50 ".repeat(13)}") == "1: edge takes at most 12 widths"

  cuts = "cut top at 10\nsaw top 20"
  expect complaint("edge 20 {"2000 ".repeat(11)}\ntrim 10\n{cuts}") == "nothing"
  expect complaint("edge 20\ntrim 30000\n{cuts}") == "these cuts make no boards"
}

test "pins goes anywhere before the first cut, once, and the same boards are cut" {
  var lines: List<Text> = [
    "kerf 4",
    "turn 5",
    each("", "edge 20 50\ntrim 160"),
    "cut top at 10\nsaw top 20",
  ]
  without = sawn(lines.join("\n"))
  lines.insert(each(0..4), "pins 5.25")
  pinned = sawn(lines.join("\n"))
  expect without.pins is none and pinned.pins == PinLimit(5.25)
  expect (pinned.carriage, pinned.kerf, pinned.boards, pinned.slabs)
    == (without.carriage, without.kerf, without.boards, without.slabs)
  expect complaint(each("cut top at 0\npins 6", "pins 6\npins 6"))
    == "2: pins is given once, before the first cut"
}

test "a pin limit is from 1 to 20 mm, and any other is refused with that range" {
  expected = "1: expected a diameter from 1 to 20 mm with at most two decimal places"
  for limit in ["0.99", "20.01", "-6", "6.125", "small", "nan", "99999999999999999999"] {
    expect complaint("pins {limit}") == "{expected}, but found '{limit}'"
  }

  expect complaint("pins") == "{expected}, but the line ended"
  expect complaint("pins 6 8") == "1: expected the end of the line, but found '8'"
  expect complaint("pins {each(1, 20)}\ncut top at 10\nsaw top 20") == "nothing"
}
