// Stretches of a board's length, in whole millimeters above the base.

pub data Span { from: Size, to: Size } where from <= to

pub fn Span.length(self) -> Int { @to - @from }

spec fn is_clear(from: Int, to: Int, knots: [Span]) -> Bool {
  every knot in knots { knot.to <= from or to <= knot.from }
}

// Returns the longest stretch of a board that misses every knot. It's empty if there's none.
pub fn longest_clear(length: Size, knots: [Span]) -> Span {
  require knots.all(knot => knot.to <= length)
  claim result.to <= length and is_clear(result.from, result.to, knots)
  claim every from in 0..=length {
    every to in from..=length {
      if is_clear(from, to, knots) { to - from <= result.length() }
    }
  }

  var best = Span { from: 0, to: 0 }, start: Size = 0
  in_order = knots.sorted_by(each => each.from)
  for index, knot in in_order {
    invariant start <= length and best.to <= length and is_clear(best.from, best.to, knots)
    invariant every passed in in_order[..index] { passed.to <= start }
    invariant every from in 0..start {
      every to in from..=length {
        if is_clear(from, to, knots) { to - from <= best.length() }
      }
    }

    if knot.from - start > best.length() { best = Span { from: start, to: knot.from } }
    start = max(start, knot.to)
  }

  if length - start > best.length() { Span { from: start, to: length } } else { best }
}

test "knots may be in any order, and overlap" {
  knots = [Span { from: 70, to: 75 }, Span { from: 10, to: 40 }, Span { from: 15, to: 20 }]
  expect longest_clear(100, knots) == Span { from: 40, to: 70 }
  expect longest_clear(106, knots) == Span { from: 75, to: 106 }
  expect longest_clear(100, []) == Span { from: 0, to: 100 }
  expect longest_clear(100, [Span { from: 0, to: 100 }]).length() == 0
}
