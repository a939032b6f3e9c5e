// Stretches of a board's length, in whole millimeters above the base.

pub data Span { from: Size, to: Size } where from <= to

pub fn Span.length(self) -> Int { @to - @from }

spec fn is_clear(from: Int, to: Int, flaws: [Span]) -> Bool {
  every flaw in flaws { flaw.to <= from or to <= flaw.from }
}

// Returns the longest stretch of a board that misses every flaw, such as a knot. It's empty if
// there's none.
pub fn longest_clear(whole: Span, flaws: [Span]) -> Span {
  require flaws.all(flaw => whole.from <= flaw.from and flaw.to <= whole.to)
  claim whole.from <= result.from and result.to <= whole.to
  claim is_clear(result.from, result.to, flaws)
  claim every from in whole.from..=whole.to {
    every to in from..=whole.to {
      if is_clear(from, to, flaws) { to - from <= result.to - result.from }
    }
  }

  var best = Span { from: whole.from, to: whole.from }, start: Size = whole.from
  in_order = flaws.sorted_by(each => each.from)
  for index, flaw in in_order {
    // The best so far is clear, the flaws so far end by `start`, and no clear stretch that begins
    // before `start` is longer.
    invariant whole.from <= start <= whole.to and whole.from <= best.from and best.to <= whole.to
    invariant is_clear(best.from, best.to, flaws)
    invariant every passed in in_order[..index] { passed.to <= start }
    invariant every from in whole.from..start {
      every to in from..=whole.to {
        if is_clear(from, to, flaws) { to - from <= best.length() }
      }
    }

    if flaw.from - start > best.length() { best = Span { from: start, to: flaw.from } }
    start = max(start, flaw.to)
  }

  if whole.to - start > best.length() { Span { from: start, to: whole.to } } else { best }
}

test "flaws may be in any order, and overlap" {
  flaws = [Span { from: 70, to: 75 }, Span { from: 10, to: 40 }, Span { from: 15, to: 20 }]
  expect longest_clear(Span { from: 0, to: 100 }, flaws) == Span { from: 40, to: 70 }
  expect longest_clear(Span { from: 0, to: 106 }, flaws) == Span { from: 75, to: 106 }
  expect longest_clear(Span { from: 0, to: 100 }, []) == Span { from: 0, to: 100 }
  expect longest_clear(Span { from: 0, to: 100 }, [Span { from: 0, to: 100 }]).length() == 0
}

test "a trimmed board is only clear between its own ends" {
  whole = Span { from: 60, to: 100 }
  expect longest_clear(whole, [Span { from: 70, to: 75 }]) == Span { from: 75, to: 100 }
  expect longest_clear(whole, [whole]) == Span { from: 60, to: 60 }
}
