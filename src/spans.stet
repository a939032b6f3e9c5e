// Stretches of the log's length, as millimeters above its base. The shape of the wood gives
// Heights, which are floats. What's sawn, tallied or proved is a Span, which is whole and so is
// exact.
import ./space

pub data Heights { low: F64, high: F64 }

// Where a search starts from, before it adds what it finds.
pub const no_heights = Heights { low: F64.infinity(), high: 0 }

pub fn Heights.length(self) -> F64 { @high - @low }

pub fn Heights.holds(self, height: F64) -> Bool { @low <= height <= @high }

pub fn Heights.holds_all(self, other: Heights) -> Bool { @low <= other.low and other.high <= @high }

pub fn Heights.meets(self, other: Heights) -> Bool { other.low <= @high and @low <= other.high }

// The height that's a share of the way up.
pub fn Heights.at(self, share: F64) -> F64 { space.mix(@low, @high, share) }

pub fn Heights.add(edit self, other: Heights) {
  @low = min(@low, other.low)
  @high = max(@high, other.high)
}

pub fn Heights.rounded_outward(self) -> Heights {
  Heights { low: @low.floor(), high: @high.ceil() }
}

// Keeps both heights between some ends, and rounds them down.
pub fn Heights.span_within(self, ends: Heights) -> Span {
  Span { from: whole_mm(@low, ends), to: whole_mm(@high, ends) }
}

fn whole_mm(height: F64, ends: Heights) -> Size {
  height.clamp(ends.low, ends.high).floor().to_int(0) else panic("a height is a finite number")
}

pub data Span { from: Size, to: Size } where from <= to

pub fn Span.length(self) -> Int { @to - @from }

pub fn Span.heights(self) -> Heights { Heights { low: F64(@from), high: F64(@to) } }

spec fn is_clear(from: Int, to: Int, flaws: [Span]) -> Bool {
  every flaw in flaws { flaw.to <= from or to <= flaw.from }
}

// Returns the longest stretch of a board that misses every flaw, such as a knot. It's empty if
// there's none.
pub fn longest_clear(whole: Span, flaws: [Span]) -> Span {
  require flaws.all(flaw => whole.from <= flaw.from and flaw.to <= whole.to)
  claim whole.from <= result.from and result.to <= whole.to
  claim is_clear(result.from, result.to, flaws)
  claim every from in whole.from..=whole.to {
    every to in from..=whole.to {
      if is_clear(from, to, flaws) { to - from <= result.to - result.from }
    }
  }

  var best = Span { from: whole.from, to: whole.from }, start: Size = whole.from
  in_order = flaws.sorted_by(each => each.from)
  for index, flaw in in_order {
    // The best so far is clear, the flaws so far end by `start`, and no clear stretch that begins
    // before `start` is longer.
    invariant whole.from <= start <= whole.to and whole.from <= best.from and best.to <= whole.to
    invariant is_clear(best.from, best.to, flaws)
    invariant every passed in in_order[..index] { passed.to <= start }
    invariant every from in whole.from..start {
      every to in from..=whole.to {
        if is_clear(from, to, flaws) { to - from <= best.length() }
      }
    }

    if flaw.from - start > best.length() { best = Span { from: start, to: flaw.from } }
    start = max(start, flaw.to)
  }

  if whole.to - start > best.length() { Span { from: start, to: whole.to } } else { best }
}

test "flaws may be in any order, and overlap" {
  flaws = [Span { from: 70, to: 75 }, Span { from: 10, to: 40 }, Span { from: 15, to: 20 }]
  expect longest_clear(Span { from: 0, to: 100 }, flaws) == Span { from: 40, to: 70 }
  expect longest_clear(Span { from: 0, to: 106 }, flaws) == Span { from: 75, to: 106 }
  expect longest_clear(Span { from: 0, to: 100 }, []) == Span { from: 0, to: 100 }
  expect longest_clear(Span { from: 0, to: 100 }, [Span { from: 0, to: 100 }]).length() == 0
}

test "a trimmed board is only clear between its own ends" {
  whole = Span { from: 60, to: 100 }
  expect longest_clear(whole, [Span { from: 70, to: 75 }]) == Span { from: 75, to: 100 }
  expect longest_clear(whole, [whole]) == Span { from: 60, to: 60 }
}
