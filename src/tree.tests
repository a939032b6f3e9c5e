// Says what's wrong with a description.
fn complaint(text: Str) -> Text {
  _ = parse(text) catch e {
    return if e.line is some(line) { "{line}: {e.message}" } else { e.message }
  }

  "nothing"
}

test "reads a description" {
  tree = parse("species oak\nlength 2400\ntaper 2.5\nlean 6 toward 90\nrings 4 0.75\nrings 2")
  expect tree.species == :oak and tree.length == 2400 and tree.taper == 2.5
  expect tree.lean == Lean { degrees: 6, toward: 90 }
  expect tree.rings.edges == [0, 4, 4.75, 6.75]
}

test "any good year beats any fair one, and any fair year beats any lean one" (seed: Seed) {
  edges = parse("length 500\nyears 9 good\nyears 9 lean\nyears 9 fair\nseed {seed}").rings.edges
  expect edges.size == 28
  widths = List.filled_by(27, index => edges[index + 1] - edges[index])
  expect widths[..9].all(good => widths[18..].all(fair => good >= fair))
  expect widths[18..].all(fair => widths[9..18].all(lean => fair > lean))
}

test "a mistake in a statement is reported with its line" {
  expect complaint("length 900\nspecies teak")
    == "2: expected one of pine, larch, oak, cherry, walnut, but found 'teak'"
  expect complaint("length 99") == "1: expected a length from 100 to 30000 mm, but found '99'"
  expect complaint("length 900 mm") == "1: expected the end of the line, but found 'mm'"
  expect complaint("length 900\nlength 800") == "2: 'length' was already given"
  expect complaint("lean 5") == "1: expected 'toward', but the line ended"
  expect complaint("rings 2 0") == "1: expected a ring's width from 0.05 to 50 mm, but found '0'"
  expect complaint("years 5000 lean\nrings 1") == "2: a tree can't be more than 5000 years old"
}

test "a tree that can't make a log is refused" {
  expect complaint("") == "the log needs a length, such as 'length 2400'"
  expect complaint("length 900") == "the tree needs some years, such as 'years 30 fair'"
  expect complaint("length 900\nyears 2000 good") == "the rings add up to more than 6000 mm"
  expect complaint("length 1000\ntaper 10\nrings 5")
    == "the tree tapers to nothing before the top of the log"
  expect complaint("length 999\ntaper 10\nrings 5") == "nothing"
}
