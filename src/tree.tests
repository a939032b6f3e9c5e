// Says what's wrong with a description.
fn complaint(text: Str) -> Text {
  _ = parse(text) catch e {
    return if e.line is some(line) { "{line}: {e.message}" } else { e.message }
  }

  "nothing"
}

test "reads a description" {
  tree = parse("species oak\nlength 2400\ntaper 2.5\nlean 6 toward 90\nrings 4 0.75\nrings 2")
  expect tree.species == :oak and tree.length == 2400 and tree.taper == 2.5
  expect tree.lean == Lean { degrees: 6, toward: 90 }
  expect tree.rings.edges == [0, 4, 4.75, 6.75]
}

test "any good year beats any fair one, and any fair year beats any lean one" (seed: Seed) {
  edges = parse("length 500\nyears 9 good\nyears 9 lean\nyears 9 fair\nseed {seed}").rings.edges
  expect edges.size == 28
  widths = List.filled_by(27, index => edges[index + 1] - edges[index])
  expect widths[..9].all(good => widths[18..].all(fair => good >= fair))
  expect widths[18..].all(fair => widths[9..18].all(lean => fair > lean))
}

test "a mistake in a statement is reported with its line" {
  expect complaint("length 900\nspecies teak")
    == "2: expected one of pine, larch, oak, cherry, walnut, but found 'teak'"
  expect complaint("length 99") == "1: expected a length from 100 to 30000 mm, but found '99'"
  expect complaint("length 900 mm") == "1: expected the end of the line, but found 'mm'"
  expect complaint("length 900\nlength 800") == "2: 'length' was already given"
  expect complaint("lean 5") == "1: expected 'toward', but the line ended"
  expect complaint("rings 2 0") == "1: expected a ring's width from 0.05 to 50 mm, but found '0'"
  expect complaint("years 5000 lean\nrings 1") == "2: a tree can't be more than 5000 years old"
}

test "a tree that can't make a log is refused" {
  expect complaint("") == "the log needs a length, such as 'length 2400'"
  expect complaint("length 900") == "the tree needs some years, such as 'years 30 fair'"
  expect complaint("length 900\nyears 2000 good") == "the rings add up to more than 6000 mm"
  expect complaint("length 1000\ntaper 10\nrings 5")
    == "the tree tapers to nothing before the top of the log"
  expect complaint("length 999\ntaper 10\nrings 5") == "nothing"
}

// It grows 3 mm each year and loses 6 mm of radius in each meter, so it rises half a meter a year.
const steady_tree = "length 2000\ntaper 12\nrings 3 3 3 3 3 3 3 3 3 3\n"

test "a branch is born when the tree reaches its height, unless it's said to be later" {
  tree = parse(
    steady_tree + """
      branch at 1200 facing 45 diameter 20
      branch at 1200 facing 90 diameter 8.5 rise 0 born 5 died 7 shed 9
      """
  )

  expect tree.branches == [
    Branch { height: 1200, facing: 45, rise: 20, diameter: 20, born: 3, died: none, shed: none },
    Branch { height: 1200, facing: 90, rise: 0, diameter: 8.5, born: 5, died: 7, shed: 9 },
  ]
}

test "a whorl's branches are evenly spaced" {
  tree = parse(steady_tree + "whorl 3 at 700 facing 200 diameter 20")
  expect tree.branches.map(each => each.facing) == [200, 320, 80]
}

fn complaint_about_branch(height: Int, life: Str) -> Text {
  complaint(steady_tree + "branch at {height} facing 0 diameter 20 {life}")
}

test "a branch that the tree couldn't have had is refused" {
  expect complaint_about_branch(2001, "") == "4: the branch is above the top of the log"
  expect complaint_about_branch(10, "")
    == "4: the branch is so low that it would cut through the base of the log"
  expect complaint_about_branch(1200, "born 2") == "4: the tree wasn't that tall until year 3"
  expect complaint_about_branch(1200, "died 2")
    == "4: the branch can't die before it's born, in year 3"
  expect complaint_about_branch(1200, each("shed 5", "died 6 shed 5"))
    == "4: the branch can't be shed before it has died"
  expect complaint_about_branch(1200, each("born 11", "died 11", "died 5 shed 11"))
    == "4: the tree was felled after year 10"
  expect complaint_about_branch(1200, "died 5 born 4")
    == "4: expected rise, born, died or shed, in that order, but found 'born'"
  expect complaint_about_branch(2000, "born 10 died 10 shed 10") == "nothing"
}

test "a tree that comes to a point just at the top of the log is refused" {
  expect complaint("length 3000\ntaper 8.2\nrings 6 6.3\nbranch at 3000 facing 0 diameter 2")
    == "the tree tapers to nothing before the top of the log"
}

type Meters = Int where 1 <= it <= 5
type Tenths = Int where 1 <= it <= 200

test "a height at which the taper has used up a ring exactly is reached in the next year" (
  meters: Meters,
  tenths: Tenths,
) {
  height = 1000 * meters
  one_year = "length {height}\ntaper {Mm.units(10 * tenths)}\nrings {Mm.units(5 * tenths * meters)}"
  expect complaint(one_year) == "the tree tapers to nothing before the top of the log"

  tree = parse("""
    {one_year} 5
    branch at {height - 1}.99 facing 0 diameter 2
    branch at {height} facing 0 diameter 2
    """)

  expect tree.branches.map(each => each.born) == [1, 2]
}
