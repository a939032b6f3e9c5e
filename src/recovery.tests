import ./samples { grades_of, grown }

fn lines_for(tree_text: Str, cuts_text: Str) -> List<Text> {
  grain = grown(tree_text)
  lines(grain.tree, grades_of(cuts_text, grain))
}

const cant = "cut left at 50\ncut right at 50\ncut top at 10"

test "diameters are printed with halves up, and the volume doesn't use the rounded ones" {
  // This cone holds 31.07 liters. One of 201 and 199 mm would hold 31.23.
  expect lines_for("length 994\ntaper 2.01\nrings 50 50 0.25", "edge 100\n{cant}\nsaw top 20")[0]
    == "log: 201 mm at the base and 199 at the top, 31.1 liters"
  expect lines_for("length 1000\ntaper 2.01\nrings 50 50 0.25", "edge 100\n{cant}\nsaw top 20")[0]
    == "log: 201 mm at the base and 198 at the top, 31.3 liters"
}

test "boards are added up exactly, and then printed with halves up" {
  (saw, expected) = each(
    ("11.5", "1.2 liters, 4% of the log"),
    ("11.49", "1.1 liters, 4% of the log"),
    ("1.45 x 10", "1.5 liters, 5% of the log"),
    ("1.4", "0.1 liters, 0% of the log"),
  )

  expect lines_for("length 1000\ntaper 0\nrings 50 50", "edge 100\n{cant}\nsaw top {saw}")[1..]
    == ["boards: {expected}", "clear: {expected}"]
}
