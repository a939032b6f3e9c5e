fn grown(widths: [RingWidth]) -> Rings {
  var rings = Rings.new()
  for width in widths { rings.grow_year(width) }
  rings
}

test "an edge belongs to the ring outside it" {
  rings = grown([2, 0.5, 3])
  expect rings.year_at(0) == 1
  expect rings.year_at(1.99) == 1
  expect rings.year_at(2) == 2
  expect rings.year_at(2.5) == 3
  expect rings.year_at(5.5) is none
  expect rings.year_at(-0.01) is none
}

test "the middle of each ring is the middle of its year" (widths: List<RingWidth>) {
  rings = grown(widths)
  var start = 0.0
  for index, width in widths {
    season = rings.season_at(start + units.to_float(width) / 2) else panic("it's in the wood")
    expect season.year == index + 1
    expect season.progress.is_near(0.5, 0.000001)
    start += units.to_float(width)
  }

  expect rings.season_at(start + 0.001) is none
}
