import ./samples { SampleTree, grown }

// Counts rings by eye: each one ends where the wood turns suddenly from dark to light, or at the
// end of the strip. The first few pixels are the pith, which is dark too.
fn rings_seen(strip: Picture, skipped: Int) -> Int {
  light = List.filled_by(strip.width, x => {
    List.filled_by(strip.height, y => Int(strip.at(x, y).be_bytes()[2])).sum()
  })

  1 + List
    .filled_by(strip.width - skipped - 1, x => x + skipped)
    .count(x => light[x + 1] * 100 > light[x] * 115)
}

fn rings_in_core(painter: Painter) -> Int {
  rings = painter.grain.tree.rings
  strips_of(rings).sum(years => {
    rings_seen(
      strip_of(years, painter, 3),
      if years[0] == 1 { ring_pixels(rings, 1) / 2 } else { 0 },
    )
  })
}

test "the core shows one dark band for each year" (sample: SampleTree) {
  expect rings_in_core(Painter(sample.grain())) == 12
}

test "an old tree's core goes on over several strips, and loses no ring" {
  painter = Painter(grown("length 100\nyears 20 good\nrings 0.05 0.05\nyears 600 lean"))
  expect strips_of(painter.grain.tree.rings).size == 3
  expect rings_in_core(painter) == 622
}
