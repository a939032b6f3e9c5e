import ./eye
import ./forest
import ./samples { SampleTree, grown }
import ./tree { Seed }

// Counts rings by eye: each one ends where the wood turns suddenly from dark to light, or at the
// end of the strip. The first few pixels are the pith, which is dark too.
fn rings_seen(strip: Picture, skipped: Int) -> Int {
  light = List.filled_by(strip.width, x => {
    List.filled_by(strip.height, y => Int(strip.at(x, y).be_bytes()[2])).sum()
  })

  1 + List
    .filled_by(strip.width - skipped - 1, x => x + skipped)
    .count(x => light[x + 1] * 100 > light[x] * 115)
}

fn rings_in_core(painter: Painter) -> Int {
  rings = painter.grain.tree.rings
  strips_of(rings).sum(years => {
    rings_seen(
      strip_of(years, painter, 3),
      if years[0] == 1 { ring_pixels(rings, 1) / 2 } else { 0 },
    )
  })
}

test "the core shows one dark band for each year" (sample: SampleTree) {
  expect rings_in_core(Painter(sample.grain())) == 12
}

test "in the core of a tree of any age and shape, a ring begins just where each year does" (
  seed: Seed,
) {
  painter = Painter(forest.grown(seed))
  rings = painter.grain.tree.rings
  years = strips_of(rings).flat_map(strip => strip)
  expect years == List.filled_by(rings.years(), index => index + 1)

  // This is a row of the core, and the depth in the middle of each of its pixels.
  strip = strip_of(years, painter, 1)
  depths = years.flat_map(year => {
    (inner, outer) = (rings.depth_after(year - 1), rings.depth_after(year))
    pixels = ring_pixels(rings, year)
    List.filled_by(pixels, x => space.mix(inner, outer, (F64(x) + 0.5) / F64(pixels)))
  })

  heart_years = rings.years() - painter.grain.tree.species.sapwood_years
  var seen = 1
  for x in eye.ring_starts(List.filled_by(strip.width, x => strip.at(x, 0)), 0) {
    // Each pixel's place is found to a thousandth of a millimeter, and a lean can double that.
    if depths[x - 1] < rings.depth_after(seen) < depths[x] + 0.002 {
      seen += 1
      continue
    }

    // The wood also turns paler where the pith ends, and where the heartwood fades.
    ends_pith = seen == 1 and strip.at(x - 1, 0) == strip.at(0, 0)
    ends_heart =
      heart_years > 0 and depths[x - 1] - 7 < rings.depth_after(heart_years) < depths[x] + 7
    expect ends_pith or ends_heart
  }

  expect seen == rings.years()
}

test "an old tree's core goes on over several strips, and loses no ring" {
  painter = Painter(grown("length 100\nyears 20 good\nrings 0.05 0.05\nyears 600 lean"))
  expect strips_of(painter.grain.tree.rings).size == 3
  expect rings_in_core(painter) == 622
}
