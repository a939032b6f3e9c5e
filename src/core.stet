// A core sample of the base, from the pith to the bark. A lean year can be thinner than a pixel in
// the view of the whole base, so here every ring is made wide enough to count.
import ./paint { Painter, backdrop }
import ./picture { Picture }
import ./rings { Rings, Year }
import ./space { Vec3 }
import ./style { column, label }

const usual_length = 1560
const longest_strip = 2400
const narrowest_ring = 8
const strip_height = 48

pub fn draw(painter: Painter) -> Picture {
  rings = painter.grain.tree.rings
  count = rings.years().with_noun("ring", "rings")
  var parts: List<Picture> = [label("a core from pith to bark: {count}, with the thinnest widened")]
  for years in strips_of(rings) { parts.push(numbered(years, painter)) }
  column(parts, 12)
}

fn ring_pixels(rings: Rings, year: Year) -> Size {
  require year <= rings.years()

  width = rings.edges[year] - rings.edges[year - 1]
  max(width.units * usual_length / rings.radius().units, narrowest_ring)
}

// Splits the years into strips that fit the page.
fn strips_of(rings: Rings) -> List<List<Year>> {
  var strips = List<List<Year>>(), strip = List<Year>(), length = 0
  for year in 1..=rings.years() {
    if length + ring_pixels(rings, year) > longest_strip {
      strips.push(replace(edit strip, []))
      length = 0
    }

    strip.push(year)
    length += ring_pixels(rings, year)
  }

  strips.push(strip)
  strips
}

// A strip with a tick under the dark band of every tenth year.
fn numbered(years: [Year], painter: Painter) -> Picture {
  wood = strip_of(years, painter, strip_height)
  var strip = Picture.blank(wood.width + 50, strip_height + 26, backdrop), right = 0
  strip.paste(wood, 0, 0)
  for year in years {
    right += ring_pixels(painter.grain.tree.rings, year)
    if year % 10 != 0 { continue }

    strip.paste(Picture.blank(2, 8, style.faint_ink), right - 2, strip_height)
    strip.paste(label("{year}"), right - 2, strip_height + 12)
  }

  strip
}

// Each row of pixels is read from the base itself, along its own line out from the pith.
fn strip_of(years: [Year], painter: Painter, height: Size) -> Picture {
  rings = painter.grain.tree.rings
  depths = years.flat_map(year => {
    pixels = ring_pixels(rings, year)
    List.filled_by(pixels, pixel => {
      space.mix(
        rings.depth_after(year - 1),
        rings.depth_after(year),
        (F64(pixel) + 0.5) / F64(pixels),
      )
    })
  })

  Picture.of(depths.size, height, (x, y) => {
    outward = Vec3.of(space.toward(90 + F64(y) / 20), 0)
    distance = space.crossing(out => painter.grain.depth_at(outward * out) > depths[x])
    painter.pixel_at(outward * distance)
  })
}
