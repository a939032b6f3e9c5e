// Finds things in a picture from its colors alone.
import ./paint { backdrop }
import ./picture { Color, Picture }
import ./space { Vec2 }
import ./style

// Returns where each ring begins, in a line of pixels that runs outward. That's where the wood
// turns suddenly as pale as any before it. A ray thins a dark band too, but never makes it that
// pale.
//
// `blur` is how many pixels at an edge may be a mix of both rings.
pub fn ring_starts(line: [Color], blur: Size) -> List<Int> {
  shades = line.map(paleness)
  var starts = List<Int>(), palest = 0.0
  for x, shade in shades {
    palest = max(palest, shade)
    is_sudden = shades[..x].last_items(1 + blur).any(before => shade > 1.08 * before)
    is_new = starts.last_items(1).all(last => x > last + 2 * blur)
    stays_pale = shades[x..].first_items(2).all(after => after > 0.95 * palest)
    if is_sudden and is_new and stays_pale { starts.push(x) }
  }

  starts
}

// Returns where each ring after the first begins, in a line of pixels across a picture of the base.
// The line runs from the pith, out through the bark.
pub fn starts_on_base(line: [Color]) -> List<Int> {
  first = 1 + (line.find_where(color => color != line[0]) else panic("the pith is all one color"))
  last = line.find_last_where(is_lighter_than_bark) else panic("sapwood is lighter than bark")

  ring_starts(line[first..last], 1).map(start => first + start)
}

// Counts the pale bands from the pith to the bark, even if they're too thin for `starts_on_base`.
// Each step takes in three pixels side by side, since the tip of a ray can mask a single one.
pub fn rings_along(pith: Vec2, outward: Vec2, color_at: fn(Int, Int) -> Color) -> Int {
  var steps = List<List<Color>>()
  while not (steps.last() is some(colors) and colors.has(backdrop)) {
    middle = pith + outward * (F64(steps.size) / 2)
    steps.push([-1.0, 0, 1].map(aside => {
      place = middle + outward.perpendicular() * aside
      color_at(place.x.to_int_clamped(), place.y.to_int_clamped())
    }))
  }

  last = steps.find_last_where(colors => colors.all(is_lighter_than_bark))
    else panic("there's some sapwood")

  pale_bands(steps[..last].map(colors => colors.sum(paleness)))
}

// A dark band is this faint where the heartwood is fading around it.
const least_contrast = 1.025

fn pale_bands(shades: [F64]) -> Int {
  var starts = List<Int>(), is_pale = false, extreme = shades[0], palest = 0.0
  for step, shade in shades {
    palest = max(palest, shade)
    extreme = if is_pale { max(extreme, shade) } else { min(extreme, shade) }

    // Fibers make a broad ring waver as it darkens, but only a new ring turns pale suddenly.
    is_sudden = shades[..step].last_items(5).any(before => shade > 1.04 * max(before, extreme))
    turns = if is_pale {
      least_contrast * shade < extreme
    } else {
      is_sudden and shade > 0.95 * palest
    }

    if not turns { continue }

    is_pale = not is_pale
    extreme = shade

    // A jagged line of pixels can cross the same edge twice.
    if is_pale and starts.last_items(1).all(last => step > last + 2) { starts.push(step) }
  }

  starts.size
}

// Whether some pixels at the end of one ring have a dark band, next to those that begin the next.
pub fn has_dark_band(before: [Color], after: [Color]) -> Bool {
  before.any(dark => after.any(pale => paleness(pale) > least_contrast * paleness(dark)))
}

fn is_lighter_than_bark(color: Color) -> Bool { color.be_bytes()[2] > 0x50 }

// Whether a picture has any wood in it, and not just bark, lettering or the backdrop.
pub fn has_wood(part: Picture) -> Bool {
  List
    .filled_by(part.width * part.height, at => part.at(at % part.width, at / part.width))
    .any(color => { is_lighter_than_bark(color) and paleness(color) < 0.85 })
}

// A board's number as the pattern of cuts shows it, if nothing covers it.
pub fn plate(number: Int) -> Picture { style.label("{number}", style.ink).with_border(3, backdrop) }

// Finds the top left corner of each plate from 1 to `count`, or none for one that can't be read.
pub fn plates_in(pattern: Picture, count: Size) -> List<(Int, Int)?> {
  inked = places_of(Picture.blank(2, 2, style.ink), pattern)
  var found = List.filled<(Int, Int)?>(count, none), unread = copy pattern
  for number in reverse 1..=count {
    part = plate(number)
    (dot_x, dot_y) = places_of(Picture.blank(2, 2, style.ink), part)[0]
    for (x, y) in inked {
      (left, top) = (x - dot_x, y - dot_y)
      is_inside =
        0 <= left <= pattern.width - part.width and 0 <= top <= pattern.height - part.height
      if is_inside and matches_at(part, unread, left, top) {
        expect found[number - 1] is none
        found[number - 1] = (left, top)

        // Its digits are rubbed out, or the 5 of 15 would be read again.
        unread.paste(Picture.blank(part.width, part.height, backdrop), left, top)
      }
    }
  }

  found
}

// Late wood is browner. Fibers and streaks only change the brightness, which this leaves out.
fn paleness(color: Color) -> F64 {
  [_, red, _, blue] = color.be_bytes()
  F64(blue) / F64(red)
}

// Finds where a smaller picture's top left corner is, searching from the left.
pub fn places_of(part: Picture, page: Picture) -> List<(Int, Int)> {
  var places = List<(Int, Int)>()
  for left in 0..=page.width - part.width {
    for top in 0..=page.height - part.height {
      if matches_at(part, page, left, top) { places.push((left, top)) }
    }
  }

  places
}

fn matches_at(part: Picture, page: Picture, left: Int, top: Int) -> Bool {
  // Starting halfway down the gauge rules out most places at once.
  for x in 0..part.width {
    for y in 0..part.height {
      row_from_middle = (y + part.height / 2) % part.height
      if part.at(x, row_from_middle) != page.at(left + x, top + row_from_middle) { return false }
    }
  }

  true
}
