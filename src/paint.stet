// The color of the log at any place, and pictures of flat surfaces through it.
import shading { Rgb, srgb }
import ./grain { Grain, KnotWood, Wood }
import ./noise { Noise }
import ./picture { Color, Picture }
import ./space { Vec3, ease }

// What shows where there's no log.
pub const backdrop: Color = 0x23282d

const bark_color = srgb(0x5a4030)
const pith_color = srgb(0x5e3a20)
const dead_wood_color = srgb(0x4d3b2c)
const trapped_bark_color = srgb(0x150e0a)

pub type Painter {
  pub readonly grain: Grain,
  backdrop: Rgb,
  sapwood: Rgb,
  heartwood: Rgb,
  latewood: Rgb,
  knot: Rgb,
  heartwood_depth: F64?,  // A young tree has no heartwood.
  pith_radius: F64,
  fibers: Noise,
  streaks: Noise,
  rays: Noise,
}

pub fn Painter.new(take grain: Grain) -> Painter {
  tree = grain.tree
  heartwood_years = tree.rings.years() - tree.species.sapwood_years
  Painter {
    backdrop: srgb(backdrop),
    sapwood: srgb(tree.species.sapwood),
    heartwood: srgb(tree.species.heartwood),
    latewood: srgb(tree.species.latewood),
    knot: srgb(tree.species.knot),
    heartwood_depth: if heartwood_years > 0 {
      tree.rings.depth_after(heartwood_years)
    } else {
      none
    },
    pith_radius: min(1.6, tree.rings.depth_after(1) * 0.3),  // It mustn't hide the first ring.
    fibers: Noise(tree.seed, 5),
    streaks: Noise(tree.seed, 6),
    rays: Noise(tree.seed, 7),
    grain,
  }
}

// A flat rectangle of pixels in the log. `right` and `down` are each one pixel's step.
pub data View { top_left: Vec3, right: Vec3, down: Vec3, width: Size, height: Size }

pub fn View.place(self, column: F64, row: F64) -> Vec3 { @top_left + @right * column + @down * row }

// The corner between pixels that's nearest to a place, seen from the base.
pub fn View.pixel_of(self, place: Vec3) -> (Int, Int) {
  offset = place - @top_left
  x = offset.dot(@right) / @right.length_squared()
  y = offset.dot(@down) / @down.length_squared()
  (x.round().to_int_clamped(0, @width), y.round().to_int_clamped(0, @height))
}

// Where each pixel is sampled. No two share a row or a column, which keeps fine rings smooth.
const samples: [(F64, F64); 4] = [(0.375, 0.125), (0.875, 0.375), (0.625, 0.875), (0.125, 0.625)]

pub fn Painter.picture(self, view: View) -> Picture {
  Picture.of(view.width, view.height, (column, row) => {
    var light = shading.black
    for (x, y) in samples {
      light += @color_at(view.place(F64(column) + x, F64(row) + y))
    }

    to_color(light / F32(samples.size))
  })
}

pub fn Painter.pixel_at(self, place: Vec3) -> Color { to_color(@color_at(place)) }

fn to_color(light: Rgb) -> Color {
  [red, green, blue, _] = light.opaque().to_packed().le_bytes()
  (u32(red) << 16) | (u32(green) << 8) | u32(blue)
}

fn Painter.color_at(self, place: Vec3) -> Rgb {
  match @grain.at(place) {
    :air => @backdrop
    :bark(furrow) => dim(bark_color, 1.15 - 0.55 * furrow)
    :wood(wood) => @wood_color(place, wood)
    :knot(knot) => @knot_color(place, knot)
  }
}

fn Painter.wood_color(self, place: Vec3, wood: Wood) -> Rgb {
  offset = @grain.trunk.offset_from_pith(place)
  if offset.length() < @pith_radius { return pith_color }

  // Both follow the depth, so they bend wherever the rings do.
  fiber = @fibers.at(place.x * 0.8, place.y * 0.8, wood.depth * 0.7 + place.z / 60)
  streak = @streaks.at(wood.depth / 9, (place.x + place.y) / 70, place.z / 500)

  heart = if @heartwood_depth is some(edge) {
    ease(edge + 4, edge - 4, wood.depth + 3 * streak)
  } else {
    0.0
  }

  resin = 0.5 * ease(0, 16, wood.bend)
  earlywood = blend(blend(@sapwood, @heartwood, heart), @knot, resin)
  late = @latewood_share(offset.normalize_or_zero(), wood.season.progress + 0.07 * fiber)

  // A ray only thins the dark band that it crosses, so that the ring can still be counted.
  ray = @ray_share(place, offset)
  ringed = blend(earlywood, earlywood * @latewood, late * (1 - 0.35 * ray))
  dim(ringed, 0.96 + 0.07 * fiber + 0.08 * streak + 0.2 * ray)
}

// Wood darkens through the season. Under a leaning conifer it does so early: that's compression
// wood.
fn Painter.latewood_share(self, outward: space.Vec2, progress: F64) -> F64 {
  compression = if @grain.tree.species.is_conifer {
    max(@grain.trunk.lean.dot(outward), 0)
  } else {
    0.0
  }

  0.15 * progress + 0.85 * ease(0.55 - compression, 0.88 - 0.5 * compression, progress)
}

// Rays are thin ribbons that run out from the pith, so only a quarter-sawn face shows their sides.
fn Painter.ray_share(self, place: Vec3, offset: space.Vec2) -> F64 {
  strength = @grain.tree.species.rays
  if strength == 0 { return 0 }

  ray = @rays.at(offset.y.atan2(offset.x) * 150, offset.length() / 22, place.z / 7)
  strength * ease(0.35, 0.5, ray)
}

// A sound knot blends into the wood around it. A loose one is grayer, and ringed by its own bark.
fn Painter.knot_color(self, place: Vec3, found: KnotWood) -> Rgb {
  mottle = @fibers.at(place.x / 2.5, place.y / 2.5, place.z / 2.5)
  from_edge = found.radius - found.from_axis
  if found.condition == :loose and from_edge < min(1.7 + 0.6 * mottle, found.radius * 0.4) {
    return trapped_bark_color
  }

  depth = @grain.knots[found.knot].depth_in_branch(found.from_axis)
  late = if @grain.tree.rings.season_at(depth) is some(season) {
    ease(0.4, 0.9, season.progress)
  } else {
    1.0
  }

  // A branch's rings are mostly finer than a pixel, but resin darkens them in bands that do show.
  band = @streaks.at(found.from_axis / 1.7 + 0.35 * mottle, F64(found.knot) + 0.5, 0.5)
  body = match found.condition {
    :sound => dim(@knot, 1.3 - 0.65 * ease(0.45, 1, found.from_axis / found.radius))
    :loose => blend(@knot, dead_wood_color, 0.65)
  }

  blend(
    dim(body, 1.05 - 0.35 * late + 0.2 * mottle + 0.5 * band),
    dim(pith_color, 0.6),
    ease(1.6, 0.4, found.from_axis),
  )
}

fn blend(from: Rgb, to: Rgb, part: F64) -> Rgb { from.mix(to, F32(part)) }

fn dim(color: Rgb, brightness: F64) -> Rgb { color * F32(brightness) }
