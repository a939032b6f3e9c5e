// How the log lies on the carriage, and how much room it takes there.
import ./grain { Grain }
import ./mill { Block, Side }
import ./script { Bearing }
import ./space { Vec2, Vec3 }
import ./units { Mm }

// The log has been rolled `turn` degrees clockwise, and `bounds` holds all of its wood.
pub data Carriage { turn: Bearing, bounds: Block }

pub fn Carriage.new(grain: Grain, turn: Bearing) -> Carriage {
  outline = outline_of(grain) + around_thick_knots(grain)
  Carriage {
    turn,
    bounds: Block {
      top: farthest(outline, direction(:top, turn)),
      right: farthest(outline, direction(:right, turn)),
      bottom: farthest(outline, direction(:bottom, turn)),
      left: farthest(outline, direction(:left, turn)),
    },
  }
}

// The width of a square that holds the log, and so any piece of it.
pub fn Carriage.breadth(self) -> Mm { max(@bounds.thickness(:top), @bounds.thickness(:left)) }

// The direction in the log that faces one side of the carriage.
pub fn Carriage.toward(self, side: Side) -> Vec2 { direction(side, @turn) }

fn direction(side: Side, turn: Bearing) -> Vec2 { space.toward(F64(side.bearing - turn)) }

fn farthest(outline: [Vec2], toward: Vec2) -> Mm {
  var most = 0.0
  for point in outline { most = max(most, point.dot(toward)) }

  // The margin covers the waves in the bark between the points of the outline.
  Mm.units(100 * ((most * 1.01 + 2).ceil().to_int() else panic("the log has a finite size")))
}

// Points on the bark, seen from the base: all around the trunk, and on each branch's swelling.
fn outline_of(grain: Grain) -> List<Vec2> {
  var points = List<Vec2>()

  // Even the shortest log is measured in the middle, where it bows the most.
  levels =
    max(grain.trunk.length / 150, 2).ceil().to_int() else panic("the log has a finite length")
  for level in 0..=levels {
    height = grain.trunk.length * (F64(level) / F64(levels))
    for bearing in 0..360 by 10 {
      points.push(bark_toward(grain, height, space.toward(F64(bearing))))
    }
  }

  for knot in grain.knots {
    exit = knot.axis_at(knot.reach_of(grain.depth_of_surface(), grain.trunk))
    height = min(exit.z, grain.trunk.length)
    for beside in -2..=2 {
      aim = exit.xy() + knot.outward.perpendicular() * (knot.full_radius * F64(beside) / 2)
      points.push(
        bark_toward(grain, height, (aim - grain.trunk.pith_at(height)).normalize_or_zero())
      )
    }
  }

  points
}

const girth_step = 20.0

// Thick branches swell the trunk far from where they come out of it, most of all if they're
// crowded. These are points on the wood all around the trunk, at the heights that such knots pass
// through.
fn around_thick_knots(grain: Grain) -> List<Vec2> {
  radius = units.to_float(grain.tree.rings.radius())
  thick = grain.knots.filter(knot => knot.full_radius > radius / 4)
  var points = List<Vec2>(), height = 0.0
  while height <= grain.trunk.length {
    is_swollen = thick.any(knot => {
      spread = 2 * knot.branch.half_height()
      knot.origin.z - spread < height < knot.axis_at(knot.fades_from).z + spread
    })

    if is_swollen {
      for bearing in 0..360 by 10 {
        points.push(point_at_depth(radius, grain, height, space.toward(F64(bearing))))
      }
    }

    height += girth_step
  }

  points
}

fn bark_toward(grain: Grain, height: F64, outward: Vec2) -> Vec2 {
  point_at_depth(grain.depth_of_surface(), grain, height, outward)
}

fn point_at_depth(depth: F64, grain: Grain, height: F64, outward: Vec2) -> Vec2 {
  pith = grain.trunk.pith_at(height)
  distance = space.crossing(out => grain.depth_at(Vec3.of(pith + outward * out, height)) > depth)
  pith + outward * distance
}
