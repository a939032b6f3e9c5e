// How the log lies on the carriage, and how much room it takes there.
import ./grain { Grain }
import ./mill { Block, Side }
import ./script { Bearing }
import ./space { Vec2, Vec3 }
import ./units { Mm }

// The log has been rolled `turn` degrees clockwise, and `bounds` holds all of its wood.
pub data Carriage { turn: Bearing, bounds: Block }

pub fn Carriage.new(grain: Grain, turn: Bearing) -> Carriage {
  outline = outline_of(grain)
  Carriage {
    turn,
    bounds: Block {
      top: farthest(outline, direction(:top, turn)),
      right: farthest(outline, direction(:right, turn)),
      bottom: farthest(outline, direction(:bottom, turn)),
      left: farthest(outline, direction(:left, turn)),
    },
  }
}

// The direction in the log that faces one side of the carriage.
pub fn Carriage.toward(self, side: Side) -> Vec2 { direction(side, @turn) }

fn direction(side: Side, turn: Bearing) -> Vec2 { space.toward(F64(side.bearing - turn)) }

fn farthest(outline: [Vec2], toward: Vec2) -> Mm {
  var most = 0.0
  for point in outline { most = max(most, point.dot(toward)) }

  // The margin covers the waves in the bark between the points of the outline.
  Mm.units(100 * ((most * 1.01 + 2).ceil().to_int() else panic("the log has a finite size")))
}

// Points on the bark, seen from the base: all around the trunk, and on each branch's swelling.
fn outline_of(grain: Grain) -> List<Vec2> {
  var points = List<Vec2>()
  levels = (grain.trunk.length / 150).ceil().to_int() else panic("the log has a finite length")
  for level in 0..=levels {
    height = grain.trunk.length * (F64(level) / F64(levels))
    for bearing in 0..360 by 10 {
      points.push(bark_toward(grain, height, space.toward(F64(bearing))))
    }
  }

  for knot in grain.knots {
    exit = knot.axis_at(knot.reach_of(grain.depth_of_surface(), grain.trunk))
    height = min(exit.z, grain.trunk.length)
    for beside in -2..=2 {
      aim = exit.xy() + knot.outward.perpendicular() * (knot.full_radius * F64(beside) / 2)
      points.push(
        bark_toward(grain, height, (aim - grain.trunk.pith_at(height)).normalize_or_zero())
      )
    }
  }

  points
}

fn bark_toward(grain: Grain, height: F64, outward: Vec2) -> Vec2 {
  pith = grain.trunk.pith_at(height)
  distance = space.crossing(out => {
    grain.depth_at(Vec3.of(pith + outward * out, height)) > grain.depth_of_surface()
  })

  pith + outward * distance
}
