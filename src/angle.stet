// The angle at which a board's rings meet its faces, and what a sawyer calls a board for that.
import ./board { Board }
import ./faces
import ./grain { Grain }
import ./space { Vec3, mix, vec2 }

// What a sawyer would call a board. A wide one may be flat in the middle and quartered at its
// edges, which averages out like a rift-sawn board but looks nothing like one.
pub type Figure = flat | mixed | rift | quarter

table figure(ring_angle: Int, is_partly_flat: Bool) -> Figure {
  0..=29  | _     => :flat
  30..=59 | true  => :mixed
  30..=59 | false => :rift
  _       | _     => :quarter
}

// Returns the average angle, to the nearest 5 degrees, and the board's figure.
pub fn measure(board: Board, grain: Grain) -> (Int, Figure) {
  angles = ring_angles(board, grain)
  average = angles.sum() / F64(angles.size)
  ring_angle = 5 * ((average / 5).round().to_int(0, 18) else panic("a board has some wood"))
  is_partly_flat = angles.count(angle => angle < 15) * 16 > angles.size
  (ring_angle, figure(ring_angle, is_partly_flat))
}

// The angle between the rings and the faces all through a board, leaving out the swirls at knots.
fn ring_angles(board: Board, grain: Grain) -> List<F64> {
  wood_throughout(board, grain).map(place => {
    growth = board.in_section(grain.trunk.growth_direction(place)).abs()
    growth.x.atan2(growth.y).to_degrees()
  })
}

// Returns places that are spread evenly through all of a board's wood. One that's mostly air takes
// more tries. If they all miss, a face still gives some.
fn wood_throughout(board: Board, grain: Grain) -> List<Vec3> {
  (low, high) = (board.low_corner(), board.high_corner())

  // A bowed pole's board is far wider than its wood, so only a strip along the pith is tried. That
  // has the same width at every height, or some wood would count for more.
  width = min(2 * grain.farthest_wood(), high.x - low.x)
  var found = List<Vec3>()
  for index in 0..most_tries {
    part = space.scattered(index)
    height = board.ends(grain).at(part.z)
    pith = board.in_section(grain.trunk.pith_at(height))
    left = max(min(pith.x - width / 2, high.x - width), low.x)
    place = board.place_in_log(vec2(left + width * part.x, mix(low.y, high.y, part.y)), height)
    if grain.has_wood_at(place) { found.push(place) }
    if found.size == enough_places { break }
  }

  if found.is_empty() { faces.wood_on(board, :upper, grain) } else { found }
}

// This many give an average ring angle to about a tenth of a degree.
const enough_places = 6000
const most_tries = 1_000_000
