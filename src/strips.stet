// The parts of a piece's width that are wood right through its thickness, with no bark or air.
import ./board { Board }
import ./grain { Grain }
import ./space { Vec2, vec2 }
import ./units { Mm }

// Its edges are each an x in the piece's section.
pub data Strip { left: Mm, right: Mm }

pub fn Strip.width(self) -> Mm { @right - @left }

// Whether one of the strips has all of a width, whose edges are in hundredths of a millimeter.
pub spec fn covers(strips: [Strip], left: Int, right: Int) -> Bool {
  any strip in strips { strip.left.units <= left and right <= strip.right.units }
}

// The wood that two lists of strips have in common.
pub fn common(ours: [Strip], theirs: [Strip]) -> List<Strip> {
  claim every left: Int {
    every right: Int {
      if left <= right {
        covers(result, left, right) == (covers(ours, left, right) and covers(theirs, left, right))
      }
    }
  }

  var both = List<Strip>()
  for index, our in ours {
    for at, their in theirs {
      invariant every left: Int {
        every right: Int {
          if left <= right {
            covers(both, left, right)
              == ((covers(ours[..index], left, right) and covers(theirs, left, right))
                or (our.left.units <= left
                  and right <= our.right.units
                  and covers(theirs[..at], left, right)))
          }
        }
      }

      strip = Strip { left: max(our.left, their.left), right: min(our.right, their.right) }
      if strip.left <= strip.right { both.push(strip) }
    }
  }

  both
}

// Where the edge of the wood may be near, places are looked at this far apart.
const least_step: Mm = 1

// Returns the strips at one height, from left to right. Bark can part them, as between two lobes or
// two swellings. Their edges are the last hundredths of a millimeter that are wood.
pub fn across(piece: Board, height: F64, grain: Grain) -> List<Strip> {
  require piece.width() >= 0
  claim every strip in result {
    -piece.block.left <= strip.left and strip.right <= piece.block.right
  }

  var strips = List<Strip>(), x = -piece.block.left, previous = x
  var left: Mm? = none  // Where the strip began, if `previous` is in one.
  loop {
    invariant -piece.block.left <= previous <= x
    invariant x <= piece.block.right
    invariant if left is some(start) { -piece.block.left <= start }

    leeway = leeway_through(piece, x, height, grain)
    if left is some(start) and leeway <= 0 {
      strips.push(Strip { left: start, right: edge_between(previous, x, piece, height, grain) })
      left = none
    } else if left is none and leeway > 0 {
      left = edge_between(x, previous, piece, height, grain)
    }

    if x >= piece.block.right { break }

    previous = x
    step = Mm.from_float(leeway.abs(), :down) else panic("a leeway is a finite number")
    x = min(x + max(step, least_step), piece.block.right)
  }

  if left is some(start) { strips.push(Strip { left: start, right: x }) }
  strips
}

// Like `Grain.leeway_at`, for a line from face to face that moves across the piece. It's above 0 if
// all of the line is wood.
fn leeway_through(piece: Board, x: Mm, height: F64, grain: Grain) -> F64 {
  (along, top) = (units.to_float(x), piece.level_of(:upper))
  var y = piece.level_of(:lower), least = leeway_at(vec2(along, top), piece, height, grain)
  loop {
    leeway = leeway_at(vec2(along, y), piece, height, grain)
    least = min(least, leeway)
    y += max(leeway, units.to_float(least_step))
    if least <= 0 or y >= top { return least }
  }
}

// How far a point can move in both directions at once.
fn leeway_at(point: Vec2, piece: Board, height: F64, grain: Grain) -> F64 {
  grain.leeway_at(piece.place_in_log(point, height)) / 2.0.sqrt()
}

fn edge_between(wood: Mm, beyond: Mm, piece: Board, height: F64, grain: Grain) -> Mm {
  claim min(wood, beyond) <= result <= max(wood, beyond)

  var inside = wood, outside = beyond
  while (outside - inside).abs() > 0.01 {
    invariant min(wood, beyond) <= inside <= max(wood, beyond)
    invariant min(wood, beyond) <= outside <= max(wood, beyond)

    middle = (inside + outside).div(2, :floor)
    if leeway_through(piece, middle, height, grain) > 0 {
      inside = middle
    } else {
      outside = middle
    }
  }

  inside
}
