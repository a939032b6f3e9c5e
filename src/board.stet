// A board, laid flat, and where its wood was in the log.
import ./carriage { Carriage }
import ./grain { Grain }
import ./mill { Block, Side }
import ./space { Vec2, Vec3, mix, vec2 }
import ./units { Mm }

// A board lies with its top or its left face up, so that neighbors are seen from the same side.
pub type Face = upper | lower

// A point in a board's section has x across its width, and y up through its thickness.
pub data Board {
  block: Block,      // With `top` and `bottom` as its faces.
  upper_side: Side,  // Where its upper face was on the carriage.
  across: Vec2,
  up: Vec2,
}

pub fn Board.new(block: Block, sawn_from: Side, carriage: Carriage) -> Board {
  claim result.thickness() == block.thickness(sawn_from)
  claim result.is_square_to(carriage) and result.on_carriage() == block

  match sawn_from {
    :top | :bottom => Board {
      block,
      upper_side: :top,
      across: carriage.toward(:right),
      up: carriage.toward(:top),
    }
    :left | :right => Board {
      block: Block { top: block.left, right: block.top, bottom: block.right, left: block.bottom },
      upper_side: :left,
      across: carriage.toward(:top),
      up: carriage.toward(:left),
    }
  }
}

// Whether its directions in the log are those of the carriage's sides.
pub spec fn Board.is_square_to(self, carriage: Carriage) -> Bool {
  @upper_side is :top | :left
    and identical(@up, carriage.toward(@upper_side))
    and identical(@across, carriage.toward(if @upper_side == :top { :right } else { :top }))
}

// The room that it took on the carriage, before it was laid flat.
pub spec fn Board.on_carriage(self) -> Block {
  if @upper_side == :top { return @block }
  Block { top: @block.right, right: @block.bottom, bottom: @block.left, left: @block.top }
}

pub fn Board.thickness(self) -> Mm { @block.thickness(:top) }

pub fn Board.side_of(self, face: Face) -> Side {
  match face {
    :upper => @upper_side
    :lower => mill.opposite(@upper_side)
  }
}

// The corners of its section with the least and the greatest x and y.
pub fn Board.low_corner(self) -> Vec2 {
  -vec2(units.to_float(@block.left), units.to_float(@block.bottom))
}

pub fn Board.high_corner(self) -> Vec2 {
  vec2(units.to_float(@block.right), units.to_float(@block.top))
}

pub fn Board.holds(self, point: Vec2) -> Bool {
  (low, high) = (@low_corner(), @high_corner())
  low.x <= point.x <= high.x and low.y <= point.y <= high.y
}

pub fn Board.level_of(self, face: Face) -> F64 {
  match face {
    :upper => @high_corner().y
    :lower => @low_corner().y
  }
}

pub fn Board.place_in_log(self, point: Vec2, height: F64) -> Vec3 {
  Vec3.of(@across * point.x + @up * point.y, height)
}

// Turns a point or a direction in the log's section into one in the board's.
pub fn Board.in_section(self, in_log: Vec2) -> Vec2 { vec2(in_log.dot(@across), in_log.dot(@up)) }

// Probes a level of the board on a grid, and returns the places that are wood.
pub fn Board.wood_on_level(self, level: F64, grain: Grain) -> List<Vec3> {
  var found = List<Vec3>()
  for row in 0..=probe_rows {
    found.append(@wood_across(level, grain.trunk.length * (F64(row) / F64(probe_rows)), grain))
  }

  found
}

pub fn Board.has_both_faces_at(self, height: F64, grain: Grain) -> Bool {
  Face.all.all(face => not @wood_across(@level_of(face), height, grain).is_empty())
}

fn Board.wood_across(self, level: F64, height: F64, grain: Grain) -> List<Vec3> {
  places = List.filled_by(probe_columns, column => {
    x = mix(@low_corner().x, @high_corner().x, (F64(column) + 0.5) / F64(probe_columns))
    @place_in_log(vec2(x, level), height)
  })

  places.filter(place => grain.at(place) is :wood(_) | :knot(_))
}

const probe_rows = 12
const probe_columns = 64

// A piece from the outside of the log has wood on one face at most, and isn't a board.
pub fn Board.is_slab(self, grain: Grain) -> Bool {
  Face.all.any(face => @wood_on_level(@level_of(face), grain).is_empty())
}
