// A board, laid flat, and the room that it took in the log. faces.stet finds the wood in it.
import ./carriage { Carriage }
import ./grain { Grain }
import ./mill { Block, Side }
import ./space { Vec2, Vec3, vec2 }
import ./spans { Heights, Span }
import ./units { Mm }

// A board lies with its top or its left face up, so that neighbors are seen from the same side.
pub type Face = upper | lower

// A point in a board's section has x across its width, and y up through its thickness.
pub data Board {
  block: Block,      // With `top` and `bottom` as its faces.
  upper_side: Side,  // Where its upper face was on the carriage.
  across: Vec2,
  up: Vec2,
  trimmed_to: Span? = none,  // Until it's edged, it's as long as the log.
}

pub fn Board.new(block: Block, sawn_from: Side, carriage: Carriage) -> Board {
  claim result.thickness() == block.thickness(sawn_from)
  claim result.is_square_to(carriage) and result.on_carriage() == block
  claim result.trimmed_to is none

  match sawn_from {
    :top | :bottom => Board {
      block,
      upper_side: :top,
      across: carriage.toward(:right),
      up: carriage.toward(:top),
    }
    :left | :right => Board {
      block: Block { top: block.left, right: block.top, bottom: block.right, left: block.bottom },
      upper_side: :left,
      across: carriage.toward(:top),
      up: carriage.toward(:left),
    }
  }
}

// Turns an edged board on its side if it's thicker than it's wide. It then lies just as if it had
// been sawn from that side.
pub fn Board.broad_side_up(self, carriage: Carriage) -> Board {
  claim result.on_carriage() == @on_carriage() and result.trimmed_to == @trimmed_to
  claim if @is_square_to(carriage) { result.is_square_to(carriage) }
  claim if @trimmed_to is not none and @thickness() > @width() {
    result.thickness() == @width() and result.width() == @thickness()
  } else {
    identical(result, self)
  }

  if not @is_edged() or @thickness() <= @width() { return self }

  turned = if @upper_side == :top {
    Board(@block, :left, carriage)
  } else {
    block = Block { top: @block.right, right: @block.bottom, bottom: @block.left, left: @block.top }
    Board(block, :top, carriage)
  }

  Board { ..turned, trimmed_to: @trimmed_to }
}

// Whether its directions in the log are those of the carriage's sides.
pub spec fn Board.is_square_to(self, carriage: Carriage) -> Bool {
  @upper_side is :top | :left
    and identical(@up, carriage.toward(@upper_side))
    and identical(@across, carriage.toward(if @upper_side == :top { :right } else { :top }))
}

// The room that it took on the carriage, before it was laid flat.
pub spec fn Board.on_carriage(self) -> Block {
  if @upper_side == :top { return @block }
  Block { top: @block.right, right: @block.bottom, bottom: @block.left, left: @block.top }
}

pub fn Board.thickness(self) -> Mm { @block.thickness(:top) }

pub fn Board.width(self) -> Mm { @block.thickness(:left) }

pub fn Board.is_edged(self) -> Bool { @trimmed_to is not none }

// The part of the log's length that an edged board was trimmed to.
pub fn Board.stretch(self) -> Span { @trimmed_to else panic("only an edged board is asked") }

pub fn Board.ends(self, grain: Grain) -> Heights {
  @trimmed_to?.heights() else Heights { low: 0, high: grain.trunk.length }
}

// Its ends in whole millimeters. An unedged board may go on for a fraction more.
pub fn Board.span(self, grain: Grain) -> Span { @ends(grain).span_within(@ends(grain)) }

pub fn Board.side_of(self, face: Face) -> Side {
  match face {
    :upper => @upper_side
    :lower => mill.opposite(@upper_side)
  }
}

// The corners of its section with the least and the greatest x and y.
pub fn Board.low_corner(self) -> Vec2 {
  -vec2(units.to_float(@block.left), units.to_float(@block.bottom))
}

pub fn Board.high_corner(self) -> Vec2 {
  vec2(units.to_float(@block.right), units.to_float(@block.top))
}

pub fn Board.holds(self, point: Vec2) -> Bool {
  (low, high) = (@low_corner(), @high_corner())
  low.x <= point.x <= high.x and low.y <= point.y <= high.y
}

pub fn Board.level_of(self, face: Face) -> F64 {
  match face {
    :upper => @high_corner().y
    :lower => @low_corner().y
  }
}

pub fn Board.place_in_log(self, point: Vec2, height: F64) -> Vec3 {
  Vec3.of(@across * point.x + @up * point.y, height)
}

// Turns a point or a direction in the log's section into one in the board's.
pub fn Board.in_section(self, in_log: Vec2) -> Vec2 { vec2(in_log.dot(@across), in_log.dot(@up)) }

// A place in a board.
pub data Spot { point: Vec2, height: F64 }

pub fn Spot.place(self, board: Board) -> Vec3 { board.place_in_log(@point, @height) }

// Where a line in the log's section enters and leaves the board, once that's grown by a margin. If
// the line misses it, the first distance is the greater.
pub fn Board.crossed_by(self, origin: Vec2, direction: Vec2, margin: F64) -> (F64, F64) {
  (from, paces) = (@in_section(origin), @in_section(direction))
  var first = -F64.infinity(), last = F64.infinity()
  for dimension in 0..2 {
    near = @low_corner().component(dimension) - from.component(dimension) - margin
    far = @high_corner().component(dimension) - from.component(dimension) + margin
    pace = paces.component(dimension)
    if pace == 0 {
      if near > 0 or far < 0 { return (F64.infinity(), -F64.infinity()) }
    } else {
      first = max(first, min(near / pace, far / pace))
      last = min(last, max(near / pace, far / pace))
    }
  }

  (first, last)
}

// How far along such a line the board's nearest and farthest corners are.
pub fn Board.shadow_on(self, origin: Vec2, direction: Vec2, margin: F64) -> (F64, F64) {
  paces = @in_section(direction)
  middle = ((@low_corner() + @high_corner()) / 2 - @in_section(origin)).dot(paces)
  half = ((@high_corner() - @low_corner()) / 2 + vec2(margin, margin)).dot(paces.abs())
  (middle - half, middle + half)
}
