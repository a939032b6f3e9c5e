// A board, laid flat, and where its wood was in the log.
import ./carriage { Carriage }
import ./grain { Grain }
import ./mill { Block, Side }
import ./space { Vec2, Vec3, mix, vec2 }
import ./spans { Heights, Span }
import ./units { Mm }

// A board lies with its top or its left face up, so that neighbors are seen from the same side.
pub type Face = upper | lower

// A point in a board's section has x across its width, and y up through its thickness.
pub data Board {
  block: Block,      // With `top` and `bottom` as its faces.
  upper_side: Side,  // Where its upper face was on the carriage.
  across: Vec2,
  up: Vec2,
  trimmed_to: Span? = none,  // Until it's edged, it's as long as the log.
}

pub fn Board.new(block: Block, sawn_from: Side, carriage: Carriage) -> Board {
  claim result.thickness() == block.thickness(sawn_from)
  claim result.is_square_to(carriage) and result.on_carriage() == block
  claim not result.is_edged()

  match sawn_from {
    :top | :bottom => Board {
      block,
      upper_side: :top,
      across: carriage.toward(:right),
      up: carriage.toward(:top),
    }
    :left | :right => Board {
      block: Block { top: block.left, right: block.top, bottom: block.right, left: block.bottom },
      upper_side: :left,
      across: carriage.toward(:top),
      up: carriage.toward(:left),
    }
  }
}

// Turns an edged board on its side if it's thicker than it's wide. It then lies just as if it had
// been sawn from that side.
pub fn Board.broad_side_up(self, carriage: Carriage) -> Board {
  claim result.on_carriage() == @on_carriage() and result.trimmed_to == @trimmed_to
  claim if @is_square_to(carriage) { result.is_square_to(carriage) }
  claim if @is_edged() and @thickness() > @width() {
    result.thickness() == @width() and result.width() == @thickness()
  } else {
    identical(result, self)
  }

  if not @is_edged() or @thickness() <= @width() { return self }

  turned = if @upper_side == :top {
    Board(@block, :left, carriage)
  } else {
    block = Block { top: @block.right, right: @block.bottom, bottom: @block.left, left: @block.top }
    Board(block, :top, carriage)
  }

  Board { ..turned, trimmed_to: @trimmed_to }
}

// Whether its directions in the log are those of the carriage's sides.
pub spec fn Board.is_square_to(self, carriage: Carriage) -> Bool {
  @upper_side is :top | :left
    and identical(@up, carriage.toward(@upper_side))
    and identical(@across, carriage.toward(if @upper_side == :top { :right } else { :top }))
}

// The room that it took on the carriage, before it was laid flat.
pub spec fn Board.on_carriage(self) -> Block {
  if @upper_side == :top { return @block }
  Block { top: @block.right, right: @block.bottom, bottom: @block.left, left: @block.top }
}

pub fn Board.thickness(self) -> Mm { @block.thickness(:top) }

pub fn Board.width(self) -> Mm { @block.thickness(:left) }

pub fn Board.is_edged(self) -> Bool { @trimmed_to is not none }

// The part of the log's length that an edged board was trimmed to.
pub fn Board.stretch(self) -> Span { @trimmed_to else panic("only an edged board is asked") }

pub fn Board.ends(self, grain: Grain) -> Heights {
  @trimmed_to?.heights() else Heights { low: 0, high: grain.trunk.length }
}

// Its ends in whole millimeters. An unedged board may go on for a fraction more.
pub fn Board.span(self, grain: Grain) -> Span { @ends(grain).span_within(@ends(grain)) }

pub fn Board.side_of(self, face: Face) -> Side {
  match face {
    :upper => @upper_side
    :lower => mill.opposite(@upper_side)
  }
}

// The corners of its section with the least and the greatest x and y.
pub fn Board.low_corner(self) -> Vec2 {
  -vec2(units.to_float(@block.left), units.to_float(@block.bottom))
}

pub fn Board.high_corner(self) -> Vec2 {
  vec2(units.to_float(@block.right), units.to_float(@block.top))
}

pub fn Board.holds(self, point: Vec2) -> Bool {
  (low, high) = (@low_corner(), @high_corner())
  low.x <= point.x <= high.x and low.y <= point.y <= high.y
}

pub fn Board.level_of(self, face: Face) -> F64 {
  match face {
    :upper => @high_corner().y
    :lower => @low_corner().y
  }
}

pub fn Board.place_in_log(self, point: Vec2, height: F64) -> Vec3 {
  Vec3.of(@across * point.x + @up * point.y, height)
}

// Turns a point or a direction in the log's section into one in the board's.
pub fn Board.in_section(self, in_log: Vec2) -> Vec2 { vec2(in_log.dot(@across), in_log.dot(@up)) }

// A place in a board.
pub data Spot { point: Vec2, height: F64 }

pub fn Spot.place(self, board: Board) -> Vec3 { board.place_in_log(@point, @height) }

// Where a line in the log's section enters and leaves the board, once that's grown by a margin. If
// the line misses it, the first distance is the greater.
pub fn Board.crossed_by(self, origin: Vec2, direction: Vec2, margin: F64) -> (F64, F64) {
  (from, paces) = (@in_section(origin), @in_section(direction))
  var first = -F64.infinity(), last = F64.infinity()
  for dimension in 0..2 {
    near = @low_corner().component(dimension) - from.component(dimension) - margin
    far = @high_corner().component(dimension) - from.component(dimension) + margin
    pace = paces.component(dimension)
    if pace == 0 {
      if near > 0 or far < 0 { return (F64.infinity(), -F64.infinity()) }
    } else {
      first = max(first, min(near / pace, far / pace))
      last = min(last, max(near / pace, far / pace))
    }
  }

  (first, last)
}

// How far along such a line the board's nearest and farthest corners are.
pub fn Board.shadow_on(self, origin: Vec2, direction: Vec2, margin: F64) -> (F64, F64) {
  paces = @in_section(direction)
  middle = ((@low_corner() + @high_corner()) / 2 - @in_section(origin)).dot(paces)
  half = ((@high_corner() - @low_corner()) / 2 + vec2(margin, margin)).dot(paces.abs())
  (middle - half, middle + half)
}

// Returns places that are spread evenly over the wood on a level of the board. Wood that's too
// small for the grid still gives one.
pub fn Board.wood_on_level(self, level: F64, grain: Grain) -> List<Vec3> {
  var found = List<Vec3>()
  for row in 0..=probe_rows {
    height = @ends(grain).at(F64(row) / F64(probe_rows))
    for column in 0..probe_columns {
      place = @probe(column, level, height)
      if grain.has_wood_at(place) { found.push(place) }
    }
  }

  if found.is_empty() and @find_wood(level, grain) is some(place) { found.push(place) }
  found
}

const probe_rows = 12
const probe_columns = 64

// How far apart the heights are at which a face is searched for wood.
pub const search_step = 10

fn Board.probe(self, column: Int, level: F64, height: F64) -> Vec3 {
  x = mix(@low_corner().x, @high_corner().x, (F64(column) + 0.5) / F64(probe_columns))
  @place_in_log(vec2(x, level), height)
}

pub fn Board.has_wood_at(self, place: Vec3, grain: Grain) -> Bool {
  @holds(@in_section(place.xy())) and grain.has_wood_at(place)
}

fn Board.find_wood(self, level: F64, grain: Grain) -> Vec3? {
  ends = @ends(grain)
  var height = ends.low
  while height <= ends.high {
    if @find_wood_across(level, height, grain) is some(place) { return place }
    height += F64(search_step)
  }

  none
}

// Wood is likeliest opposite the pith, so that's tried first, however narrow it may be there.
fn Board.find_wood_across(self, level: F64, height: F64, grain: Grain) -> Vec3? {
  by_pith = vec2(@in_section(grain.trunk.pith_at(height)).x, level)
  likeliest = @place_in_log(by_pith, height)
  if @holds(by_pith) and grain.has_wood_at(likeliest) { return likeliest }

  for column in 0..probe_columns {
    place = @probe(column, level, height)
    if grain.has_wood_at(place) { return place }
  }

  none
}

pub fn Board.has_both_faces_at(self, height: F64, grain: Grain) -> Bool {
  Face.all.all(face => @find_wood_across(@level_of(face), height, grain) is not none)
}

// Where its end grain is shown. A board from the outside of a bow has no wood at the base, so this
// is the lowest judged height at which both faces have some.
pub fn Board.end_height(self, grain: Grain) -> F64 {
  if @trimmed_to is some(stretch) { return F64(stretch.from) }

  for height in 0..=grain.tree.length.to_int(:floor) by search_step {
    if @has_both_faces_at(F64(height), grain) { return F64(height) }
  }

  panic("a board has a stretch of wood on both faces")
}

// A board needs wood on both faces for this long without a break, or else for half of the log.
const least_stretch: Mm = 300

pub fn is_long_enough(stretch: Mm, log_length: Mm) -> Bool {
  stretch >= least_stretch or stretch * 2 >= log_length
}

expect is_long_enough(100, 200) and not is_long_enough(100, 200.01)

pub fn Board.is_slab(self, grain: Grain) -> Bool {
  claim result == not @has_stretch(grain)

  length = grain.tree.length
  top = Size(length.units / 100)
  var start: Size = 0  // Where the wood began again, after its last break.
  for step in 0..top.ceil_div(search_step) + 1 {
    // There's wood from `start` up to here, and none just before it. No stretch has ended yet.
    invariant start <= step * search_step and start % search_step == 0
    invariant start == 0 or not @has_both_faces_at(F64(min(start - search_step, top)), grain)
    invariant every passed in start..step * search_step {
      if passed <= top and passed % search_step == 0 { @has_both_faces_at(F64(passed), grain) }
    }

    invariant every from: Size {
      every to: Size {
        if to <= (step - 1) * search_step { not @is_stretch(from, to, grain) }
      }
    }

    height = min(step * search_step, top)
    if not @has_both_faces_at(F64(height), grain) {
      start = (step + 1) * search_step
    } else if is_long_enough(Mm.units(100 * (height - start)), length) {
      prove @is_stretch(start, height, grain)
      return false
    }
  }

  true
}

// Whether it has the wood that a board needs.
pub spec fn Board.has_stretch(self, grain: Grain) -> Bool {
  any from: Size {
    any to: Size { @is_stretch(from, to, grain) }
  }
}

// Whether both faces have wood all the way between two heights, and those are at least 300 mm or
// half of the log apart.
spec fn Board.is_stretch(self, from: Size, to: Size, grain: Grain) -> Bool {
  length = grain.tree.length
  is_judged(from, length)
    and is_judged(to, length)
    and (to - from >= 300 or 2 * 100 * (to - from) >= length.units)
    and from <= to
    and every height in from..=to {
      if is_judged(height, length) { @has_both_faces_at(F64(height), grain) }
    }
}

// Wood is judged every 10 mm, and at the log's last whole millimeter.
spec fn is_judged(height: Int, length: Mm) -> Bool {
  top = length.units / 100
  height == top or (height < top and height % 10 == 0)
}
