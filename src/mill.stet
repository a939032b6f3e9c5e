// The saw's bookkeeping. Every cut runs the length of the log and right through one piece, so seen
// from the base, each piece is a rectangle. Its corners may be air.
import ./units { Mm }

pub table Side | bearing: Int {
  top          | 0
  right        | 90
  bottom       | 180
  left         | 270
}

pub table opposite(side: Side) -> Side {
  :top    => :bottom
  :right  => :left
  :bottom => :top
  :left   => :right
}

// Each field is how far that face is from the pith at the base, measured toward its own side. So a
// block that's wholly above the pith has a negative `bottom`.
pub data Block { top: Mm, right: Mm, bottom: Mm, left: Mm }

pub fn Block.face(self, side: Side) -> Mm {
  match side {
    :top => @top
    :right => @right
    :bottom => @bottom
    :left => @left
  }
}

// The distance from this face to the opposite one. It's 0 or less if the saw has left nothing.
pub fn Block.thickness(self, side: Side) -> Mm { @face(side) + @face(opposite(side)) }

// Whether the saw has left nothing of it. It may still have a thickness in the other direction.
pub fn Block.is_empty(self) -> Bool { @thickness(:top) <= 0 or @thickness(:left) <= 0 }

// How far the pith at the base is beyond its farthest face. It's below 0 if the pith is inside.
pub fn Block.from_pith(self) -> Mm { -min(min(@top, @bottom), min(@left, @right)) }

fn Block.with_face(self, side: Side, distance: Mm) -> Block {
  match side {
    :top => Block { ..self, top: distance }
    :right => Block { ..self, right: distance }
    :bottom => Block { ..self, bottom: distance }
    :left => Block { ..self, left: distance }
  }
}

pub spec fn is_solid(block: Block) -> Bool {
  -block.bottom < block.top and -block.left < block.right
}

pub spec fn are_apart(a: Block, b: Block, gap: Mm) -> Bool {
  a.top + gap <= -b.bottom
    or b.top + gap <= -a.bottom
    or a.right + gap <= -b.left
    or b.right + gap <= -a.left
}

// Whether `next` is exactly `gap` behind `first`, as seen from a side, with their edges in line.
pub spec fn is_behind(next: Block, first: Block, side: Side, gap: Mm) -> Bool {
  match side {
    :top =>
      next.top + gap == -first.bottom and next.left == first.left and next.right == first.right
    :bottom =>
      next.bottom + gap == -first.top and next.left == first.left and next.right == first.right
    :left =>
      next.left + gap == -first.right and next.top == first.top and next.bottom == first.bottom
    :right =>
      next.right + gap == -first.left and next.top == first.top and next.bottom == first.bottom
  }
}

// The thickness of the wood that the saw turns to dust.
pub type Kerf = Mm where 0 <= it <= 20

// A board knows the side that it was sawn from. Any other piece is an offcut, or is still to be
// sawn.
pub data Piece { block: Block, board_from: Side? = none }

pub type Mill {
  pub readonly kerf: Kerf,
  pub readonly pieces: List<Piece>,
  pub readonly loaded: Size,  // The piece that's on the carriage.
}
  claim @loaded < @pieces.size and @pieces[@loaded].board_from is none
  // No wood is in two pieces: there's always room for the saw between them.
  claim every i in 0..@pieces.size {
    every j in 0..i { are_apart(@pieces[i].block, @pieces[j].block, @kerf) }
  }
  // No board is made of sawdust.
  claim every piece in @pieces { piece.board_from is none or is_solid(piece.block) }
  // The saw stays the same, and a board is never cut again.
  claim every method {
    @kerf == old @kerf
      and every i, piece in old @pieces { piece.board_from is none or @pieces.get(i) == piece }
  }

pub fn Mill.new(log: Block, kerf: Kerf) -> Mill {
  Mill { kerf, pieces: [Piece { block: log }], loaded: 0 }
}

pub fn Mill.on_carriage(self) -> Block { @pieces[@loaded].block }

pub fn Mill.load(edit self, piece: Size) {
  require piece < @pieces.size, @pieces[piece].board_from is none

  @loaded = piece
}

// Leaves the loaded piece with a new face at `distance`, and returns the piece that falls away. It
// returns none, and cuts nothing, if that face wouldn't be inside the loaded piece.
pub fn Mill.cut(edit self, side: Side, distance: Mm) -> Size? {
  claim if result is some(offcut) {
    offcut < @pieces.size
      and @on_carriage().face(side) == distance
      and @pieces[offcut].block.face(opposite(side)) == -(distance + @kerf)
  }

  claim (result is not none)
    == (-(old @on_carriage()).face(opposite(side)) < distance < (old @on_carriage()).face(side))

  block = @on_carriage()
  if distance >= block.face(side) or distance <= -block.face(opposite(side)) { return none }
  @split(side, distance, none)
  @pieces.size - 1
}

// Takes a board off one side of the loaded piece. Returns false if there isn't that much left.
pub fn Mill.saw_board(edit self, side: Side, thickness: Mm) -> Bool {
  require thickness > 0
  claim result
    == (not (old @on_carriage()).is_empty() and thickness <= (old @on_carriage()).thickness(side))
  claim @pieces.size == old @pieces.size + if result { 1 } else { 0 }

  // The board has the face that was showing and the thickness that was asked for. The face that's
  // showing now, which the next board will have, is exactly one kerf behind it.
  claim if result and @pieces.last() is some(board) {
    board.board_from == side
      and board.block.face(side) == (old @on_carriage()).face(side)
      and board.block.thickness(side) == thickness
      and @on_carriage().face(side) == -board.block.face(opposite(side)) - @kerf
  }

  block = @on_carriage()
  if block.is_empty() or thickness > block.thickness(side) { return false }
  @split(side, block.face(side) - thickness - @kerf, side)
  true
}

fn Mill.split(edit self, side: Side, distance: Mm, board_from: Side?) {
  proved require distance <= @on_carriage().face(side)
  proved require -(distance + @kerf) <= @on_carriage().face(opposite(side))
  proved require board_from is none
    or (is_solid(@on_carriage()) and distance + @kerf < @on_carriage().face(side))

  block = @on_carriage()
  @pieces[@loaded].block = block.with_face(side, distance)
  @pieces.push(Piece { block: block.with_face(opposite(side), -(distance + @kerf)), board_from })
}
