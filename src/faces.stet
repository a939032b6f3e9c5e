// Searches a board's faces for wood. In a tapered or bowed log, they may be partly bark or air.
//
// Every search along a board tries the same heights, which `judged_heights` gives. They differ only
// in what they ask. `run_outs` wants every gap, `end_height` the first height with both faces,
// `wood_on` any place on one face, and `slab.is_slab` a long enough run with no gap.
import ./board { Board, Face }
import ./grain { Grain }
import ./space { Vec3, mix, vec2 }
import ./spans { Span }

// How far apart the judged heights are. Edging looks at them too, but through the whole piece.
pub const search_step = 10

const probe_rows = 12
const probe_columns = 64

// Every 10 mm from the lower end, and then the upper end, however near that is.
pub fn judged_heights(whole: Span) -> List<Size> {
  steps = whole.length().ceil_div(search_step)
  List.filled_by(steps + 1, step => min(whole.from + step * search_step, whole.to))
}

expect judged_heights(Span { from: 0, to: 23 }) == [0, 10, 20, 23]
expect judged_heights(Span { from: 40, to: 60 }) == [40, 50, 60]

pub fn both_have_wood(board: Board, height: Int, grain: Grain) -> Bool {
  Face.all.all(face => find_wood_across(board, face, height, grain) is not none)
}

// The stretches where a board runs out of the log, so that a face has no wood at one end or both.
pub fn run_outs(board: Board, grain: Grain) -> List<Span> {
  heights = judged_heights(board.span(grain))
  has_wood = heights.map(height => both_have_wood(board, height, grain))
  var found = List<Span>()
  for i in 1..heights.size {
    if not (has_wood[i - 1] and has_wood[i]) {
      found.push(Span { from: heights[i - 1], to: heights[i] })
    }
  }

  found
}

// Where a board's end grain is shown. One from the outside of a bow has no wood at the base. An
// edged one needs no search, since edging found it to be all wood.
pub fn end_height(board: Board, grain: Grain) -> F64 {
  if board.is_edged() { return board.ends(grain).low }

  lowest =
    judged_heights(board.span(grain)).first_where(height => both_have_wood(board, height, grain))
  F64(lowest else panic("a board has a stretch of wood on both faces"))
}

// Returns places that are spread evenly over the wood on a face. Wood that's too small for the grid
// still gives one.
pub fn wood_on(board: Board, face: Face, grain: Grain) -> List<Vec3> {
  var found = List<Vec3>()
  for row in 0..=probe_rows {
    height = board.ends(grain).at(F64(row) / F64(probe_rows))
    for column in 0..probe_columns {
      place = probe(board, face, column, height)
      if grain.has_wood_at(place) { found.push(place) }
    }
  }

  if not found.is_empty() { return found }

  for height in judged_heights(board.span(grain)) {
    if find_wood_across(board, face, height, grain) is some(place) { return [place] }
  }

  []
}

// Wood is likeliest opposite the pith, so that's tried first, however narrow it may be there.
fn find_wood_across(board: Board, face: Face, height: Int, grain: Grain) -> Vec3? {
  by_pith = vec2(board.in_section(grain.trunk.pith_at(F64(height))).x, board.level_of(face))
  likeliest = board.place_in_log(by_pith, F64(height))
  if board.holds(by_pith) and grain.has_wood_at(likeliest) { return likeliest }

  for column in 0..probe_columns {
    place = probe(board, face, column, F64(height))
    if grain.has_wood_at(place) { return place }
  }

  none
}

fn probe(board: Board, face: Face, column: Int, height: F64) -> Vec3 {
  x = mix(board.low_corner().x, board.high_corner().x, (F64(column) + 0.5) / F64(probe_columns))
  board.place_in_log(vec2(x, board.level_of(face)), height)
}
