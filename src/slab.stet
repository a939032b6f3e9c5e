// Whether a sawn piece has enough wood to be a board, or is only a slab.
import ./board { Board }
import ./faces { search_step }
import ./grain { Grain }
import ./spans { Span }
import ./units { Mm }

// A board needs wood on both faces for this long without a break, or else for half of the log.
const least_stretch: Mm = 300

pub fn is_long_enough(stretch: Mm, log_length: Mm) -> Bool {
  stretch >= least_stretch or stretch * 2 >= log_length
}

expect is_long_enough(100, 200) and not is_long_enough(100, 200.01)

pub fn is_slab(piece: Board, grain: Grain) -> Bool {
  claim result == not has_stretch(piece, grain)

  length = grain.tree.length
  top = Size(length.units / 100)
  var start: Size = 0  // Where the wood began again, after its last break.
  for step, height in faces.judged_heights(Span { from: 0, to: top }) {
    // There's wood from `start` up to here, and none just before it. No stretch has ended yet.
    invariant start <= step * search_step and start % search_step == 0
    invariant start == 0 or not faces.both_have_wood(piece, min(start - search_step, top), grain)
    invariant every passed in start..step * search_step {
      if passed <= top and passed % search_step == 0 { faces.both_have_wood(piece, passed, grain) }
    }

    invariant every from: Size {
      every to: Size {
        if to <= (step - 1) * search_step { not is_stretch(piece, from, to, grain) }
      }
    }

    if not faces.both_have_wood(piece, height, grain) {
      start = (step + 1) * search_step
    } else if is_long_enough(Mm.units(100 * (height - start)), length) {
      return false
    }
  }

  true
}

// Whether it has the wood that a board needs.
pub spec fn has_stretch(piece: Board, grain: Grain) -> Bool {
  any from: Size {
    any to: Size { is_stretch(piece, from, to, grain) }
  }
}

// Whether both faces have wood all the way between two heights, and those are at least 300 mm or
// half of the log apart.
spec fn is_stretch(piece: Board, from: Size, to: Size, grain: Grain) -> Bool {
  length = grain.tree.length
  is_judged(from, length)
    and is_judged(to, length)
    and (to - from >= 300 or 2 * 100 * (to - from) >= length.units)
    and from <= to
    and every height in from..=to {
      if is_judged(height, length) { faces.both_have_wood(piece, height, grain) }
    }
}

// Wood is judged every 10 mm, and at the log's last whole millimeter.
spec fn is_judged(height: Int, length: Mm) -> Bool {
  top = length.units / 100
  height == top or (height < top and height % 10 == 0)
}
