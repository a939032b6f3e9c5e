import random
import ./base { numbered, place_of, view_of_pattern }
import ./eye
import ./mill { Side }
import ./samples { grown, sawing_of }
import ./space { vec3 }
import ./tree { Seed }

test "a number moves to its first free place, is left out if it has none, and else stays" {
  at = [0, 10, 20, 40, 57].map(left => Plate { left, top: 0, width: 20, height: 20 })
  expect arrange([
    Choices { number: 1, usual: at[0], others: [] },
    Choices { number: 2, usual: at[0], others: [at[1], at[3], at[2]] },
    Choices { number: 3, usual: at[0], others: [at[1], at[2]] },
    Choices { number: 4, usual: at[3], others: [] },
    Choices { number: 5, usual: at[4], others: [] },
  ]) == [some(at[0]), some(at[2]), none, some(at[3]), some(at[4])]
}

// Whether a plate of this size, centered on each of two pixels, would overlap.
fn would_overlap(first: (Int, Int), second: (Int, Int), size: Picture) -> Bool {
  (first.0 - second.0).abs() < size.width and (first.1 - second.1).abs() < size.height
}

test "each number is legible on its own board or said to be left out, and moves only if it must" (
  seed: Seed,
  side: Side,
  is_edged: Bool,
) {
  set_time_limit(120s)
  var rng = random.new(seed)
  grain = grown("seed {seed}\nlength 100\nlean {rng.below(30)} toward 70\nrings 50 50")
  kerf = rng.below(3)
  var cuts_text = "kerf {kerf}\nturn {rng.below(360)}"
  if is_edged { cuts_text += "\nedge {rng.between(20, 60)}" }
  for _ in 0..4 {
    thickness = rng.between(1, 8)
    cuts_text += "\nsaw {side.name} {thickness} x {20 / (thickness + kerf)}"
  }

  sawing = sawing_of(cuts_text, grain)
  (boards, view) = (sawing.boards, view_of_pattern(sawing.carriage))
  var pattern = Picture.blank(760, 760, 0)
  left_out = add_numbers(edit pattern, view, numbered(boards), grain)
  found = eye.plates_in(pattern, boards.size)
  expect found.count(place => place is none) == left_out

  middles = boards.map(board => view.pixel_of(middle_of_wood(board, grain)))
  for index, board in boards {
    plate = eye.plate(index + 1)
    center = found[index].map(((x, y)) => (x + plate.width / 2, y + plate.height / 2))
    if middles.count(other => would_overlap(middles[index], other, eye.plate(boards.size))) == 1 {
      expect center == middles[index]
    } else if center is some((x, y)) and (x, y) != middles[index] {
      (left, top, width, height) = place_of(board, view)
      expect left <= x <= left + width and top <= y <= top + height
      place = view.place(F64(x), F64(y)) + vec3(0, 0, faces.end_height(board, grain))

      // It has been rounded to a pixel.
      expect grain.leeway_at(place) > -view.right.length()
    }
  }
}
