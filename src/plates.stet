// Where the boards' numbers go in the pattern of cuts, so that none covers another.

// A number is drawn on a plate, with this many blank pixels around its digits.
pub const border = 3

// In pixels.
pub data Plate { left: Int, top: Int, width: Size, height: Size }

// How far two plates run into each other. It's 0 or less if they're apart.
fn overlap(a: Plate, b: Plate) -> Int {
  across = min(a.left + a.width - b.left, b.left + b.width - a.left)
  down = min(a.top + a.height - b.top, b.top + b.height - a.top)
  min(across, down)
}

// Where a board's number usually goes, and the other places that it could, with the best first.
pub data Choices { number: Int, usual: Plate, others: List<Plate> }

// Returns each number's place, or none if it has to be left out. The earlier ones choose first.
pub fn arrange(all: [Choices]) -> List<Plate?> {
  claim result.size == all.size

  // No number covers another.
  claim every i in 0..all.size {
    every j in 0..all.size {
      if i != j and result[i] is some(a) and result[j] is some(b) { not covers(a, b) }
    }
  }

  // One that wouldn't cover another, or be covered, stays in its usual place.
  claim every i in 0..all.size {
    if (every j in 0..all.size { i == j or not covers(all[i].usual, all[j].usual) }) {
      result[i] == all[i].usual
    }
  }

  // Each is in one of its own places, unless other numbers are in the way of them all.
  claim every i in 0..all.size {
    if result[i] is some(plate) { all[i].has(plate) } else { all[i].are_all_taken(result) }
  }

  var placed: List<Plate?> = List.filled_by(all.size, index => {
    if is_crowded(index, all) { none } else { all[index].usual }
  })

  for index, choices in all {
    invariant every i in 0..all.size {
      if placed[i] is some(plate) {
        all[i].has(plate)
      } else {
        i >= index or all[i].are_all_taken(placed)
      }
    }

    if placed[index] is none { placed[index] = first_free(choices, placed) }
  }

  placed
}

// Whether a plate is over any pixel inside another's border.
spec fn covers(plate: Plate, other: Plate) -> Bool {
  plate.left < other.left + other.width - border
    and other.left + border < plate.left + plate.width
    and plate.top < other.top + other.height - border
    and other.top + border < plate.top + plate.height
}

spec fn Choices.has(self, plate: Plate) -> Bool { plate == @usual or @others.has(plate) }

spec fn Choices.are_all_taken(self, placed: [Plate?]) -> Bool {
  every plate: Plate {
    if @has(plate) {
      any j in 0..placed.size { placed[j] is some(other) and overlap(plate, other) > 0 }
    }
  }
}

// Borders are all one color, so it does no harm if only they overlap.
fn is_crowded(index: Size, all: [Choices]) -> Bool {
  for at, other in all {
    if at != index and overlap(all[index].usual, other.usual) > border { return true }
  }

  false
}

fn first_free(choices: Choices, placed: [Plate?]) -> Plate? {
  if is_free(choices.usual, placed) { return choices.usual }
  choices.others.first_where(plate => is_free(plate, placed))
}

fn is_free(plate: Plate, placed: [Plate?]) -> Bool {
  not placed.any(each => each is some(other) and overlap(plate, other) > 0)
}

test "a number moves to its first free place, is left out if it has none, and else stays" {
  at = [0, 10, 20, 40, 57].map(left => Plate { left, top: 0, width: 20, height: 20 })
  expect arrange([
    Choices { number: 1, usual: at[0], others: [] },
    Choices { number: 2, usual: at[0], others: [at[1], at[3], at[2]] },
    Choices { number: 3, usual: at[0], others: [at[1], at[2]] },
    Choices { number: 4, usual: at[3], others: [] },
    Choices { number: 5, usual: at[4], others: [] },
  ]) == [some(at[0]), some(at[2]), none, some(at[3]), some(at[4])]
}
