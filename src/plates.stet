// Puts the boards' numbers on the pattern of cuts. `choices_for` finds the places on its board
// where each could go, and `arrange` picks among them so that none covers another.
import ./board { Board, Face }
import ./faces
import ./grade { Graded }
import ./grain { Grain }
import ./paint { View, backdrop }
import ./picture { Picture }
import ./space { Vec3 }
import ./style { label }

// A number is drawn on a plate, with this many blank pixels around its digits.
const border = 3

// In pixels.
data Plate { left: Int, top: Int, width: Size, height: Size }

// How far two plates run into each other. It's 0 or less if they're apart.
fn overlap(a: Plate, b: Plate) -> Int {
  across = min(a.left + a.width - b.left, b.left + b.width - a.left)
  down = min(a.top + a.height - b.top, b.top + b.height - a.top)
  min(across, down)
}

// Where a board's number usually goes, and the other places that it could, with the best first.
data Choices { number: Int, usual: Plate, others: List<Plate> }

// Returns how many numbers there's no room for.
pub fn add_numbers(edit pattern: Picture, view: View, boards: [Graded], grain: Grain) -> Int {
  // The boards with the least room choose first.
  all = boards
    .map(graded => choices_for(graded, view, grain))
    .sorted_by(choices => (choices.others.size, choices.number))

  places = arrange(all)
  for index, place in places {
    if place is some(plate) {
      pattern.paste(plate_of(all[index].number), plate.left, plate.top)
    }
  }

  places.count(place => place is none)
}

fn plate_of(number: Int) -> Picture { label("{number}", style.ink).with_border(border, backdrop) }

// A number may slide from the middle of its board, as far as the wood that's shown goes.
fn choices_for(graded: Graded, view: View, grain: Grain) -> Choices {
  (board, size) = (graded.board, plate_of(graded.number))
  middle = Vec3.of(middle_of_wood(board, grain).xy(), faces.end_height(board, grain))
  (x, y) = view.pixel_of(middle)
  usual = Plate {
    left: x - size.width / 2,
    top: y - size.height / 2,
    width: size.width,
    height: size.height,
  }

  var others = List<Plate>()
  for distance in 1..view.width {
    for (right, down) in [(1, 0), (-1, 0), (0, 1), (0, -1)] {
      step = view.right * F64(right) + view.down * F64(down)
      half = (if down == 0 { size.width } else { size.height }) / 2
      if [-half, 0, half].all(
        part => is_on_wood(middle + step * F64(distance + part), board, grain)
      ) {
        others.push(Plate {
          ..usual,
          left: usual.left + right * distance,
          top: usual.top + down * distance,
        })
      }
    }
  }

  Choices { number: graded.number, usual, others }
}

// A board's own middle may be air, if it still has the round of the log on one edge.
fn middle_of_wood(board: Board, grain: Grain) -> Vec3 {
  var middle = Vec3.zero()
  for face in Face.all {
    places = faces.wood_on(board, face, grain)
    for place in places { middle += place / F64(2 * places.size) }
  }

  middle
}

fn is_on_wood(place: Vec3, board: Board, grain: Grain) -> Bool {
  board.holds(board.in_section(place.xy())) and grain.has_wood_at(place)
}

// Returns each number's place, or none if it has to be left out. The earlier ones choose first.
fn arrange(all: [Choices]) -> List<Plate?> {
  claim result.size == all.size

  // No number covers another.
  claim every i in 0..all.size {
    every j in 0..all.size {
      if i != j and result[i] is some(a) and result[j] is some(b) { not covers(a, b) }
    }
  }

  // One that wouldn't cover another, or be covered, stays in its usual place.
  claim every i in 0..all.size {
    if (every j in 0..all.size { i == j or not covers(all[i].usual, all[j].usual) }) {
      result[i] == all[i].usual
    }
  }

  // Each is in one of its own places, unless other numbers are in the way of them all.
  claim every i in 0..all.size {
    if result[i] is some(plate) { all[i].has(plate) } else { all[i].are_all_taken(result) }
  }

  var placed: List<Plate?> = List.filled_by(all.size, index => {
    if is_crowded(index, all) { none } else { all[index].usual }
  })

  for index, choices in all {
    invariant every i in 0..all.size {
      if placed[i] is some(plate) {
        all[i].has(plate)
      } else {
        i >= index or all[i].are_all_taken(placed)
      }
    }

    if placed[index] is none { placed[index] = first_free(choices, placed) }
  }

  placed
}

// Whether a plate is over any pixel inside another's border.
spec fn covers(plate: Plate, other: Plate) -> Bool {
  plate.left < other.left + other.width - border
    and other.left + border < plate.left + plate.width
    and plate.top < other.top + other.height - border
    and other.top + border < plate.top + plate.height
}

spec fn Choices.has(self, plate: Plate) -> Bool { plate == @usual or @others.has(plate) }

spec fn Choices.are_all_taken(self, placed: [Plate?]) -> Bool {
  every plate: Plate {
    if @has(plate) {
      any j in 0..placed.size { placed[j] is some(other) and overlap(plate, other) > 0 }
    }
  }
}

// Borders are all one color, so it does no harm if only they overlap.
fn is_crowded(index: Size, all: [Choices]) -> Bool {
  for at, other in all {
    if at != index and overlap(all[index].usual, other.usual) > border { return true }
  }

  false
}

fn first_free(choices: Choices, placed: [Plate?]) -> Plate? {
  if is_free(choices.usual, placed) { return choices.usual }
  choices.others.first_where(plate => is_free(plate, placed))
}

fn is_free(plate: Plate, placed: [Plate?]) -> Bool {
  not placed.any(each => each is some(other) and overlap(plate, other) > 0)
}
