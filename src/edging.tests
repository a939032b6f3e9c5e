import random
import ./forest
import ./mill { Kerf, Side }
import ./samples { SampleTree, grown, sawn_pieces }
import ./script { Bearing }
import ./space { mix, vec2 }
import ./stock { Width }
import ./tree { Seed }

fn edger_for(piece: Board, widths: List<Width>, kerf: Kerf, trim: Trim) -> Edger {
  Edger { stock: Stock(widths, kerf, piece.width()), trim }
}

fn edges_of(board: Board) -> (Mm, Mm) { (-board.block.left, board.block.right) }

test "the row is centered, with its widest board on the left and a kerf between neighbors" {
  grain = grown("length 1005.5\ntaper 0\nrings 50 50 50")
  piece = sawn_pieces("cut left at 100\ncut right at 90\ncut top at 20\nsaw top 25", grain)[0]
  boards = edger_for(piece, [75, 100], 3, 10).boards_from(piece, grain)
  expect boards.map(edges_of) == [(-94, 6), (9, 84)]
  expect boards.all(board => board.trimmed_to == Span { from: 0, to: 1000 })
}

test "a sound piece is trimmed to the longest multiple that the log has room for" {
  (length, trim, expected) = each(
    ("599.99", 300, 300),
    ("580", 290, 580),
    ("579.99", 290, 290),
    ("100", 60, 60),
    ("1000", 1010, 0),
  )

  grain = grown("length {length}\ntaper 0\nrings 50 50")
  piece = sawn_pieces("cut top at 10\nsaw top 20", grain)[0]
  boards = edger_for(piece, [150], 3, trim).boards_from(piece, grain)
  expect boards.filter_map(board => board.trimmed_to).sum(stretch => stretch.to) == expected
}

// Runs of levels that have the same strips.
fn wood_of(runs: [(Size, List<Strip>)]) -> List<List<Strip>> {
  runs.flat_map(((levels, strips)) => List.filled(levels, strips))
}

test "a tie goes to the longest stretch, then the lowest, and then the widest and leftmost strip" {
  edger = Edger { stock: Stock([50, 100], 0, 400), trim: 300 }
  (narrow, wide) = (Strip { left: 0, right: 50 }, Strip { left: 0, right: 100 })
  expect edger.best_blank(wood_of([(31, [wide]), (1, []), (70, [narrow])]), 1010)
    == Blank { stretch: Span { from: 320, to: 920 }, strip: narrow }

  (far, wider) = (Strip { left: 200, right: 300 }, Strip { left: 200, right: 301 })
  expect edger.best_blank(wood_of([(31, [wide, far])]), 300)?.strip == wide
  expect edger.best_blank(wood_of([(31, [wide, wider])]), 300)?.strip == wider
}

test "a narrower strip wins if the wider one doesn't go on" {
  edger = Edger { stock: Stock([50, 60], 3, 400), trim: 100 }
  (left, right) = (Strip { left: 0, right: 50 }, Strip { left: 100, right: 160 })
  expect edger.best_blank(wood_of([(35, [left, right]), (6, [left])]), 600)
    == Blank { stretch: Span { from: 0, to: 400 }, strip: left }
}

// A plain model of the choice. It's told which millimeters are wood at every 10 mm, and tries every
// stretch. It returns the best area, with its stretch.
fn plain_choice(cells: [List<Bool>], edger: Edger, log_length: Mm) -> (Int, Span)? {
  var choices = List<(Int, Span)>()
  for from in 0..=log_length.to_int(:floor) by 10 {
    for to in from + edger.trim..=log_length.to_int(:floor) by edger.trim {
      if to - from < 300 and Mm(2 * (to - from)) < log_length { continue }

      var run = 0, room = 0
      for x in 0..cells[0].size {
        run = if cells[from / 10..=to / 10].all(level => level[x]) { run + 1 } else { 0 }
        room = max(room, run)
      }

      area = edger.stock.total_in(Mm(room)) * (to - from)
      if area > 0 { choices.push((area, Span { from, to })) }
    }
  }

  choices.max_by(((area, stretch)) => (area, stretch.length(), -stretch.from))
}

test "the stretch that's chosen is that of a plain model, however the bark comes and goes" (
  seed: Seed,
) {
  var rng = random.new(seed)
  log_length = Mm.units(rng.between(10_000, 70_000))
  var cells = List.filled(log_length.to_int(:floor) / 10 + 1, List.filled(100, true))
  for _ in 0..rng.below(8) {
    (level, x) = (rng.below(cells.size), rng.below(100))
    (levels, width) = (rng.between(1, 20), rng.between(1, 40))
    for edit row in cells[level..min(level + levels, cells.size)] {
      for edit cell in row[x..min(x + width, 100)] { cell = false }
    }
  }

  widths = List.filled_by(rng.between(1, 3), _ => Width(10 * rng.between(2, 8)))
  edger = Edger { stock: Stock(widths, Mm(rng.below(4)), 100), trim: 10 * rng.between(1, 15) }
  chosen = edger.best_blank(cells.map(row => strips_of(row)), log_length).map(blank => {
    (edger.stock.total_in(blank.strip.width()) * blank.stretch.length(), blank.stretch)
  })

  expect chosen == plain_choice(cells, edger, log_length)
}

fn strips_of(cells: [Bool]) -> List<Strip> {
  var found = List<Strip>(), left = 0
  for x in 0..=cells.size {
    if cells.get(x) == true { continue }
    if left < x { found.push(Strip { left: Mm(left), right: Mm(x) }) }
    left = x + 1
  }

  found
}

fn is_wood_through(x: F64, height: Int, piece: Board, grain: Grain) -> Bool {
  List.filled_by(9, step => F64(step) / 8).all(share => {
    y = mix(piece.level_of(:lower), piece.level_of(:upper), share)
    grain.at(piece.place_in_log(vec2(x, y), F64(height))) is :wood(_) | :knot(_)
  })
}

// Looks at a board's two edges and at places between them, at every 10 mm.
fn expect_no_bark(board: Board, grain: Grain) {
  stretch = board.trimmed_to else panic("an edged board is trimmed")
  for height in stretch.from..=stretch.to by 10 {
    for step in 0..=4 {
      x = mix(board.low_corner().x + 0.05, board.high_corner().x - 0.05, F64(step) / 4)
      expect is_wood_through(x, height, board, grain)
    }
  }
}

test "a piece gives as much as a plain look at all of its wood would, and no bark" (
  sample: SampleTree,
  turn: Bearing,
  side: Side,
) {
  set_time_limit(120s)
  grain = sample.grain()
  for piece in sawn_pieces("turn {turn}\ncut {side.name} at 10\nsaw {side.name} 8 x 2", grain) {
    edger = edger_for(piece, [20, 27, 45], 2, 50)
    boards = edger.boards_from(piece, grain)
    for board in boards { expect_no_bark(board, grain) }

    // A millimeter only counts here if it's wood at both of its edges.
    cells = List.filled_by(41, level => {
      lines = List.filled_by(piece.width().to_int(:floor) + 1, x => {
        is_wood_through(piece.low_corner().x + F64(x), 10 * level, piece, grain)
      })

      List.filled_by(lines.size - 1, x => lines[x] and lines[x + 1])
    })

    area = boards.sum(board => board.width().to_int(:floor) * (board.trimmed_to?.length() else 0))
    expect area >= (plain_choice(cells, edger, 400)?.0 else 0)
  }
}

test "no board has bark or air in it, in a tree of any shape" (seed: Seed, turn: Bearing) {
  set_time_limit(120s)
  grain = forest.grown(seed)
  var rng = random.new(seed)
  radius = grain.tree.rings.radius().units
  face = Mm.units(rng.between(0, radius / 2))
  pieces = sawn_pieces("turn {turn}\ncut top at {face}\nsaw top 1", grain) catch _ { [] }
  for piece in pieces {
    boards = edger_for(piece, [20, 35, 2000], 3, 10).boards_from(piece, grain)
    for board in boards.first_items(1) + boards.last_items(1) { expect_no_bark(board, grain) }
  }
}
