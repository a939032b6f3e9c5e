// Lays out the picture that the command saves.
import ./base
import ./card
import ./core
import ./grade { Graded }
import ./grain { Grain }
import ./paint { Painter, backdrop }
import ./picture { Picture }
import ./recovery
import ./report
import ./sawing { Sawing }
import ./style { column, heading, label, row }
import ./tree { Tree }
import ./units { Mm }

const margin = 40

// Putting a picture of this size together takes a few gigabytes.
pub const max_megapixels = 250

// A generous estimate of the picture's size, made before any of the work of drawing it. More boards
// never make it less.
pub fn megapixels(grain: Grain, sawing: Sawing, scale: F64) -> F64 {
  tree = grain.tree
  base_size = F64(base.fit(grain, sawing.carriage, scale).pixels)
  var width = max(base_size + F64(4 * margin), 2500), thickest = Mm(0)
  for board in sawing.boards {
    width += 2 * units.to_float(board.block.thickness(:left)) * scale + 250
    thickest = max(thickest, board.thickness())
  }

  core_height = F64(tree.rings.years()) / 3
  log_height = 1500 + base_size - F64(base.usual_pixels)
  boards_height = max(units.to_float(tree.length + thickest) * scale, log_height)
  lettering_height = if sawing.is_edged() { 720.0 } else { 600.0 }
  width * (core_height + boards_height + lettering_height) / 1_000_000
}

// `scale` is in pixels for each millimeter of a board.
pub fn draw(painter: Painter, sawing: Sawing, boards: [Graded], scale: F64) -> Picture {
  title = title_of(painter.grain.tree, sawing, boards)
  cards = row(boards.map(graded => card.draw(graded, painter, scale)), margin)
  log = base.draw(painter, sawing.carriage, boards, scale)
  column([title, core.draw(painter), row([log, cards], 2 * margin)], margin)
    .with_border(margin, backdrop)
}

fn title_of(tree: Tree, sawing: Sawing, boards: [Graded]) -> Picture {
  headline = heading(report.headline(tree, sawing))
  if not sawing.is_edged() { return headline }
  column([headline] + recovery.lines(tree, boards).map(line => label(line, style.ink)), 10)
}
