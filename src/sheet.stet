// Lays out the picture that the command saves.
import ./base
import ./card
import ./core
import ./grade { Graded }
import ./grain { Grain }
import ./paint { Painter, backdrop }
import ./picture { Picture }
import ./recovery
import ./report
import ./sawing { Sawing }
import ./style { column, heading, label, row }
import ./tree { Tree }
import ./units { Mm }

const margin = 40

// Putting a picture of this size together takes a few gigabytes.
pub const max_megapixels = 250

// What `megapixels` allows for each part of the page, in pixels. They aren't used to lay it out,
// but they decide which pictures are refused.
const core_width = 2500.0           // Its longest strip.
const card_trimmings_width = 250.0  // All of a card but its faces: its gauge, caption and gaps.
const usual_log_height = 1500.0     // The base and the pattern of cuts, before the base has grown.
const lettering_height = 600.0      // The title, the labels, the captions and the margins.
const recovery_height = 120.0       // The lines under the title, if the boards are edged.

// The core gets another strip for every 300 years or so, which takes under 100 rows of pixels.
const years_for_each_core_row = 3.0

// A generous estimate of the picture's size, made before any of the work of drawing it. More boards
// never make it less.
pub fn megapixels(grain: Grain, sawing: Sawing, scale: F64) -> F64 {
  base_size = F64(base.fit(grain, sawing.carriage, scale).pixels)
  var width = max(base_size + F64(4 * margin), core_width), thickest = Mm(0)
  for board in sawing.boards {
    width += 2 * units.to_float(board.width()) * scale + card_trimmings_width
    thickest = max(thickest, board.thickness())
  }

  // The cards are beside the log, and each has its board's end under its faces.
  core_height = F64(grain.tree.rings.years()) / years_for_each_core_row
  log_height = usual_log_height + base_size - F64(base.usual_pixels)
  cards_height = units.to_float(grain.tree.length + thickest) * scale
  text_height = lettering_height + if sawing.is_edged() { recovery_height } else { 0.0 }
  width * (core_height + max(cards_height, log_height) + text_height) / 1_000_000
}

// `scale` is in pixels for each millimeter of a board.
pub fn draw(painter: Painter, sawing: Sawing, boards: [Graded], scale: F64) -> Picture {
  title = title_of(painter.grain.tree, sawing, boards)
  cards = row(boards.map(graded => card.draw(graded, painter, scale)), margin)
  log = base.draw(painter, sawing.carriage, boards, scale)
  column([title, core.draw(painter), row([log, cards], 2 * margin)], margin)
    .with_border(margin, backdrop)
}

fn title_of(tree: Tree, sawing: Sawing, boards: [Graded]) -> Picture {
  headline = heading(report.headline(tree, sawing))
  if not sawing.is_edged() { return headline }
  column([headline] + recovery.lines(tree, boards).map(line => label(line, style.ink)), 10)
}
