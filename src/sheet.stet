// Lays out the picture that the command saves.
import ./base
import ./card
import ./core
import ./cuts { Sawing }
import ./grade { Graded }
import ./paint { Painter, backdrop }
import ./picture { Picture }
import ./report
import ./style { column, heading, row }

const margin = 40

// `scale` is in pixels for each millimeter of a board.
pub fn draw(painter: Painter, sawing: Sawing, boards: [Graded], scale: F64) -> Picture {
  title = heading(report.headline(painter.grain.tree, sawing))
  cards = row(boards.map(graded => card.draw(graded, painter, scale)), margin)
  log = base.draw(painter, sawing.carriage, boards)
  column([title, core.draw(painter), row([log, cards], 2 * margin)], margin)
    .with_border(margin, backdrop)
}
