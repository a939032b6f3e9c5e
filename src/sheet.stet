// Lays out the picture that the command saves.
import ./card
import ./cuts { Sawing }
import ./grade { Graded }
import ./paint { Painter, backdrop }
import ./picture { Picture }
import ./report
import ./style { column, heading, row }

const margin = 40

// `scale` is in pixels for each millimeter of a board.
pub fn draw(painter: Painter, sawing: Sawing, boards: [Graded], scale: F64) -> Picture {
  title = heading(report.headline(painter.grain.tree, sawing))
  cards = row(boards.map(graded => card.draw(graded, painter, scale)), margin)
  with_margin(column([title, cards], margin))
}

fn with_margin(content: Picture) -> Picture {
  var page = Picture.blank(content.width + 2 * margin, content.height + 2 * margin, backdrop)
  page.paste(content, margin, margin)
  page
}
