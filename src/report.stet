// The tally that the command prints.
import unicode
import ./grade { Graded }
import ./recovery
import ./sawing { Sawing }
import ./tree { Tree }
import ./units

pub fn whole(tree: Tree, sawing: Sawing, boards: [Graded]) -> Text {
  var text = "{headline(tree, sawing)}\n{tally(boards, sawing.is_edged)}"
  if sawing.is_edged {
    for line in recovery.lines(tree, boards) { text += "{line}\n" }
  }

  text
}

pub fn headline(tree: Tree, sawing: Sawing) -> Text {
  age = tree.rings.years().with_noun("year", "years")
  boards = sawing.boards.size.with_noun("board", "boards")
  slabs = sawing.slabs.with_noun("slab", "slabs")
  log = "{tree.species.name}, {age}, {units.show(tree.length)} mm long"
  "{log}: {boards} and {slabs} with a {units.show(sawing.kerf)} mm kerf"
}

pub fn tally(boards: [Graded], is_edged: Bool) -> Text {
  var headings: List<Text> = ["board", "thick"]
  if is_edged { headings += ["wide", "long", "from"] }
  headings += ["angle", "sawn", "clear", "between", "sound", "loose"]

  alignments: List<unicode.Align> =
    headings.map(name => if name == "sawn" { :left } else { :right })
  unicode.format_table([headings] + boards.map(row_of), alignments)
}

fn row_of(graded: Graded) -> List<Text> {
  board = graded.board
  var row: List<Text> = ["{graded.number}", units.show(board.thickness())]
  if board.trimmed_to is some(stretch) {
    row += [units.show(board.width()), "{stretch.length()}", "{stretch.from}"]
  }

  row + [
    "{graded.ring_angle}",
    graded.figure.name,
    "{graded.clear.length()}",
    "{graded.clear.from}-{graded.clear.to}",
    "{graded.count(:sound)}",
    "{graded.count(:loose)}",
  ]
}
