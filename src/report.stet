// The tally that the command prints.
import unicode
import ./grade { Graded }
import ./recovery
import ./sawing { Sawing }
import ./tree { Tree }
import ./units

pub fn whole(tree: Tree, sawing: Sawing, boards: [Graded]) -> Text {
  var text = "{headline(tree, sawing)}\n{tally(boards, sawing.is_edged())}"
  if sawing.is_edged() {
    for line in recovery.lines(tree, boards) { text += "{line}\n" }
  }

  text
}

pub fn headline(tree: Tree, sawing: Sawing) -> Text {
  age = tree.rings.years().with_noun("year", "years")
  boards = sawing.boards.size.with_noun("board", "boards")
  slabs = sawing.slabs.with_noun("slab", "slabs")
  log = "{tree.species.name}, {age}, {units.show(tree.length)} mm long"
  "{log}: {boards} and {slabs} with a {units.show(sawing.kerf)} mm kerf"
}

// Each column's name is its heading.
table Column | is_only_if_edged: Bool {
  board      | false
  thick      | false
  wide       | true
  long       | true
  from       | true
  angle      | false
  sawn       | false
  clear      | false
  between    | false
  sound      | false
  loose      | false
}

pub fn tally(boards: [Graded], is_edged: Bool) -> Text {
  columns = Column.all.filter(column => is_edged or not column.is_only_if_edged)
  headings: List<Text> = columns.map(column => column.name)
  rows = boards.map(graded => columns.map(column => cell(column, graded)))
  alignments: List<unicode.Align> =
    columns.map(column => if column == :sawn { :left } else { :right })
  unicode.format_table([headings] + rows, alignments)
}

fn cell(column: Column, graded: Graded) -> Text {
  match column {
    :board => "{graded.number}"
    :thick => units.show(graded.board.thickness())
    :wide => units.show(graded.board.width())
    :long => "{graded.board.stretch().length()}"
    :from => "{graded.board.stretch().from}"
    :angle => "{graded.ring_angle}"
    :sawn => graded.figure.name
    :clear => "{graded.clear.length()}"
    :between => "{graded.clear.from}-{graded.clear.to}"
    :sound => "{graded.count(:sound)}"
    :loose => "{graded.count(:loose)}"
  }
}
