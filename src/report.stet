// The tally that the command prints.
import unicode
import ./cuts { Sawing }
import ./grade { Graded }
import ./tree { Tree }
import ./units

pub fn headline(tree: Tree, sawing: Sawing) -> Text {
  age = tree.rings.years().with_noun("year", "years")
  boards = sawing.boards.size.with_noun("board", "boards")
  slabs = sawing.slabs.with_noun("slab", "slabs")
  log = "{tree.species.name}, {age}, {units.show(tree.length)} mm long"
  "{log}: {boards} and {slabs} with a {units.show(sawing.kerf)} mm kerf"
}

pub fn tally(boards: [Graded]) -> Text {
  var rows: List<List<Text>> = [
    ["board", "thick", "angle", "sawn", "clear", "between", "sound", "loose"],
  ]

  for graded in boards {
    rows.push([
      "{graded.number}",
      units.show(graded.board.thickness()),
      "{graded.ring_angle}",
      graded.figure.name,
      "{graded.clear.length()}",
      "{graded.clear.from}-{graded.clear.to}",
      "{graded.count(:sound)}",
      "{graded.count(:loose)}",
    ])
  }

  unicode.format_table(rows, [:right, :right, :right, :left, :right, :right, :right, :right])
}
