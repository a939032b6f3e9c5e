// How much of the log its edged boards recover.
import math { pi }
import ./board { Board }
import ./grade { Graded }
import ./tree { Tree }

// These have enough places to be exact, so that nothing is rounded until it's printed.
type Diameter = Decimal(7)
type Liters = Decimal(10)

type Tenths = Decimal(1)

// The three lines that the tally and the picture both have.
pub fn lines(tree: Tree, boards: [Graded]) -> List<Text> {
  base = Diameter.units(2 * tree.rings.radius().units * 100_000)
  top = base - Diameter.units(tree.taper.units * tree.length.units)
  log = liters_in_cone(base, top, to_float(tree.length))
  sawn = boards.sum(graded => liters_in(graded.board, graded.board.stretch().length()))
  clear = boards.sum(graded => liters_in(graded.board, graded.clear.length()))
  ends = "{base.to_int(:half_up)} mm at the base and {top.to_int(:half_up)} at the top"
  [
    "log: {ends}, {Tenths.from_float(log, :half_up) else panic("a log has a finite size")} liters",
    "boards: {share(sawn, log)}",
    "clear: {share(clear, log)}",
  ]
}

// The log is scaled as a smooth cut-off cone, with no lobes, swellings or bow.
fn liters_in_cone(base: Diameter, top: Diameter, length: F64) -> F64 {
  (wide, narrow) = (to_float(base), to_float(top))
  pi / 12 * (wide * wide + wide * narrow + narrow * narrow) * length / 1_000_000
}

fn liters_in(board: Board, length: Int) -> Liters {
  Liters.units(board.thickness().units * board.width().units * length)
}

fn share(volume: Liters, log: F64) -> Text {
  liters = Tenths.from_decimal(volume, :half_up) else panic("fewer places always fit")
  "{liters} liters, {(100 * to_float(volume) / log).round()}% of the log"
}

fn to_float<D: Decimal>(amount: D) -> F64 { F64(amount.units) / F64(10.pow(D.places)) }
