// The settings at the top of a cuts file. Each may be given once, in any order.
import ./branch { PinLimit }
import ./carriage { Carriage }
import ./edging { Edger, Trim }
import ./mill { Kerf }
import ./script { Bearing, Mistake, Statement }
import ./stock { Stock, Width }
import ./units { Mm }

const max_widths = 12

pub table Setting | if_misplaced: Str {
  kerf            | "kerf and turn are given once, before the first cut"
  turn            | "kerf and turn are given once, before the first cut"
  edge            | "edge and trim are given once, before the first cut"
  trim            | "edge and trim are given once, before the first cut"
  pins            | "pins is given once, before the first cut"
}

pub fn setting_in(statement: Statement) -> Setting? { Setting.from_name(try statement.next_word()) }

pub type Setup {
  pub readonly kerf: Kerf = 3,
  pub readonly turn: Bearing = 0,
  pub readonly pins: PinLimit? = none,
  widths: List<Width>? = none,
  trim: Trim = 100,
  lines: Map<Setting, Int> = Map(),  // Where each was given.
}

// Each of the statements has to be a setting.
pub fn Setup.new(edit statements: [Statement]) -> Setup {
  var setup = Setup {}
  for edit statement in statements { setup.read(edit statement) }
  setup
}

fn Setup.read(edit self, edit statement: Statement) {
  setting = statement.read("a setting", Setting.from_name)
  if @lines.has(setting) { fail statement.mistake(setting.if_misplaced) }

  @lines[setting] = statement.line
  match setting {
    :kerf => @kerf = Kerf(statement.length("a kerf", 0, 20))
    :turn => @turn = statement.bearing()
    :edge => @widths = read_widths(edit statement)
    :trim => @trim = read_trim(edit statement)
    :pins => @pins = read_pin_limit(edit statement)
  }

  statement.finish()
}

// Returns none if the boards are to keep their bark.
pub fn Setup.edger(self, carriage: Carriage) -> Edger? {
  claim if succeeds and result is some(edger) { edger.stock.kerf == @kerf }

  if @widths is none and @lines.get(:trim) is some(line) {
    fail Mistake { line, message: "trim needs stock widths, such as 'edge 100 150'" }
  }

  @widths.map(widths => Edger { stock: Stock(widths, @kerf, carriage.breadth()), trim: @trim })
}

// edge WIDTH...
fn read_widths(edit statement: Statement) -> List<Width> {
  var widths = List<Width>()
  loop {
    widths.push(statement.whole_number("a width in whole millimeters", 20, 2000))
    if statement.is_finished() { return widths }
    if widths.size == max_widths {
      fail statement.mistake("edge takes at most {max_widths} widths")
    }
  }
}

fn read_trim(edit statement: Statement) -> Trim {
  statement.read("a multiple of 10 from 10 to 30000", word => Trim.of(try word.to_int()))
}

// Unlike other lengths, one that's too exact is refused with its range too.
fn read_pin_limit(edit statement: Statement) -> PinLimit {
  what = "a diameter from 1 to 20 mm with at most two decimal places"
  statement.read(what, word => PinLimit.of(try Mm.read(word)))
}
