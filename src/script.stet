// What tree files and cuts files have in common: one statement on each line, made of words, with
// comments after #.
import ./units { Mm }

// Something wrong in a file. It has no line if it's about the file as a whole.
pub data Mistake { line: Int?, message: Text }

// One line's words, which are read from left to right.
pub type Statement { pub readonly line: Int, words: List<Text>, position: Size = 0 }

pub fn statements(text: Str) -> List<Statement> {
  var found = List<Statement>()
  for index, line in text.trim_prefix("\u{feff}").lines() {
    (code, _) = line.cut('#')
    words: List<Text> = code.words().map(word => word.lower_ascii())
    if not words.is_empty() { found.push(Statement { line: index + 1, words }) }
  }

  found
}

pub fn Statement.mistake(self, message: Str) -> Mistake { Mistake { line: @line, message } }

// A mistake about the word that would be read next.
pub fn Statement.expected(self, what: Str) -> Mistake {
  if @words.get(@position) is some(word) { return @mistake("expected {what}, but found '{word}'") }
  @mistake("expected {what}, but the line ended")
}

pub fn one_of(names: [Str]) -> Text { "one of {names.join(", ")}" }

// Looks at the next word without reading it.
pub fn Statement.next_word(self) -> Str? { @words.get(@position) }

pub fn Statement.is_finished(self) -> Bool { @position >= @words.size }

pub fn Statement.finish(self) {
  if not @is_finished() { fail @expected("the end of the line") }
}

// Reads the next word with `parse`, which returns none if the word isn't `what`.
pub fn Statement.read<T: Owned>(edit self, what: Str, parse: fn(Str) -> T?) -> T {
  word = @words.get(@position) else fail @expected(what)
  value = parse(word) else fail @expected(what)
  @position += 1
  value
}

// Reads the next word only if it's this one.
pub fn Statement.accept(edit self, keyword: Str) -> Bool {
  if @words.get(@position) is some(word) and word == keyword {
    @position += 1
    return true
  }

  false
}

pub fn Statement.keyword(edit self, keyword: Str) {
  if not @accept(keyword) { fail @expected("'{keyword}'") }
}

pub fn Statement.whole_number(edit self, what: Str, low: Int, high: Int) -> Int {
  claim if succeeds { low <= result <= high }

  @read("{what} from {low} to {high}", word => {
    number = try word.to_int()
    if low <= number <= high { number } else { none }
  })
}

pub fn Statement.length(edit self, what: Str, low: Mm, high: Mm) -> Mm {
  claim if succeeds { low <= result <= high }

  if @words.get(@position) is some(next) and Mm.read(next) is none {
    if next.to_float() is some(number) and units.to_float(low) <= number <= units.to_float(high) {
      fail @expected("{what} with at most two decimal places")
    }
  }

  @read("{what} from {units.show(low)} to {units.show(high)} mm", word => {
    length = try Mm.read(word)
    if low <= length <= high { length } else { none }
  })
}

// Degrees clockwise from the top, as seen from the base of the log.
pub type Bearing = Int where -360 <= it <= 360

pub fn Statement.bearing(edit self) -> Bearing { @whole_number("degrees", -360, 360) }

test "comments and blank lines are skipped, and lines keep their numbers" {
  found = statements("# A pine\r\n\r\n  Length\t2400  # mm\r\n")
  expect found == [Statement { line: 3, words: ["length", "2400"] }]
}

type Thousandths = Int where 0 <= it <= 30_000

test "a length is only blamed for its range if it's out of range" (thousandths: Thousandths) {
  word = "{thousandths / 1000}.{(thousandths % 1000).zero_pad(3)}"
  var statement = Statement { line: 1, words: [word] }, complaint = ""
  _ = statement.length("a length", 1, 20) catch mistake { complaint = mistake.message }

  is_in_range = 1000 <= thousandths <= 20_000
  expect complaint.contains("from 1 to 20 mm") != is_in_range
  expect complaint.is_empty() == (is_in_range and thousandths % 10 == 0)
}
