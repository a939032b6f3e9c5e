// A tree as the teacher describes it, and the file that describes one.
import random
import ./branch { Branch }
import ./rings { RingWidth, Rings, Year }
import ./script { Bearing, Mistake, Statement, one_of }
import ./species { Species }
import ./units { Mm }

// These are beyond any tree that a mill has seen.
const max_years = 5000
pub const max_radius: Mm = 6000
const max_length: Mm = 30_000

// Lets the same description grow another tree, with other small irregularities.
pub type Seed = Int where 0 <= it <= 1_000_000_000

pub data Lean { degrees: Int = 0, toward: Bearing = 0 }

pub data Tree {
  species: Species,
  seed: Seed,
  rings: Rings,
  length: Mm,
  taper: Mm,  // How much diameter the trunk loses in each meter of height.
  lean: Lean,
  branches: List<Branch> = [],
}

// Each year's wood is a cone around those before it. So at a height, the pith has already passed
// through this much of the ring record: the years before the tree was that tall.
pub fn Tree.depth_of_pith(self, height: F64) -> F64 { height * units.to_float(@taper) / 2000 }

// The year in which the tree grew past a height, if it did. Floats could get a tie wrong.
pub fn Tree.year_at_height(self, height: Mm) -> Year? {
  @rings.year_at(Mm.units(height.units * @taper.units / 200_000))
}

table Growth | usual_width: Mm {
  good       | 5
  fair       | 3
  lean       | 1.2
}

// A year that's only described by a word gets its width once the seed is known.
type YearsGrowth = described(Growth) | measured(RingWidth)

table Keyword | may_repeat: Bool {
  species     | false
  seed        | false
  length      | false
  taper       | false
  lean        | false
  years       | true
  rings       | true
  branch      | true
  whorl       | true
}

// What the file has said so far.
type Description {
  species: Species = :pine,
  seed: Seed = 0,
  length: Mm? = none,
  taper: Mm = 10,
  lean: Lean = Lean {},
  years: List<YearsGrowth> = [],
  whorls: List<Whorl> = [],
}

// Branches that are alike, evenly spaced around the trunk. A single branch is a whorl of one.
type Whorl {
  line: Int,
  count: Int,
  height: Mm,
  facing: Bearing,
  diameter: branch.Diameter,
  rise: branch.Rise,
  born: Year?,
  died: Year?,
  shed: Year?,
}

pub fn parse(text: Str) -> Tree {
  var description = Description {}, seen = Set<Keyword>(), statements = script.statements(text)
  for edit statement in statements {
    keyword = statement.read(one_of(Keyword.all.map(each => each.name)), Keyword.from_name)
    if seen.has(keyword) and not keyword.may_repeat {
      fail statement.mistake("'{keyword.name}' was already given")
    }

    seen.add(keyword)
    description.read(keyword, edit statement)
    statement.finish()
    if description.years.size > max_years {
      fail statement.mistake("a tree can't be more than {max_years} years old")
    }
  }

  description.grow()
}

fn Description.read(edit self, keyword: Keyword, edit statement: Statement) {
  match keyword {
    :species =>
      @species = statement.read(one_of(Species.all.map(each => each.name)), Species.from_name)
    :seed => @seed = statement.whole_number("a seed", 0, 1_000_000_000)
    :length => @length = statement.length("a length", 100, max_length)
    :taper => @taper = statement.length("a taper", 0, 200)
    :lean => {
      degrees = statement.whole_number("degrees", 0, 45)
      statement.keyword("toward")
      @lean = Lean { degrees, toward: statement.bearing() }
    }
    :years => {
      count = statement.whole_number("a number of years", 1, max_years)
      growth = statement.read("good, fair or lean", Growth.from_name)
      @years.grow_by(count, :described(growth))
    }
    :rings => loop {
      @years.push(:measured(statement.length("a ring's width", 0.05, 50)))
      if statement.is_finished() { break }
    }
    :branch => @whorls.push(read_whorl(1, edit statement))
    :whorl => {
      count = statement.whole_number("a number of branches", 1, 12)
      @whorls.push(read_whorl(count, edit statement))
    }
  }
}

fn read_whorl(count: Int, edit statement: Statement) -> Whorl {
  statement.keyword("at")
  height = statement.length("a height", 0, max_length)
  statement.keyword("facing")
  facing = statement.bearing()
  statement.keyword("diameter")
  diameter = statement.length("a diameter", 1, 1000)
  rise = if statement.accept("rise") { statement.whole_number("degrees", 0, 70) } else { 20 }
  born = read_year("born", edit statement)
  died = read_year("died", edit statement)
  shed = read_year("shed", edit statement)
  if not statement.is_finished() {
    fail statement.expected("rise, born, died or shed, in that order")
  }

  Whorl { line: statement.line, count, height, facing, diameter, rise, born, died, shed }
}

fn read_year(keyword: Str, edit statement: Statement) -> Year? {
  if not statement.accept(keyword) { return none }
  Year(statement.whole_number("a year", 1, max_years))
}

fn Description.grow(self) -> Tree {
  length = @length else fail file_mistake("the log needs a length, such as 'length 2400'")
  if @years.is_empty() {
    fail file_mistake("the tree needs some years, such as 'years 30 fair'")
  }

  rings = grow_rings(@years, @seed)
  if rings.radius() > max_radius {
    fail file_mistake("the rings add up to more than {units.show(max_radius)} mm")
  }

  var tree = Tree { species: @species, seed: @seed, rings, length, taper: @taper, lean: @lean }
  if tree.year_at_height(length) is none {
    fail file_mistake("the tree tapers to nothing before the top of the log")
  }

  for whorl in @whorls {
    first = whorl.first_branch(tree)
    for index in 0..whorl.count {
      facing = (first.facing + index * 360 / whorl.count).floor_mod(360)
      tree.branches.push(Branch { ..first, facing })
    }
  }

  tree
}

// Fails if this tree couldn't have had such a branch.
fn Whorl.first_branch(self, tree: Tree) -> Branch {
  if @height > tree.length { fail @mistake("the branch is above the top of the log") }

  arrival = tree.year_at_height(@height) else panic("the tree reaches the top of the log")
  born = @born else arrival
  if born < arrival {
    fail @mistake("the tree wasn't that tall until year {arrival}")
  }

  if @died is some(died) and died < born {
    fail @mistake("the branch can't die before it's born, in year {born}")
  }

  if @shed is some(shed) and not (@died is some(died) and died <= shed) {
    fail @mistake("the branch can't be shed before it has died")
  }

  if (@shed else @died else born) > tree.rings.years() {
    fail @mistake("the tree was felled after year {tree.rings.years()}")
  }

  first = Branch {
    height: @height,
    facing: @facing,
    rise: @rise,
    diameter: @diameter,
    born,
    died: @died,
    shed: @shed,
  }

  // A knot in the base would hide some of its rings.
  if units.to_float(@height) <= first.half_height() {
    fail @mistake("the branch is so low that it would cut through the base of the log")
  }

  first
}

fn Whorl.mistake(self, message: Str) -> Mistake { Mistake { line: @line, message } }

fn file_mistake(message: Str) -> Mistake { Mistake { line: none, message } }

fn grow_rings(years: [YearsGrowth], seed: Seed) -> Rings {
  claim result.years() == years.size

  var rings = Rings.new(), weather = random.new(seed)
  for year in years {
    percent = weather.between(75, 125)
    rings.grow_year(match year {
      :described(growth) => Mm.units(growth.usual_width.units * percent / 100)
      :measured(width) => width
    })
  }

  rings
}
