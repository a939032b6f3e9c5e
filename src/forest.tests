// Generated trees of every age, size and shape that a tree file allows. A SampleTree is small
// enough to look at all over, but these aren't, so a test has to choose where to look.
import random { Rng }
import ./grain { Grain }
import ./samples
import ./species { Species }
import ./tree { Seed, Tree }
import ./units { Mm }

pub fn grown(seed: Seed) -> Grain { samples.grown(description(seed)) }

// The tree file for a seed. Print it to see the tree that a test failed on. Some tests keep
// the seeds that once found a bug, so a change to the draws here would lose their trees.
pub fn description(seed: Seed) -> Text {
  var rng = random.new(seed)
  var text = "seed {seed}\n{trunk_statements(edit rng)}"
  bare = tree.parse(text) catch e { panic("{e.message}") }
  for _ in 0..amount(edit rng, 1, 10) { text += "\n{whorl_statement(edit rng, bare)}" }
  text
}

// Each order of magnitude is about as likely as another, and so is each end of the range.
fn amount(edit rng: Rng, low: Int, high: Int) -> Int {
  power = rng.float() * 1.1 - 0.05
  (F64(low) * (F64(high) / F64(low)).pow(power)).round().to_int_clamped(low, high)
}

fn length(edit rng: Rng, low: Mm, high: Mm) -> Mm {
  Mm.units(amount(edit rng, low.units, high.units))
}

fn trunk_statements(edit rng: Rng) -> Text {
  widths = ring_widths(edit rng)
  log_length = length(edit rng, 100, 30_000)

  // The steepest taper brings the tree almost to a point at the top of the log.
  steepest = min((widths.sum(width => width.units) * 200_000 - 1) / log_length.units, 20_000)
  taper = if steepest == 0 or rng.chance(0.15) {
    0
  } else {
    amount(edit rng, steepest.ceil_div(50), steepest)
  }

  """
    species {Species.all[rng.below(Species.all.size)].name}
    length {log_length}
    taper {Mm.units(taper)}
    lean {amount(edit rng, 1, 46) - 1} toward {rng.between(-360, 360)}
    rings {widths.map(units.show).join(" ")}
    """
}

// Runs of like years.
fn ring_widths(edit rng: Rng) -> List<Mm> {
  years = amount(edit rng, 1, if rng.chance(0.15) { 5000 } else { 150 })
  widest = min(Mm.units(tree.max_radius.units / years), 50)
  var widths = List<Mm>()
  while widths.size < years {
    width = length(edit rng, if rng.chance(0.3) { 0.05 } else { 1 }, widest)
    widths.grow_by(amount(edit rng, 1, years - widths.size), width)
  }

  widths
}

fn whorl_statement(edit rng: Rng, bare: Tree) -> Text {
  count = if rng.chance(0.6) { 1 } else { amount(edit rng, 2, 12) }
  height =
    Mm.units(if rng.chance(0.1) { bare.length.units } else { rng.between(200, bare.length.units) })
  facing = if rng.chance(0.3) { 90 * rng.below(4) } else { rng.between(-360, 360) }
  rise = rng.between(-10, 80).clamp(0, 70)

  // The thickest branch only just clears the base, and may be thicker than the trunk.
  clearance = 2 * F64(height.units) * F64(rise).to_radians().cos() - 1
  thickest = Mm.units(clearance.to_int_clamped(100, if rng.chance(0.2) { 100_000 } else { 10_000 }))
  diameter = length(edit rng, 1, thickest)
  "whorl {count} at {height} facing {facing} diameter {diameter} rise {rise} {life(edit rng, height, bare)}"
}

fn life(edit rng: Rng, height: Mm, bare: Tree) -> Text {
  last = bare.rings.years()
  arrival = bare.year_at_height(height) else panic("the tree reaches the top of the log")
  born = if rng.chance(0.6) { arrival } else { rng.between(arrival, last) }
  died = rng.between(born, last)
  match rng.below(5) {
    0 => "born {born}"
    1 | 2 => "born {born} died {died}"
    else => "born {born} died {died} shed {died + amount(edit rng, 1, last - died + 1) - 1}"
  }
}

test "every tree of the forest is accepted, and some reach each limit" {
  trees = List.filled_by(1000, seed => tree.parse(description(seed)))
  expect trees.any(each => each.rings.years() == 1)
    and trees.any(each => each.rings.years() == 5000)
  expect trees.any(each => each.length == 100) and trees.any(each => each.length == 30_000)
  expect trees.any(each => each.taper == 0) and trees.any(each => each.taper == 200)
  expect trees.any(each => each.lean.degrees == 0) and trees.any(each => each.lean.degrees == 45)
  expect trees.any(each => each.rings.radius() > 5000)
    and trees.any(each => each.branches.size > 40)
  expect trees.any(each => each.branches.any(branch => branch.diameter == 1000))
}
