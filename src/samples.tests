// What the tests of several modules share: small trees, and the ways to grow, saw and grade them.
import random
import ./batches { Batches }
import ./board { Board, Face }
import ./branch { PinLimit, Rise }
import ./cuts
import ./faces
import ./grade { Graded }
import ./grain { Grain }
import ./knot { Knot }
import ./mill { Block }
import ./paint { Painter }
import ./rings { RingWidth }
import ./sawing { Sawing }
import ./script { Bearing }
import ./space { Vec3, vec2 }
import ./spans { Span }
import ./species { Species }
import ./tree { Seed }
import ./units { Mm }

pub type LeanDegrees = Int where 0 <= it <= 45
pub type SampleYear = Int where 1 <= it <= 12
pub type SampleHeight = Int where 1 <= it <= 400
pub type SampleDiameter = Int where 1 <= it <= 50
pub type SampleWidth = RingWidth where it <= 9

pub data SampleBranch {
  height: SampleHeight,
  facing: Bearing,
  rise: Rise,
  diameter: SampleDiameter,
  years: [SampleYear; 3],
  dies: Bool,
  is_shed: Bool,
}

// A short log of 12 years. It's kept small so that a test can look at all of it.
pub data SampleTree {
  species: Species,
  seed: Seed,
  lean: LeanDegrees,
  toward: Bearing,
  widths: [SampleWidth; 10],
  branches: [SampleBranch; 4],
}

// Leaves out any branch that the command would refuse.
pub fn SampleTree.grain(self) -> Grain {
  var text = """
    species {@species.name}
    seed {@seed}
    length 400
    lean {@lean} toward {@toward}
    rings 9 {@widths.map(width => units.show(width)).join(" ")} 9
    """

  for branch in @branches {
    longer = "{text}\n{branch.statement()}"
    _ = tree.parse(longer) catch _ { continue }
    text = longer
  }

  grown(text)
}

pub fn SampleTree.with_all_shed(self) -> SampleTree {
  var tree = self
  for edit branch in tree.branches {
    branch = SampleBranch { ..branch, dies: true, is_shed: true }
  }

  tree
}

fn SampleBranch.statement(self) -> Text {
  years = @years.sorted()
  var text =
    "branch at {@height} facing {@facing} diameter {@diameter} rise {@rise} born {years[0]}"
  if @dies { text += " died {years[1]}" }
  if @dies and @is_shed { text += " shed {years[2]}" }
  text
}

pub fn grown(description: Str) -> Grain {
  Grain(tree.parse(description) catch e { panic("{e.message}") })
}

pub fn sawing_of(cuts_text: Str, grain: Grain) -> Sawing {
  Batches(cuts.carry_out(cuts_text, grain), grain).finish()
}

// In the order that they were sawn.
pub fn boards_of(cuts_text: Str, grain: Grain) -> List<Board> { sawing_of(cuts_text, grain).boards }

// With the best first.
pub fn grades_of(cuts_text: Str, grain: Grain) -> List<Graded> {
  sawing = sawing_of(cuts_text, grain)
  grade.grade_all(sawing.boards, grain, sawing.pins)
}

pub fn grade_of(board: Board, grain: Grain, pins: PinLimit?) -> Graded {
  grade.grade_all([board], grain, pins)[0]
}

// A meter of straight log that's 200 mm across, in 20 even rings, with these lines about branches.
pub fn plain_log(branches: Str = "") -> Grain {
  grown("length 1000\ntaper 0\nrings {"5 ".repeat(20)}\n{branches}")
}

// A log that has been grown, sawn and graded, and is ready to be drawn.
pub data Job { painter: Painter, sawing: Sawing, boards: List<Graded> }

pub fn job_for(tree_text: Str, cuts_text: Str) -> Job {
  grain = grown(tree_text)
  sawing = sawing_of(cuts_text, grain)
  boards = grade.grade_all(sawing.boards, grain, sawing.pins)
  Job { painter: Painter(grain), sawing, boards }
}

// The sawn pieces that have any wood on each face. Those of a thin, bowed tree may all be slabs,
// but their knots and faces are as worth testing as a board's.
pub fn sawn_pieces(cuts_text: Str, grain: Grain) -> List<Board> {
  log = cuts.carry_out(cuts_text, grain)
  log.mill.pieces
    .filter_map(piece => Board(piece.block, try piece.board_from, log.carriage))
    .filter(piece => Face.all.all(face => faces.wood_on(piece, face, grain).size > 0))
}

// A board that has a place just inside its lower face. It reaches `left` and `right` from there.
pub fn board_on(place: Vec3, up: Int, left: Mm, right: Mm, thickness: Mm) -> Board {
  across = space.toward(F64(up + 90))
  [x, y] = [across, space.toward(F64(up))].map(direction => {
    Mm.units((place.xy().dot(direction) * 100).floor().to_int() else panic("a place is finite"))
  }) else panic("a section has two directions")

  Board {
    block: Block { top: y + thickness, right: x + right, bottom: -y, left: left - x },
    upper_side: :top,
    across,
    up: space.toward(F64(up)),
  }
}

pub fn trimmed(board: Board, from: Size, to: Size) -> Board {
  Board { ..board, trimmed_to: Span { from, to } }
}

// A place in a branch's shape, a share of the way from its axis to its edge.
pub fn place_in(knot: Knot, reach: F64, degrees: Int, share: F64) -> Vec3 {
  offset = space.toward(F64(degrees)) * (share * knot.radius_at(reach))
  knot.axis_at(reach) + Vec3.of(knot.outward.perpendicular() * offset.x, offset.y * knot.stretch)
}

// Whether a place is in a knot's outline, once that's made longer and thicker by a margin all
// around.
pub fn is_near(knot: Knot, place: Vec3, margin: F64) -> Bool {
  offset = place - knot.origin
  reach = offset.xy().dot(knot.outward)
  from_axis =
    vec2(offset.xy().cross(knot.outward), (offset.z - reach * knot.slope) / knot.stretch).length()
  knot.start - margin <= reach <= knot.end + margin
    and from_axis <= knot.radius_at(reach + margin) + margin
}

// The boards of a small log that may bow right out of some of them, in any direction.
pub fn bowed_sawing(seed: Seed, is_edged: Bool) -> (Grain, Sawing) {
  var rng = random.new(seed)
  grain = grown("""
    seed {seed}
    length {rng.between(1000, 3000)}.5
    lean {rng.between(0, 45)} toward {rng.below(360)}
    rings 30 30 30
    """)

  side = ["top", "right", "bottom", "left"][rng.below(4)]
  cuts_text = "turn {rng.below(360)}\nsaw {side} {rng.between(8, 45)} x all"
  (grain, sawing_of(if is_edged { "edge 30\n{cuts_text}" } else { cuts_text }, grain))
}

// A plain model of the height at which a board's end is shown.
pub fn height_of_end(board: Board, grain: Grain) -> F64 {
  if board.trimmed_to is some(stretch) { return F64(stretch.from) }

  var height = 0
  while not faces.both_have_wood(board, height, grain) { height += 10 }
  F64(height)
}
