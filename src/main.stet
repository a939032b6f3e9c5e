// The command itself. Only this module reads or writes anything.
import cli
import io
import system
import ./batches { Batches }
import ./cuts
import ./grade
import ./grain { Grain }
import ./paint { Painter }
import ./report
import ./sawing { Sawing }
import ./script { Mistake }
import ./sheet
import ./tree

// The picture and the tally are each given every board once, in order.
claim before sheet.draw(_, sawing, boards, _) {
  grade.has_each_once(boards, sawing.boards) and grade.is_in_order(boards)
}

claim before report.tally(listed, _) { sheet.draw(boards: listed) returned _ }

// Grows the tree that TREE describes and saws its log as CUTS says. Saves a PPM picture as PICTURE,
// and prints a tally of the boards.
data Options {
  tree: cli.File,
  cuts: cli.File,
  picture: cli.File,
  scale: Scale = 1,  // pixels for each millimeter of a board
}

type Scale = F64 where 0.01 <= it <= 20, "must be from 0.01 to 20"

Options is cli.Cli { tree as "TREE", cuts as "CUTS", picture as "PICTURE" }

table Trouble     | exit_code: u8 {
  bad_description | 1
  bad_command     | 2
  lost_output     | 3
}

data Failure { trouble: Trouble, message: Text }

fn load<T: Owned>(file: cli.File, parse: fn(Str) -> T fails Mistake | Failure) -> T {
  text = io.read_text(file.path()) catch e {
    fail Failure { trouble: :bad_command, message: e.unquoted() }
  }

  parse(text) catch Mistake(mistake) {
    place = if mistake.line is some(line) { "{file.text()}:{line}" } else { copy file.text() }
    fail Failure { trouble: :bad_description, message: "{place}: {mistake.message}" }
  }
}

fn refuse_to_overwrite(input: cli.File, picture: cli.File) {
  is_same = io.is_same_file(input.path(), picture.path()) catch e {
    fail Failure { trouble: :bad_command, message: e.unquoted() }
  }

  if is_same {
    fail Failure { trouble: :bad_command, message: "the picture would overwrite {input.text()}" }
  }
}

fn refuse_if_too_large(megapixels: F64) {
  if megapixels > F64(sheet.max_megapixels) {
    problem = "the picture could be over {sheet.max_megapixels} megapixels"
    fail Failure { trouble: :bad_command, message: "{problem}: lower --scale, or saw fewer boards" }
  }
}

// Stops as soon as the boards so far would make too large a picture.
fn saw(cuts_text: Str, grain: Grain, scale: Scale) -> Sawing {
  var batches = Batches(cuts.carry_out(cuts_text, grain), grain)
  while batches.do_next() {
    refuse_if_too_large(sheet.megapixels(grain, batches.so_far(), scale))
  }

  batches.finish()
}

fn run(options: Options) {
  refuse_to_overwrite(options.tree, options.picture)
  refuse_to_overwrite(options.cuts, options.picture)

  grain = Grain(load(options.tree, tree.parse))
  sawing = load(options.cuts, text => saw(text, grain, options.scale))
  boards = grade.grade_all(sawing.boards, grain, sawing.pins)
  picture = sheet.draw(Painter(grain), sawing, boards, options.scale)
  {
    io.save_with(options.picture.path(), add => picture.write_ppm(add))
    io.write_stdout(report.whole(grain.tree, sawing, boards))
  } catch e {
    fail Failure { trouble: :lost_output, message: e.unquoted() }
  }
}

fn main() -> u8 {
  options = cli.read<Options>("grain") catch e { return cli.report(e) }
  run(options) catch failure {
    return io.report(failure.trouble.exit_code, "grain: {system.unquoted_line(failure.message)}")
  }

  0
}
