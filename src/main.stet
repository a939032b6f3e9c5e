// The command itself. Only this module reads or writes anything.
import cli
import io
import system
import ./grain { Grain }
import ./paint { Painter }
import ./script { Mistake }
import ./sheet
import ./tree

// Grows the tree that TREE describes, and saves a PPM picture of the base of its log as PICTURE.
data Options { tree: cli.File, picture: cli.File }

Options is cli.Cli { tree as "TREE", picture as "PICTURE" }

table Trouble     | exit_code: u8 {
  bad_description | 1
  bad_command     | 2
  lost_output     | 3
}

data Failure { trouble: Trouble, message: Text }

fn load<T: Owned>(file: cli.File, parse: fn(Str) -> T fails Mistake) -> T {
  text = io.read_text(file.path()) catch e {
    fail Failure { trouble: :bad_command, message: e.unquoted() }
  }

  parse(text) catch mistake {
    place = if mistake.line is some(line) { "{file.text()}:{line}" } else { copy file.text() }
    fail Failure { trouble: :bad_description, message: "{place}: {mistake.message}" }
  }
}

fn refuse_to_overwrite(input: cli.File, picture: cli.File) {
  is_same = io.is_same_file(input.path(), picture.path()) catch e {
    fail Failure { trouble: :bad_command, message: e.unquoted() }
  }

  if is_same {
    fail Failure { trouble: :bad_command, message: "the picture would overwrite {input.text()}" }
  }
}

fn run(options: Options) {
  refuse_to_overwrite(options.tree, options.picture)
  painter = Painter(Grain(load(options.tree, tree.parse)))
  picture = sheet.draw(painter)
  io.save_with(options.picture.path(), add => picture.write_ppm(add)) catch e {
    fail Failure { trouble: :lost_output, message: e.unquoted() }
  }
}

fn main() -> u8 {
  options = cli.read<Options>("grain") catch e { return cli.report(e) }
  run(options) catch failure {
    return io.report(failure.trouble.exit_code, "grain: {system.unquoted_line(failure.message)}")
  }

  0
}
