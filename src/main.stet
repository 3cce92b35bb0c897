// climb [SCENE]
//
// Reads a scene, and says how many blocks it needs.
import cli
import io
import system
import ./scene { Scene }

// Plans how a robot builds a block structure that it has to climb.
data Options {
  file: cli.FileOrDash?,  // the scene, which is standard input if it's left out
}

Options is cli.Cli { file as "SCENE" }

table Outcome | exit_code: u8 {
  bad_input   | 2
}

data Failure { outcome: Outcome, message: Text }

fn read_scene(file: cli.FileOrDash?) -> Scene {
  bytes = io.reader_or_stdin(if file is some(named) { named.path() } else { none })
      .read_all() catch e {
    fail Failure { outcome: :bad_input, message: "{e}" }
  }

  Scene.parse(bytes.utf8_lossy()) catch e {
    place = if e.line is some(line) { "line {line}: " } else { "" }
    fail Failure { outcome: :bad_input, message: "{place}{e.problem.message}" }
  }
}

fn run(options: Options) {
  Console.print(read_scene(options.file).block_count().with_noun("block", "blocks"))
}

fn main() -> u8 {
  options = cli.read<Options>("climb") catch e { return cli.report(e) }
  run(options) catch failure {
    return io.report(failure.outcome.exit_code, "climb: {system.unquoted_line(failure.message)}")
  }

  0
}
