// climb [SCENE] [--from START] [--memory MB] [--seconds N] [--anyhow]
//
// Reads a scene, and prints the steps that build it. A summary goes to standard error.
import cli
import io
import system
import ./deadline { Deadline, Seconds }
import ./meter { Budget }
import ./plan { Plan }
import ./planner
import ./report
import ./scene { Scene, draws }
import ./search { Megabytes }
import ./tries

// Plans how a robot builds a block structure that it has to climb.
data Options {
  file: cli.FileOrDash?,     // the scene, which is standard input if it's left out
  from: cli.FileOrDash?,     // the heights when the robot begins, drawn like a scene
  memory: Megabytes = 1024,  // give up when the search's states fill this many megabytes
  seconds: Seconds = 60,     // give up when the search has taken this many seconds
  anyhow: Bool = false,      // on a bare site, settle for a rougher plan if the search isn't quick
}

Options is cli.Cli {
  file as "SCENE",
  from as "--from START",
  memory as "--memory MB",
  seconds as "--seconds N",
  anyhow as "--anyhow"
}

table Reason  | exit_code: u8 {
  impossible  | 1
  bad_input   | 2
  gave_up     | 3
  output_lost | 4
}

data Failure { reason: Reason, message: Text }

fn gave_up(state_count: Int, why: Str) -> Failure {
  Failure { reason: :gave_up, message: "gave up after {state_count.with_commas()} states: {why}" }
}

fn bad_input(message: Str) -> Failure { Failure { reason: :bad_input, message } }

const max_scene_bytes = 1 << 20

// Returns none for standard input.
fn path_of(file: cli.FileOrDash?) -> Path? {
  if file is some(named) { named.path() } else { none }
}

// Each error's message begins with the prefix.
fn read_drawing(file: cli.FileOrDash?, prefix: Str) -> Scene {
  claim if succeeds {
    last io.Reader.read_all(_, _) returned input and draws(input.utf8_lossy().lines(), result)
  }

  bytes = io.reader_or_stdin(path_of(file)).read_all(max_scene_bytes) catch e {
    message = if e.reason is :too_large { "the scene is larger than 1 MB" } else { "{e}" }
    fail bad_input("{prefix}{message}")
  }

  Scene.parse(bytes.utf8_lossy()) catch e {
    place = if e.line is some(line) { "line {line}: " } else { "" }
    fail bad_input("{prefix}{place}{e.problem.message}")
  }
}

fn read_scene(options: Options) -> Scene {
  if options.from is none { return read_drawing(options.file, "") }
  if path_of(options.file) is none and path_of(options.from) is none {
    fail bad_input("only one of the scene and the start can come from standard input")
  }

  finished = read_drawing(options.file, "")
  finished.starting_from(read_drawing(options.from, "start: "))
    else fail bad_input("the start must have the same rows, columns and supply point as the scene")
}

// The scene's finished heights are those that were read from this file.
spec fn is_drawn_in(file: cli.FileOrDash?, scene: Scene) -> Bool {
  any read_drawing(named, _) returned drawing {
    named == file
      and (drawing.width, drawing.rows, drawing.supply) == (scene.width, scene.rows, scene.supply)
      and drawing.target == scene.target
  } and any io.Reader.read_all(_, _) returned input { draws(input.utf8_lossy().lines(), scene) }
}

spec fn is_asked_for(options: Options, scene: Scene) -> Bool {
  is_drawn_in(options.file, scene)
    and if options.from is none {
      scene.starts_bare()
    } else {
      is_drawn_in(options.from, scene.reversed())
    }
}

fn run(options: Options) {
  // All that's printed is a checked plan for the scene and the start that the inputs draw.
  claim if succeeds {
    any planner.solve(_, _, _) returned solution {
      is_asked_for(options, solution.plan.scene)
        and io.printed() == report.listing(solution.plan.scene.width, solution.plan.steps)
    }
  }

  // A scene is refused only by a search of it that ran out of states, with no placement left out
  // for being too high. With a start, that search may be from either end, or else the scene has
  // been proved to have no plan.
  claim if fails Failure { reason: :impossible, .. } {
    any read_scene(_) returned scene {
      is_asked_for(options, scene)
        and (search.was_refuted(scene)
          or (not scene.starts_bare() and every checked: Plan { checked.scene != scene }))
    }
  }

  // Nothing is printed for a scene that has no plan.
  claim if fails Failure { reason: :impossible | :bad_input | :gave_up, .. } { io.printed() == "" }

  // Whatever an input is, it's read once, and only as far as it takes to see that it's over 1 MB.
  claim before io.Reader.read_all(_, max_bytes) { max_bytes == 1_048_576 }
  claim io.Reader.read_all.calls.size <= 1 + Int(options.from is not none)
  claim never uses files except [io.reader_or_stdin, io.Reader.read_all]
  claim never uses Stdin except [io.reader_or_stdin, io.Reader.read_all]

  claim before planner.solve(_, memory, seconds, may_be_rough) {
    memory == options.memory and seconds == options.seconds and may_be_rough == options.anyhow
  }

  // Only --anyhow gives a search a budget, and no rougher plan is sought without one.
  claim before Budget.of(_) { options.anyhow }

  // The clock is started once, when the scene and any start have been read.
  claim Deadline.after.calls.size <= 1
  claim before Deadline.after(seconds) { seconds == options.seconds and read_scene returned _ }

  // All that the clock can do is fail a check during the search, and then the run gives up.
  claim never uses Clock except [Deadline.after, Deadline.check]
  claim never uses Clock except [tries.find_jobs]
  claim not Deadline.check failed _ or fails Failure { reason: :gave_up, .. }

  scene = read_scene(options)
  has_start = options.from is not none
  solution = planner.solve(scene, options.memory, options.seconds, options.anyhow) catch e {
    fail match e {
      :impossible => Failure {
        reason: :impossible,
        message: "this scene can't be built{if has_start { " from that start" } else { "" }}",
      }
      :out_of_memory(state_count) =>
        gave_up(state_count, "try more --memory, or more bare ground for ramps")
      :out_of_height(state_count) =>
        gave_up(state_count, "there's no plan that keeps every column within 255 blocks")
      :out_of_time(state_count) =>
        gave_up(state_count, "time ran out, so try more --seconds, or more bare ground for ramps")
    }
  }

  report.print_listing(solution.plan) catch e {
    fail Failure { reason: :output_lost, message: "the plan is incomplete: {e}" }
  }

  io.print_error(report.summary(solution.plan, solution.state_count, has_start))
}

fn main() -> u8 {
  // Once the command line has been read, it exits with 0 only for a plan, and with 1 only for a
  // scene that can't be built.
  claim if cli.read returned _ {
    (result == 0) == (run returned _)
      and (result == 1) == (run failed Failure { reason: :impossible, .. })
  }

  // All that it prints is the help, or what one run does.
  claim run.calls.size <= 1
  claim never uses Stdout except [cli.read, cli.report, run]

  options = cli.read<Options>("climb") catch e { return cli.report(e) }
  run(options) catch failure {
    return io.report(failure.reason.exit_code, "climb: {system.unquoted_line(failure.message)}")
  }

  0
}
