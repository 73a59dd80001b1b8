// linkage DOODLE
//
// Searches for a linkage whose foot follows a doodled stride, and shows the best one.
import cli
import io
import system
import ./design { Design }
import ./report
import ./search { Plan, Settings }
import ./stride { DoodleError, StrideSize }

// Finds a crank-and-rod linkage whose foot follows a doodled stride.
data Options {
  doodle: cli.File,       // the stride, as an "x y" point on each line, with y upward
  size: StrideSize = 60,  // the stride's longer side, in millimeters
  seed: Int = 1,          // picks the random linkages that the search starts from
  cross_check: Bool,      // check every SIMD score against the plain version's
}

Options is cli.Cli { doodle as "DOODLE", size as "--size MM" }

table Problem   | exit_code: u8 {
  nothing_found | 1
  bad_input     | 2
  lost_output   | 3
}

type Failure { problem: Problem, message: Text }

fn read_stride(doodle: Path, size: StrideSize) -> stride.Stride {
  stride.from_doodle(io.read_text(doodle), size) catch e {
    fail Failure { problem: :bad_input, message: "{e}" }
  }
}

fn run(options: Options, plan: Plan) {
  target = read_stride(options.doodle.path(), options.size)
  outcome =
    search.run(target, plan, Settings { seed: options.seed, cross_check: options.cross_check })
  winner = outcome.best else fail Failure {
    problem: :nothing_found,
    message: "every linkage that was tried drags on the ground",
  }

  chosen = Design(winner, target)
  io.with_stdout(print => print(report.text(chosen, target, outcome.tried))) catch e {
    fail Failure { problem: :lost_output, message: "{e}" }
  }
}

// The plan is a parameter so that tests can run the whole command with a short search.
fn run_command_line(plan: Plan) -> u8 {
  options = cli.read<Options>("linkage") catch e { return cli.report(e) }
  run(options, plan) catch failure {
    return io.report(failure.problem.exit_code, "linkage: {system.unquoted_line(failure.message)}")
  }

  0
}

fn main() -> u8 { run_command_line(search.full_plan) }
