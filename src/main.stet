// linkage DOODLE FOLDER
//
// Searches for a linkage whose foot follows a doodled stride, shows the best one, and saves its
// drilling templates.
import cli
import io
import system
import ./assembly
import ./body { Bob, Body, Legs, Room }
import ./choice { choose }
import ./design { Design }
import ./fit_model as model
import ./report
import ./search { Plan, Settings }
import ./stride { StrideSize }
import ./templates
import ./wood { Wood }

// Finds a crank-and-rod linkage whose foot follows a doodled stride.
data Options {
  doodle: cli.File,       // the stride, as an "x y" point on each line, with y upward
  folder: cli.File,       // where to save templates.svg and assembly.svg
  size: StrideSize = 60,  // the stride's longer side, in millimeters
  room: Room?,            // the most that the toy may sweep, in millimeters, such as 150x120
  legs: Legs?,            // how many linkages stand side by side
  bob: Bob?,              // the most that the body may bob on those legs, in millimeters
  wood: Wood?,            // the width of your wood, in millimeters, if it isn't 14
  seed: Int = 1,          // picks the random linkages that the search starts from
  cross_check: Bool,      // check every SIMD score against the plain version's
} where bob is none or legs is not none, "--bob needs --legs"

Options is cli.Cli {
  doodle as "DOODLE",
  folder as "FOLDER",
  size as "--size MM",
  room as "--room WIDTHxHEIGHT",
  legs as "--legs N",
  bob as "--bob MM",
  wood as "--wood MM"
}

fn Options.body(self) -> Body { Body { room: @room, legs: @legs, bob: @bob, wood: @wood } }

// Joining a name to the Path toy/. would make a /./, which is a marker in a Path. In a Setting it's
// only the folder itself, so the slash is added first.
fn Options.folder_path(self) -> Path {
  if not @folder.text().ends_with("/.") { return @folder.path() }

  with_slash: system.Setting = "{@folder.setting()}/"
  "{with_slash}"
}

table Problem   | exit_code: u8 {
  nothing_found | 1
  bad_input     | 2
  lost_output   | 3
}

type Failure { problem: Problem, message: Text }

// Nothing is saved any other way.
claim never uses files except [files.read, deliver]
claim never uses deliver except [run]

fn read_stride(doodle: Path, size: StrideSize) -> stride.Stride {
  stride.from_doodle(io.read_text(doodle), size) catch e {
    fail Failure { problem: :bad_input, message: "{e}" }
  }
}

fn templates_file(folder: Path) -> Path { "{folder}/templates.svg" }

fn picture_file(folder: Path) -> Path { "{folder}/assembly.svg" }

fn check_doodle_is_safe(doodle: Path, folder: Path) {
  for file in [templates_file(folder), picture_file(folder)] {
    is_doodle = io.is_same_file(doodle, file) catch e {
      fail Failure { problem: :lost_output, message: "{e}" }
    }

    if is_doodle {
      fail Failure {
        problem: :bad_input,
        message: "the drawings would replace the doodle, so choose another folder",
      }
    }
  }
}

// Runs take turns, and the old picture goes before the templates change. So wherever a run stops,
// it doesn't leave one toy's picture beside another's templates.
fn save_drawings(sheet: Str, picture: Str, folder: Path) {
  io.make_folders(folder)
  _lock = io.lock("{folder}/")
  io.save(picture_file(folder), assembly.placeholder)
  io.save(templates_file(folder), sheet)
  io.save(picture_file(folder), picture)
}

// The files come first, so that a closed pipe can't stop them from being saved.
fn deliver(chosen: Design, target: stride.Stride, tried: Int, passed_over: Design?, folder: Path) {
  // The templates, the picture and the report are all of the one design.
  claim before templates.svg(drawn) { identical(drawn, chosen) }
  claim before assembly.svg(drawn, _) { identical(drawn, chosen) }
  claim before report.text(shown, _, _, _) { identical(shown, chosen) }

  // What's saved first is the placeholder, then the templates, and then the picture.
  claim before io.save(_, contents, _) {
    match io.save.calls.size {
      0 => contents == assembly.placeholder
      1 => any templates.svg returned sheet { contents == sheet }
      else => any assembly.svg returned picture { contents == picture }
    }
  }

  claim if succeeds { io.save.calls.size == 3 and report.text called }

  save_drawings(templates.svg(chosen), assembly.svg(chosen, target), folder)
  io.with_stdout(print => {
    print(report.text(chosen, target, tried, passed_over))
    print("\nSaved templates.svg, to print at 100%, and assembly.svg, which shows the toy.\n")
  })
}

fn run(options: Options, plan: Plan) {
  // The search is for the stride that was read, and the body that was described.
  claim before choose(sought, described, _, _) {
    last read_stride returned doodled and identical(sought, doodled) and described == options.body()
  }

  // What's delivered is the search's winner, standing over that stride just where it was scored.
  claim before deliver(chosen, shown, _, _, _) {
    last read_stride returned doodled
      and identical(shown, doodled)
      and last choose returned outcome
      and outcome?.winner is some(winner)
      and chosen.body == options.body()
      and chosen.linkage == winner.candidate.linkage
      and chosen.turn == winner.candidate.turn
      and identical(chosen.miss, winner.score)
      and identical(chosen.placement.center, model.center(winner.candidate.linkage))
      and identical(chosen.placement.tilt, model.tilt(winner.candidate, doodled))
  }

  // The figures that the report gives are no more than the toymaker's.
  claim before deliver(chosen, _, _, _, _) {
    if options.room is some(most) and chosen.measures() returns figures {
      figures.printed_width() <= most.width and figures.printed_height() <= most.height
    }
  }

  claim before deliver(chosen, _, _, _, _) {
    if options.bob is some(most) and chosen.measures() returns figures {
      figures.stance is some(stance) and stance.printed_bob() <= most.tenths
    }
  }

  // On legs, the toy stands on its feet.
  claim before deliver(chosen, _, _, _, _) {
    if options.legs is not none and chosen.measures() returns figures {
      figures.stance is some(stance) and stance.capped_clearance >= 5.0
    }
  }

  // The toy doesn't jam in the toymaker's wood.
  claim before deliver(chosen, _, _, _, _) { chosen.linkage.clears_dowels(options.wood else 14) }

  claim read_stride.calls.size <= 1 and choose.calls.size <= 1

  target = read_stride(options.doodle.path(), options.size)
  folder = options.folder_path()
  check_doodle_is_safe(options.doodle.path(), folder)
  body = options.body()
  settings = Settings { seed: options.seed, cross_check: options.cross_check }
  found = choose(target, body, plan, settings) else fail Failure {
    problem: :nothing_found,
    message: if body.has_limits() {
      "no linkage was found within your limits"
    } else {
      "every linkage that was tried drags on the ground"
    },
  }

  chosen = Design(found.winner, target, body)
  deliver(chosen, target, found.tried, found.passed_over, folder) catch e {
    fail Failure { problem: :lost_output, message: "{e}" }
  }
}

// The plan is a parameter so that tests can run the whole command with a short search.
fn run_command_line(plan: Plan) -> u8 {
  options = cli.read<Options>("linkage") catch e { return cli.report(e) }
  run(options, plan) catch failure {
    return io.report(failure.problem.exit_code, "linkage: {system.unquoted_line(failure.message)}")
  }

  0
}

fn main() -> u8 { run_command_line(search.full_plan) }
