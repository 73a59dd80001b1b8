// These tests run the command on a simulated machine, with a short search. The scripts in test/ run
// the full one.
import tasks
import server/scenarios {
  CommandResult, check_concurrent, main_host, read_file, run_command, start_command, write_file,
}
import ./samples { arch }
import ./scraping { between }

fn quick_main() -> u8 {
  run_command_line(Plan {
    pools: 2,
    draws: 32,
    rounds: [search.Round { pools: 1, generations: 2 }],
  })
}

fn with_tool(scene: fn()) {
  scenarios.run(quick_main, autostart: false, files: [("arch", arch), ("bad", "0 0\n1\n")], scene)
}

fn refusal(message: Str) -> CommandResult {
  CommandResult { exit_code: 2, stderr: "linkage: {message}\n" }
}

test "it shows the foot's path beside the stride" with scenarios {
  with_tool(() => {
    result = run_command("arch toy --cross-check")
    expect result.exit_code == 0 and result.stderr == ""
    expect result.stdout.lines()[0].words().list() == ["Your", "stride", "The", "foot's", "path"]
    expect result.stdout.contains("Tried 128 linkages at 64 crank angles each.")
    expect run_command("arch toy") == result
    expect run_command("arch toy --seed 2") != result
    expect run_command("arch toy --size 61") != result
  })
}

test "bad input is refused with a reason" with scenarios {
  with_tool(() => {
    expect run_command("missing toy") == refusal("\"missing\": no such file or folder")
    expect run_command("bad toy") == refusal("line 2: expected two numbers, as in 12.5 -3")
    expect run_command("arch toy --size 19").exit_code == 2
    expect run_command("arch toy --size 151").exit_code == 2
    expect read_file("toy/templates.svg") is none
  })
}

test "the templates are for the linkage that's reported" with scenarios {
  with_tool(() => {
    rows = run_command("arch toy").stdout
      .lines()
      .filter(line => line.ends_with(" mm"))
      .map(line => line[10..].words().list().join(" "))
    sheet = read_file("toy/templates.svg") else panic("it's saved")
    expect rows.size == 6 and rows.all(row => sheet.contains(row))
  })
}

test "the picture is of the linkage that's reported" with scenarios {
  with_tool(() => {
    lines = run_command("arch toy").stdout.lines().map(line => "{line}")
    picture = read_file("toy/assembly.svg") else panic("it's saved")
    shared = lines.filter(line => line.starts_with("The foot misses") or line.starts_with("Lay"))
    expect shared.size == 2 and shared.all(line => picture.contains(line))
  })
}

test "the report and both drawings say to trim the dowels, just after stacking" with scenarios {
  with_tool(() => {
    step =
      "Trim each dowel flush with the parts it joins. Only the axle may stick out, at the back."
    shown = run_command("arch toy{each("", " --legs 2 --wood 20")}").stdout
    expect shown.contains("each in its own layer.\n{step}\n")
    for name in ["templates.svg", "assembly.svg"] {
      drawing = read_file("toy/{name}") else panic("it's saved")
      expect between(drawing, "each in its own layer.</text>\n", "\n").ends_with(">{step}</text>")
    }
  })
}

test "a doodle that runs on gives the toy of its first lap, and the report says so" with scenarios {
  with_tool(() => {
    write_file("lifted", "{arch}0 0\n")
    write_file("twice", arch.repeat(2))
    notice = "Your doodle runs on past its start, so the rest was left out."
    lifted = run_command("lifted one").stdout
    expect not lifted.contains(notice)
    expect run_command("twice two").stdout == lifted.replace("Tried", "{notice}\nTried")
    for name in ["templates.svg", "assembly.svg"] {
      expect read_file("one/{name}") is some(drawing) and read_file("two/{name}") == drawing
    }
  })
}

test "a poor fit is saved, and only the report warns of it" with scenarios {
  with_tool(() => {
    write_file("star", "0 0\n5 9\n10 0\n-1 6\n11 6\n")
    result = run_command("star toy")
    expect result.exit_code == 0 and result.stderr == "" and result.stdout.contains("poor fit")
    for name in ["templates.svg", "assembly.svg"] {
      expect read_file("toy/{name}") is some(drawing) and not drawing.contains("poor fit")
    }
  })
}

test "legs add the bob to the report, and a step to it and both drawings" with scenarios {
  with_tool(() => {
    (legs, degrees) = each((2, 180), (3, 120), (4, 90), (5, 72), (6, 60))
    step = "Make {legs} of each part, and link the cranks to turn together, {degrees}° apart."
    alone = run_command("arch toy").stdout
    shown = run_command("arch toy --legs {legs}").stdout
    bob = "On {legs} legs, the body bobs by {between(shown, "bobs by ", " mm")} mm."
    expect shown
      == alone.replace("\n  frame", "{bob}\n\n  frame").replace("\nSaved", "{step}\n\nSaved")
    for name in ["templates.svg", "assembly.svg"] {
      drawing = read_file("toy/{name}") else panic("it's saved")
      expect drawing.ends_with(">{step}</text>\n</svg>\n") and not drawing.contains("bobs")
    }
  })
}

test "wood adds a row to the report, and sets the width of each part in both drawings"
    with scenarios {
  with_tool(() => {
    wood = each(10..=20)
    usual = run_command("arch toy").stdout
    expect run_command("arch toy --wood {wood}") == CommandResult {
      exit_code: 0,
      stdout: usual.replace("\nLay", "  wood    width           {wood}.0 mm\n\nLay"),
    }

    for name in ["templates.svg", "assembly.svg"] {
      drawing = read_file("toy/{name}") else panic("it's saved")
      expect drawing.count("stroke-width=\"{wood}.0\"") == 4
      expect drawing.contains(">Drilling templates for {wood} mm wood<")
        == (name == "templates.svg")
    }
  })
}

test "a bad room, count of legs, bob or wood is refused by name" with scenarios {
  with_tool(() => {
    for (option, values) in [
      ("--room", "150 150x x120 0x120 150x0 1001x1 1x1001 1x2x3 150X120 1.5x2 +1x2 1x-2 "),
      ("--legs", "1 7 2.0 two "),
      ("--bob", "0 0.0 150.1 1.25 1.20 1. . 1e1 -1 -.5 1,5 nan 99999999999999999999 "),
      ("--wood", "9 21 0 -14 12.5 14.0 1e1 0x10 1_4 14mm wide 99999999999999999999 "),
    ] {
      for value in values.split(' ') {
        legs = if option == "--bob" { " --legs 2" } else { "" }
        result = run_command("arch toy{legs} {option}={value}")
        expect result.exit_code == 2 and result.stdout == ""
        expect result.stderr.starts_with("linkage: {option}")
      }
    }

    alone = run_command("arch toy --bob 2")
    expect alone.exit_code == 2 and alone.stderr.contains("--bob needs --legs")
    expect read_file("toy/templates.svg") is none
  })
}

test "the loosest limits only add the sweep to the report" with scenarios {
  with_tool(() => {
    usual = run_command("arch one --legs 2").stdout
    limited = run_command("arch two --legs 2 --bob 150 --room 1000x1000").stdout
    sweep = "The toy sweeps {between(limited, "sweeps ", " high")} high."
    expect limited == usual.replace("On 2 legs", "{sweep}\nOn 2 legs")
    for name in ["templates.svg", "assembly.svg"] {
      expect read_file("one/{name}") is some(drawing) and read_file("two/{name}") == drawing
    }
  })
}

test "if no toy is within the limits, the earlier drawings are left alone" with scenarios {
  with_tool(() => {
    expect run_command("arch toy").exit_code == 0
    earlier = (read_file("toy/templates.svg"), read_file("toy/assembly.svg"))
    expect run_command("arch toy {each("--room 1x1", "--legs 2 --bob 0.1")}") == CommandResult {
      exit_code: 1,
      stderr: "linkage: no linkage was found within your limits\n",
    }

    expect (read_file("toy/templates.svg"), read_file("toy/assembly.svg")) == earlier
  })
}

test "the doodle isn't saved over" with scenarios {
  with_tool(() => {
    doodle = each("templates.svg", "assembly.svg")
    write_file(doodle, arch)
    result = run_command("{doodle} .")
    expect read_file(doodle) == arch
    expect result == refusal("the drawings would replace the doodle, so choose another folder")
  })
}

test "a folder that ends in /. is that folder, whether or not it exists yet" with scenarios {
  with_tool(() => {
    if each(false, true) { expect run_command("arch toy --size 90").exit_code == 0 }
    expect run_command("arch toy/.") == run_command("arch other")
    expect read_file("toy/templates.svg") == read_file("other/templates.svg")
  })
}

table Ending | text: Str {
  dot        | "/."
  slash      | "/"
}

test "however many dots and slashes end a folder's name, it's the same folder" (
  first: Ending,
  second: Ending?,
  third: Ending?,
) with scenarios {
  with_tool(() => {
    folder = each("toy", "new/.toy.", ".")
    spelled = folder + first.text + (second?.text else "") + (third?.text else "")
    result = run_command("arch {spelled}")
    sheet = read_file(if folder == "." { "templates.svg" } else { "{folder}/templates.svg" })
    expect result == run_command("arch other") and sheet == read_file("other/templates.svg")
  })
}

test "a folder that can't be made is reported" with scenarios {
  with_tool(() => {
    result = run_command("arch bad/toy")
    expect result.exit_code == 3 and result.stdout == "" and result.stderr.contains("bad")
  })
}

// The picture and the templates both say how to tilt the frame, which differs from toy to toy.
fn tilt_in(file: Str) -> Text? {
  drawing = try read_file(file)
  if drawing.contains("Lay the frame") { between(drawing, "Lay the frame", "<") } else { none }
}

fn has_no_other_toys_picture() -> Bool {
  tilt_in("toy/assembly.svg") is none or tilt_in("toy/assembly.svg") == tilt_in("toy/templates.svg")
}

test "a disk that fills up doesn't leave new templates beside the old picture" with scenarios {
  with_tool(() => {
    expect run_command("arch toy").exit_code == 0
    main_host().edit_disk(disk => disk.free_bytes = 10_000)  // The picture alone needs more.
    _ = run_command("arch toy --size 90")
    expect has_no_other_toys_picture()
  })
}

test "two runs at once leave the templates and the picture of one of them" with scenarios {
  with_tool(() => check_concurrent("arch toy", "arch toy --size 90"))
}

test "whatever fails or overlaps, the picture is never of another toy" with scenarios {
  set_time_limit(120s)
  with_tool(() => {
    expect run_command("arch toy").exit_code == 0
    commands = ["arch toy --size 30", "arch toy --size 90"][..each(1, 2)]
    results = simulate(() => tasks.map(commands, command => run_command(command)))
    expect tilt_in("toy/templates.svg") is not none and has_no_other_toys_picture()
    if results.all(result => result.exit_code == 0) {
      expect tilt_in("toy/assembly.svg") is not none
    }

    // Nothing that's left behind gets in the next run's way.
    expect run_command("arch toy").exit_code == 0
    expect tilt_in("toy/assembly.svg") == tilt_in("toy/templates.svg")
  })
}

test "a reader that goes away ends the tool with 141, after it has saved" with scenarios {
  with_tool(() => {
    process = start_command("arch toy")
    process.close_output()
    expect process.wait_for_exit(1m) == 141
    expect read_file("toy/templates.svg") is not none
  })
}
