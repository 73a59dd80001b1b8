// These tests run the command on a simulated machine, with a short search. The scripts in test/ run
// the full one.
import server/scenarios { CommandResult, run_command, start_command }
import ./samples { arch }

fn quick_main() -> u8 {
  run_command_line(Plan {
    pools: 2,
    draws: 32,
    rounds: [search.Round { pools: 1, generations: 2 }],
  })
}

fn with_tool(scene: fn()) {
  scenarios.run(quick_main, autostart: false, files: [("arch", arch), ("bad", "0 0\n1\n")], scene)
}

fn refusal(message: Str) -> CommandResult {
  CommandResult { exit_code: 2, stderr: "linkage: {message}\n" }
}

test "it shows the foot's path beside the stride" with scenarios {
  with_tool(() => {
    result = run_command("arch --cross-check")
    expect result.exit_code == 0 and result.stderr == ""
    expect result.stdout.lines()[0].words().list() == ["Your", "stride", "The", "foot's", "path"]
    expect result.stdout.contains("Tried 128 linkages at 64 crank angles each.")
    expect run_command("arch") == result
    expect run_command("arch --seed 2") != result
    expect run_command("arch --size 61") != result
  })
}

test "bad input is refused with a reason" with scenarios {
  with_tool(() => {
    expect run_command("missing") == refusal("\"missing\": no such file or folder")
    expect run_command("bad") == refusal("line 2: expected two numbers, as in 12.5 -3")
    expect run_command("arch --size 19").exit_code == 2
    expect run_command("arch --size 151").exit_code == 2
  })
}

test "a reader that goes away ends the tool with 141" with scenarios {
  with_tool(() => {
    process = start_command("arch")
    process.close_output()
    expect process.wait_for_exit(1m) == 141
  })
}
