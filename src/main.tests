// These tests run the real main on a simulated machine.
import server/scenarios { CommandResult, run_command, start_command }
import ./samples { small_json, with_current_json }

fn with_tool(scene: fn()) {
  scenarios.run(main, autostart: false, files: [("night.json", small_json)], scene)
}

// Runs the tool on the small night, after one change to its text.
fn run_changed(before: Str, after: Str) -> CommandResult {
  run_command("- --seconds 0.2", input: small_json.replace(before, after))
}

test "it prints the advice for the file, the seed and the length that it's given" with scenarios {
  tonight = night.parse(small_json)
  run = Run { seed: -3, seconds: 0.2 }
  tuned = advice.advise(tonight, run)
  with_tool(() => {
    expect run_command("night.json --seed -3 --seconds 0.2")
      == CommandResult { stdout: report.text(tonight, run, tuned, lists_all: false) }
    expect run_command("- --seed -3 --seconds 0.2 --all", input: small_json)
      == CommandResult { stdout: report.text(tonight, run, tuned, lists_all: true) }
  })
}

test "a layer's height has no effect with guide_star" with scenarios {
  with_tool(() => {
    expect run_changed(`"weight": 1`, `"weight": 1, "height_m": 100000`)
      == run_command("night.json --seconds 0.2")
  })
}

test "it exits with 1 if it has nothing to recommend" with scenarios {
  with_tool(() => {
    result = run_changed("[0.2, 0.5]", "[0.81, 1]")
    expect result.exit_code == 1
    expect result.stdout.starts_with("No recommendation: no gain passes the delay stability check.")
  })
}

test "it exits with 0 if it keeps a setting, and never keeps an unstable gain" with scenarios {
  // No listed gain passes, and the loop is sharp with either of these current gains.
  (gain, exit_code, first_line) = each(
    (0.8, 0, "Keep the loop at 500 Hz with a gain of 0.8."),
    (0.81, 1, "No recommendation: no gain passes the delay stability check."),
  )
  source = with_current_json("\{ \"speed_hz\": 500, \"gain\": {gain} }")
  with_tool(() => {
    result = run_command("- --seconds 0.2", input: source.replace("[0.2, 0.5]", "[1]"))
    expect result.exit_code == exit_code and result.stdout.lines()[0] == first_line
    expect result.stdout.contains("The loop can't stay as it is") == (exit_code == 1)
  })
}

test "it recommends no speed at which the sensor would see no spot" with scenarios {
  // This star gives a lenslet 47 photons in a second, and the slowest speed is 200 Hz.
  faint = small_json.replace(`"magnitude": 11`, `"magnitude": 18`)
  with_tool(() => {
    result = run_command("- --seconds 0.2", input: faint.replace(`, "read_noise_e": 1`, ""))
    expect result.stdout.lines()[0] == "No recommendation: the star is too faint for every speed."
    expect result.exit_code == 1 and not result.stdout.contains("Strehl")
  })
}

test "it says so if the run ends before the loop could correct anything" with scenarios {
  with_tool(() => {
    result = run_changed(
      `"delay_frames": 2, "speeds_hz": [200, 500], "gains": [0.2, 0.5]`,
      `"delay_frames": 10, "speeds_hz": [50]`,
    )
    expect result.exit_code == 1 and result.stdout.contains("Raise --seconds.")
  })
}

fn refused(message: Str) -> CommandResult {
  CommandResult { exit_code: 2, stderr: "mirrortune: {message}\n" }
}

test "it exits with 2 for a mistake in its input" with scenarios {
  with_tool(() => {
    expect run_command("missing.json") == refused(`"missing.json": no such file or folder`)
    expect run_changed(`"delay_frames": 2`, `"delay_frames": 0`)
      == refused(`-: "loop.delay_frames": must be 1 to 100`)
    expect run_changed(`"obstruction_m": 0.4`, `"obstruction_m": 1.8`)
      == refused("no lenslet is half lit: use more lenslets, or a smaller obstruction")
    expect run_command("-", input: "").exit_code == 2
    expect run_command("night.json --seconds 0").exit_code == 2
  })
}

test "it exits with 3 if its report is lost" with scenarios {
  with_tool(() => {
    tool = start_command("- --seconds 0.2")
    tool.close_output()
    tool.type_text(small_json)
    tool.close_input()
    expect tool.wait_for_exit(10s) == 3
    expect tool.stderr().starts_with("mirrortune: the output is incomplete: ")
  })
}

test "it prints its help and exits with 0" with scenarios {
  help = """
    usage: mirrortune [options] NIGHT
    Recommends an adaptive optics loop's speed and gain for tonight's wind and guide star.
      NIGHT        a JSON file that describes the night and the instrument
      --seed N     chooses the air and the noise (1 by default)
      --seconds N  how long to simulate each setting (0.1 to 3600.0) (2 by default)
      --all        list every setting, and not just the best
      -h, --help

    """
  with_tool(() => {
    expect run_command("--help") == CommandResult { stdout: help }
    expect run_command("night.json -h") == CommandResult { stdout: help }
  })
}
