// These tests run the real main on a simulated machine, and try its options and exit codes. Those
// in command_tests/ use the same helpers to try its reports, with a file for each subject.
import server/scenarios { CommandResult, run_command }

// Runs a test's commands on a machine where the file `p` holds this source.
pub fn with_program(source: Str, scene: fn()) {
  scenarios.run(main, autostart: false, files: [("p", source)], scene)
}

// Runs one command on a machine with no files, with this source as its standard input.
pub fn run_piped(arguments: Str, source: Str = "") -> CommandResult {
  var outcome = CommandResult {}
  scenarios.run(main, autostart: false, () => { outcome = run_command(arguments, input: source) })
  outcome
}

test "a mistake in the program exits with 1, and nothing runs" with scenarios {
  expect run_piped("run -", "print 1\nprint y")
    == CommandResult { exit_code: 1, stderr: "shadow: -:2:7: `y` isn't defined here\n" }
}

test "a program that stops early still gets its report" with scenarios {
  with_program("print 5\nprint 1 / 0", () => {
    outcome = run_command("run p")
    expect (outcome.exit_code, outcome.stderr) == (1, "shadow: p:2: division by zero\n")
    expect outcome.stdout.contains("Stopped early at line 2: division by zero\n\nValues\n")
  })
}

test "a wrong option or a missing file exits with 2" with scenarios {
  expect run_piped("run x")
    == CommandResult { exit_code: 2, stderr: "shadow: \"x\": no such file or folder\n" }
  for option in ["-d 0", "-d 101", "-r sideways", "--shadow-limit -1"] {
    expect run_piped("run - {option}").exit_code == 2
  }
}

test "the command line overrides the program's choices" with scenarios {
  with_program("digits 3; rounding up", () => {
    expect run_command("run p").stdout.starts_with("3 digits, rounding up,")
    expect run_command("run p -d 1").stdout.starts_with("1 digit, rounding up,")
    expect run_command("run p -r floor").stdout.starts_with("3 digits, rounding floor,")
    expect run_command("run -", input: "").stdout.starts_with("7 digits, rounding half_even,")
  })
}

test "the help for --top doesn't offer a value that's refused" with scenarios {
  expect run_piped("run - --top 0").exit_code == 2
  expect run_piped("run - --top {Int.max_value()}", "x = 1 / 3").exit_code == 0
  expect run_piped("run --help").stdout.contains("how many lines to rank (at least 1)")
}

test "the help lists each command's options in order" with scenarios {
  expect run_piped("run --help").stdout == """
    usage: shadow run [options] FILE
    run it once, and show where its digits went
      -d, --digits N       significant decimal digits, in place of the program's own or 7
      -r, --rounding RULE  half_even (the usual), half_up, half_down, up, down, ceiling or floor
      --shadow-limit N     most digits in a shadow's numerator or denominator (1000 by default)
      --bounds B           significant digits in a lost shadow's bounds, or 0 for none (100 by default)
      --max-passes N       most times that a while loop may go around (at least 0) (1000000 by default)
      --top N              how many lines to rank (at least 1) (10 by default)
      --fractions          show shadows and bounds in full
      -h, --help

    """
  expect run_piped("sweep --help").stdout == """
    usage: shadow sweep [options] FILE
    find how few digits each printed value needs
      --from N             the lowest precision to try (2 by default)
      --to N               the highest precision to try (16 by default)
      -k, --keep N         the correct digits that a value has to keep (3 by default)
      -r, --rounding RULE  half_even (the usual), half_up, half_down, up, down, ceiling or floor
      --shadow-limit N     most digits in a shadow's numerator or denominator (1000 by default)
      --bounds B           significant digits in a lost shadow's bounds, or 0 for none (100 by default)
      --max-passes N       most times that a while loop may go around (at least 0) (1000000 by default)
      -h, --help

    """
}
