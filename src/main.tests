// These tests run the real main on a simulated machine, and try its options and exit codes. Those
// in command_tests/ use the same helpers to try its reports, with a file for each subject.
import server/scenarios { CommandResult, run_command }

// Runs a test's commands on a machine where the file `p` holds this source.
pub fn with_program(source: Str, scene: fn()) {
  scenarios.run(main, autostart: false, files: [("p", source)], scene)
}

// Runs one command on a machine with no files, with this source as its standard input.
pub fn run_piped(arguments: Str, source: Str = "") -> CommandResult {
  var outcome = CommandResult {}
  scenarios.run(main, autostart: false, () => { outcome = run_command(arguments, input: source) })
  outcome
}

test "values are shown both ways, and a lost shadow is marked" with scenarios {
  with_program("x = 2 / 3\nprint x, 0.5\nprint 1e30 * x", () => {
    expect run_command("run p -d 3 -r down --shadow-limit 20 --bounds 0").stdout.starts_with("""
      3 digits, rounding down, shadows of up to 20 digits

      Values
        line  value     rounded  shadow                      correct digits
           2  x         0.666    0.6666666…                  3.0
           2  0.5       0.5      0.5                         exact
           3  1e30 * x  6.66e29  lost (too large at line 3)  unknown

      """)
    expect run_command("run p --fractions").stdout.contains(" 0.6666667    2/3 ")
  })
}

test "a mistake in the program exits with 1, and nothing runs" with scenarios {
  expect run_piped("run -", "print 1\nprint y")
    == CommandResult { exit_code: 1, stderr: "shadow: -:2:7: `y` isn't defined here\n" }
}

test "a program that stops early still gets its report" with scenarios {
  with_program("print 5\nprint 1 / 0", () => {
    outcome = run_command("run p")
    expect (outcome.exit_code, outcome.stderr) == (1, "shadow: p:2: division by zero\n")
    expect outcome.stdout.contains("Stopped early at line 2: division by zero\n\nValues\n")
  })
}

test "a wrong option or a missing file exits with 2" with scenarios {
  expect run_piped("run x")
    == CommandResult { exit_code: 2, stderr: "shadow: \"x\": no such file or folder\n" }
  for option in ["-d 0", "-d 101", "-r sideways", "--shadow-limit -1"] {
    expect run_piped("run - {option}").exit_code == 2
  }
}

test "lines are ranked, each with its worst operation" with scenarios {
  with_program("a = 1.014  # too many digits\nb = a  - 1\nc = 1 / 3", () => {
    expect run_command("run p -d 3 --top 2").stdout == """
      3 digits, rounding half_even, shadows of up to 1,000 digits

      Lines that added relative error, worst first
        line  introduced  magnified  source
           2  0           0.28       b = a - 1
                worst: 1.01 - 1 = 0.01, shadow 0.014, correct digits 2.4 → 0.5
           1  0.0039      0          a = 1.014
                worst: stored as 1.01, shadow 1.014, correct digits exact → 2.4
        and 1 more, which --top shows

      """
    expect run_command("run -", input: "x = 1 / 4").stdout.ends_with("No operation had to round.\n")
  })
}

test "the command line overrides the program's choices" with scenarios {
  with_program("digits 3; rounding up", () => {
    expect run_command("run p").stdout.starts_with("3 digits, rounding up,")
    expect run_command("run p -d 1").stdout.starts_with("1 digit, rounding up,")
    expect run_command("run p -r floor").stdout.starts_with("3 digits, rounding floor,")
    expect run_command("run -", input: "").stdout.starts_with("7 digits, rounding half_even,")
  })
}

test "the report says where shadows were lost, and what cancelled afterward" with scenarios {
  with_program("root = sqrt(101)\nx = root - 10", () => {
    expect run_command("run p -d 4 --bounds 0").stdout.ends_with("""
      Lost shadows: 2 of 4 operations had none, so magnification there wasn't measured
        line  times  why         source
           1  1      irrational  root = sqrt(101)

      Cancellations that no shadow could check
        line  digits cancelled  source
           2  3                 x = root - 10
                worst: 10.05 - 10 = 0.05

      """)
  })
}

test "an int that's made of a lost shadow doesn't pass for exact" with scenarios {
  // The true 100th step of this map is nowhere near the rounded one.
  source = """
    x = 0.2
    for i in 0..100 \{ x = 3.9 * x * (1 - x) }
    int n = floor(x * 1000)
    y = n / 1000
    print n, y
    if y < 0.5 \{}
    """
  with_program(source, () => {
    report = run_command("run p --bounds 0").stdout
    expect report.contains("""
      Values
        line  value  rounded  shadow                      correct digits  caution
           5  n      573      lost (too large at line 2)  unknown         after an unchecked decision at line 3
           5  y      0.573    lost (too large at line 2)  unknown         after an unchecked decision at line 3

      """)
    expect report.contains("Decisions: 0 agreed with the shadow, 0 disagreed, 2 unchecked\n")
  })
}

test "the help for --top doesn't offer a value that's refused" with scenarios {
  expect run_piped("run - --top 0").exit_code == 2
  expect run_piped("run - --top {Int.max_value()}", "x = 1 / 3").exit_code == 0
  expect run_piped("run --help").stdout.contains("how many lines to rank (at least 1)")
}

test "a carriage return alone ends a line, and so a comment" with scenarios {
  with_program("# A third.\rx = 1 / 3\r\nif x < 1 \{ print x } # It agrees.\rprint x * 3\n", () => {
    expect run_command("run p") == CommandResult {
      stdout: """
        7 digits, rounding half_even, shadows of up to 1,000 digits

        Values
          line  value  rounded    shadow          correct digits
             3  x      0.3333333  0.33333333333…  7.0
             4  x * 3  0.9999999  1               7.0

        Lines that added relative error, worst first
          line  introduced  magnified  source
             2  1e-7        0          x = 1 / 3
                  worst: 1 / 3 = 0.3333333, shadow 0.33333333333…, correct digits exact → 7.0

        Decisions: 1 agreed with the shadow, 0 disagreed, 0 unchecked

        """,
    }
  })
}

test "a mistake is placed as it would be with line feeds" with scenarios {
  expect run_piped("run -", "# A slip.\rx = 1\rprint y\r")
    == CommandResult { exit_code: 1, stderr: "shadow: -:3:7: `y` isn't defined here\n" }
  expect run_piped("run -", "x = 1 +\r\n2").stderr.starts_with("shadow: -:1:8: ")
}

table LineEnd | text: Str {
  lf          | "\n"
  cr          | "\r"
  cr_lf       | "\r\n"
}

// Each kind of line that its end can matter to.
table Line      | code: Str {
  empty         | ""
  comment       | "# A note."
  rounded       | "x = x / 3  # It's quoted."
  printed       | "print x"
  decision      | "if x / 3 * 3 < x \{ print 1 }"
  left_open     | "print (x +"
  closed        | "1e30)"
  stop          | "x /= 0"
  short_mistake | "x = 1 +"
  stray_mistake | "x = é"
}

type Lines = List<(LineEnd, Line)> where it.size <= 8

test "a program gives the same outcome, whichever line ends it has" (lines: Lines) with scenarios {
  var mixed = "x = 1", plain = "x = 1"
  for (end, line) in lines {
    // A line feed straight after a carriage return is the rest of the same line end.
    if not (end == :lf and mixed.ends_with("\r")) { plain.add("\n") }
    plain.add(line.code)
    mixed.add("{end.text}{line.code}")
  }

  for command in ["run -", "sweep - --to 3"] {
    expect run_piped(command, mixed) == run_piped(command, plain)
  }
}

test "the names min and max aren't reserved" with scenarios {
  source = """
    min = 4
    print max(min, 9), min(min, 9)
    fn max(a, b, c) \{ return a + b + c }
    print max(min, 9, 1)

    """
  with_program(source, () => {
    expect run_command("run p") == CommandResult {
      stdout: """
        7 digits, rounding half_even, shadows of up to 1,000 digits

        Values
          line  value           rounded  shadow  correct digits
             2  max(min, 9)     9        9       exact
             2  min(min, 9)     4        4       exact
             4  max(min, 9, 1)  14       14      exact

        No operation had to round.

        """,
    }
  })
}

test "a routine can be called beside an array of the same name" with scenarios {
  source = """
    fn mean(xs[]) \{ return (xs[0] + xs[1]) / 2 }
    mean = [0, 4]
    y = mean([1, 2])
    int n = min(3, 5)
    print y, mean(mean), mean, n

    """
  with_program(source, () => {
    expect run_command("run p") == CommandResult {
      stdout: """
        7 digits, rounding half_even, shadows of up to 1,000 digits

        Values
          line  value       rounded  shadow  correct digits
             5  y           1.5      1.5     exact
             5  mean(mean)  2        2       exact
             5  mean[0]     0        0       exact
             5  mean[1]     4        4       exact
             5  n           3

        No operation had to round.

        """,
    }
  })
}

test "an element's update is blamed, and stops, at its operator's line" with scenarios {
  source = """
    grid = [1, 1, 1, 1]
    int n = 2; int i = 1; int j = 1
    grid[i * n +
         j] /= 3
    grid[i *
         j] /= 0

    """
  with_program(source, () => {
    expect run_command("run p") == CommandResult {
      exit_code: 1,
      stdout: """
        7 digits, rounding half_even, shadows of up to 1,000 digits
        Stopped early at line 6: division by zero

        Lines that added relative error, worst first
          line  introduced  magnified  source
             4  1e-7        0          j] /= 3
                  worst: 1 / 3 = 0.3333333, shadow 0.33333333333…, correct digits exact → 7.0

        """,
      stderr: "shadow: p:6: division by zero\n",
    }
  })
}

// Each place where an operator can stand. `@` is the operator, and `?` is its right operand.
table Placing    | code: Str {
  number_update  | "x @= ( ? )"
  element_update | "xs [ n * 1 + 0 ] @= ( ? )"
  nested_update  | "xs [ floor ( xs [ n ] ) ] @= abs ( ? )"
  after_element  | "x = xs [ n + 0 ] @ ( ? )"
  in_brackets    | "xs [ n ] = ( 1 * x @ ? )"
  in_array       | "xs = [ 0 , x @ ? ]"
  in_argument    | "x = max ( x @ ? , -9 )"
  in_condition   | "if ( 9 > x @ ? ) \{}"
}

// What an operator can do to a 1, and what comes just before its line's number in the report.
table Mishap   | symbol: Str | operand: Str | heading: Str {
  blame        | "/"         | "3"          | "magnified source"
  loss         | "+"         | "999"        | "why source"
  cancellation | "-"         | "1.0001"     | "digits cancelled source"
  stop         | "/"         | "0"          | "Stopped early at line"
}

test "whatever an operator does is put down to its own line, however its statement is split" (
  placing: Placing,
  mishap: Mishap,
  breaks: [Bool; 16],
) with scenarios {
  var source = "x = 1; xs = [1, 1]; int n = 1\n"
  var line = 2, operator_line = 0, depth = 0
  for index, word in placing.code.split(' ').list() {
    if word.starts_with("@") { operator_line = line }
    if word is "(" | "[" { depth += 1 }
    if word is ")" | "]" { depth -= 1 }
    is_split = depth > 0 and breaks[index]
    source.add(word.replace("@", mishap.symbol).replace("?", mishap.operand))
    source.add(if is_split { "\n" } else { " " })
    if is_split { line += 1 }
  }

  with_program(source, () => {
    report = run_command("run p --shadow-limit 3 --bounds 0").stdout
    words = report.replace(":", " ").words().list().join(" ")
    expect words.contains("{mishap.heading} {operator_line} ")
  })
}

test "a bad index in an update names the line of the array's name" with scenarios {
  with_program("xs = [1]\nxs[0 +\n1] /= 0", () => {
    expect run_command("run p").stderr == "shadow: p:2: index 1 is outside an array of length 1\n"
  })
}
