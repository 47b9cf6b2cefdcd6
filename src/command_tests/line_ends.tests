// A program means the same whichever line ends it was saved with.
import server/scenarios { CommandResult, run_command }
import /src/main { run_piped, with_program }

test "a carriage return alone ends a line, and so a comment" with scenarios {
  with_program("# A third.\rx = 1 / 3\r\nif x < 1 \{ print x } # It agrees.\rprint x * 3\n", () => {
    expect run_command("run p") == CommandResult {
      stdout: """
        7 digits, rounding half_even, shadows of up to 1,000 digits

        Values
          line  value  rounded    shadow          correct digits
             3  x      0.3333333  0.33333333333…  7.0
             4  x * 3  0.9999999  1               7.0

        Lines that added relative error, worst first
          line  introduced  magnified  source
             2  1e-7        0          x = 1 / 3
                  worst: 1 / 3 = 0.3333333, shadow 0.33333333333…, correct digits exact → 7.0

        Decisions: 1 agreed with the shadow, 0 disagreed, 0 unchecked

        """,
    }
  })
}

test "a mistake is placed as it would be with line feeds" with scenarios {
  expect run_piped("run -", "# A slip.\rx = 1\rprint y\r")
    == CommandResult { exit_code: 1, stderr: "shadow: -:3:7: `y` isn't defined here\n" }
  expect run_piped("run -", "x = 1 +\r\n2").stderr.starts_with("shadow: -:1:8: ")
}

table LineEnd | text: Str {
  lf          | "\n"
  cr          | "\r"
  cr_lf       | "\r\n"
}

// Each kind of line that its end can matter to.
table Line      | code: Str {
  empty         | ""
  comment       | "# A note."
  rounded       | "x = x / 3  # It's quoted."
  printed       | "print x"
  decision      | "if x / 3 * 3 < x \{ print 1 }"
  left_open     | "print (x +"
  closed        | "1e30)"
  stop          | "x /= 0"
  short_mistake | "x = 1 +"
  stray_mistake | "x = é"
}

type Lines = List<(LineEnd, Line)> where it.size <= 8

test "a program gives the same outcome, whichever line ends it has" (lines: Lines) with scenarios {
  var mixed = "x = 1", plain = "x = 1"
  for (end, line) in lines {
    // A line feed straight after a carriage return is the rest of the same line end.
    if not (end == :lf and mixed.ends_with("\r")) { plain.add("\n") }
    plain.add(line.code)
    mixed.add("{end.text}{line.code}")
  }

  for command in ["run -", "sweep - --to 3"] {
    expect run_piped(command, mixed) == run_piped(command, plain)
  }
}
