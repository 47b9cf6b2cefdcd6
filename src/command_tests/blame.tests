// The ranking of lines, and which line an operation is put down to.
import server/scenarios { CommandResult, run_command }
import /src/main { with_program }

test "lines are ranked, each with its worst operation" with scenarios {
  with_program("a = 1.014  # too many digits\nb = a  - 1\nc = 1 / 3", () => {
    expect run_command("run p -d 3 --top 2").stdout == """
      3 digits, rounding half_even, shadows of up to 1,000 digits

      Lines that added relative error, worst first
        line  introduced  magnified  source
           2  0           0.28       b = a - 1
                worst: 1.01 - 1 = 0.01, shadow 0.014, correct digits 2.4 → 0.5
           1  0.0039      0          a = 1.014
                worst: stored as 1.01, shadow 1.014, correct digits exact → 2.4
        and 1 more, which --top shows

      """
    expect run_command("run -", input: "x = 1 / 4").stdout.ends_with("No operation had to round.\n")
  })
}

test "an element's update is blamed, and stops, at its operator's line" with scenarios {
  source = """
    grid = [1, 1, 1, 1]
    int n = 2; int i = 1; int j = 1
    grid[i * n +
         j] /= 3
    grid[i *
         j] /= 0

    """
  with_program(source, () => {
    expect run_command("run p") == CommandResult {
      exit_code: 1,
      stdout: """
        7 digits, rounding half_even, shadows of up to 1,000 digits
        Stopped early at line 6: division by zero

        Lines that added relative error, worst first
          line  introduced  magnified  source
             4  1e-7        0          j] /= 3
                  worst: 1 / 3 = 0.3333333, shadow 0.33333333333…, correct digits exact → 7.0

        """,
      stderr: "shadow: p:6: division by zero\n",
    }
  })
}

// Each place where an operator can stand. `@` is the operator, and `?` is its right operand.
table Placing    | code: Str {
  number_update  | "x @= ( ? )"
  element_update | "xs [ n * 1 + 0 ] @= ( ? )"
  nested_update  | "xs [ floor ( xs [ n ] ) ] @= abs ( ? )"
  after_element  | "x = xs [ n + 0 ] @ ( ? )"
  in_brackets    | "xs [ n ] = ( 1 * x @ ? )"
  in_array       | "xs = [ 0 , x @ ? ]"
  in_argument    | "x = max ( x @ ? , -9 )"
  in_condition   | "if ( 9 > x @ ? ) \{}"
}

// What an operator can do to a 1, and what comes just before its line's number in the report.
table Mishap   | symbol: Str | operand: Str | heading: Str {
  blame        | "/"         | "3"          | "magnified source"
  loss         | "+"         | "999"        | "why source"
  cancellation | "-"         | "1.0001"     | "digits cancelled source"
  stop         | "/"         | "0"          | "Stopped early at line"
}

test "whatever an operator does is put down to its own line, however its statement is split" (
  placing: Placing,
  mishap: Mishap,
  breaks: [Bool; 16],
) with scenarios {
  var source = "x = 1; xs = [1, 1]; int n = 1\n"
  var line = 2, operator_line = 0, depth = 0
  for index, word in placing.code.split(' ').list() {
    if word.starts_with("@") { operator_line = line }
    if word is "(" | "[" { depth += 1 }
    if word is ")" | "]" { depth -= 1 }
    is_split = depth > 0 and breaks[index]
    source.add(word.replace("@", mishap.symbol).replace("?", mishap.operand))
    source.add(if is_split { "\n" } else { " " })
    if is_split { line += 1 }
  }

  with_program(source, () => {
    report = run_command("run p --shadow-limit 3 --bounds 0").stdout
    words = report.replace(":", " ").words().list().join(" ")
    expect words.contains("{mishap.heading} {operator_line} ")
  })
}

test "a bad index in an update names the line of the array's name" with scenarios {
  with_program("xs = [1]\nxs[0 +\n1] /= 0", () => {
    expect run_command("run p").stderr == "shadow: p:2: index 1 is outside an array of length 1\n"
  })
}
