// Whole programs that try the syntax and the names of the language.
import server/scenarios { CommandResult, run_command }
import /src/main { with_program }

test "the names min and max aren't reserved" with scenarios {
  source = """
    min = 4
    print max(min, 9), min(min, 9)
    fn max(a, b, c) \{ return a + b + c }
    print max(min, 9, 1)

    """
  with_program(source, () => {
    expect run_command("run p") == CommandResult {
      stdout: """
        7 digits, rounding half_even, shadows of up to 1,000 digits

        Values
          line  value           rounded  shadow  correct digits
             2  max(min, 9)     9        9       exact
             2  min(min, 9)     4        4       exact
             4  max(min, 9, 1)  14       14      exact

        No operation had to round.

        """,
    }
  })
}

test "a routine can be called beside an array of the same name" with scenarios {
  source = """
    fn mean(xs[]) \{ return (xs[0] + xs[1]) / 2 }
    mean = [0, 4]
    y = mean([1, 2])
    print y, mean(mean), mean

    """
  with_program(source, () => {
    expect run_command("run p") == CommandResult {
      stdout: """
        7 digits, rounding half_even, shadows of up to 1,000 digits

        Values
          line  value       rounded  shadow  correct digits
             4  y           1.5      1.5     exact
             4  mean(mean)  2        2       exact
             4  mean[0]     0        0       exact
             4  mean[1]     4        4       exact

        No operation had to round.

        """,
    }
  })
}
