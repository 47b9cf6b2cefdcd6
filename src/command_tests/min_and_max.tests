// What the reports say of `min` and `max`.
import server/scenarios { CommandResult, run_command }
import /src/main { run_piped, with_program }

test "min and max round nothing, and earn no blame" with scenarios {
  source = """
    digits 4
    third = 1 / 3
    print min(third, 0.5), max(third, 0.5)
    print max(-third, -2.5), min(2.5, 2.5)
    print min(max(7 * third, 0), 1)

    """
  with_program(source, () => {
    expect run_command("run p") == CommandResult {
      stdout: """
        4 digits, rounding half_even, shadows of up to 1,000 digits

        Values
          line  value                      rounded  shadow        correct digits
             3  min(third, 0.5)            0.3333   0.33333333…   4.0
             3  max(third, 0.5)            0.5      0.5           exact
             4  max(-third, -2.5)          -0.3333  -0.33333333…  4.0
             4  min(2.5, 2.5)              2.5      2.5           exact
             5  min(max(7 * third, 0), 1)  1        1             exact

        Lines that added relative error, worst first
          line  introduced  magnified  source
             2  0.0001      0          third = 1 / 3
                  worst: 1 / 3 = 0.3333, shadow 0.33333333…, correct digits exact → 4.0
             5  0.000043    0          print min(max(7 * third, 0), 1)
                  worst: 7 * 0.3333 = 2.333, shadow 2.3333333…, correct digits 4.0 → 3.8

        """,
    }
  })
}

test "max finds the largest residual, with no decision" with scenarios {
  source = """
    digits 4
    xs = [1 / 7, -8 / 3, 0.75]
    worst = 0
    for i in 0..len(xs) \{
      worst = max(worst, abs(xs[i]))
    }
    if worst > 1 \{ print worst }

    """
  with_program(source, () => {
    expect run_command("run p -r down") == CommandResult {
      stdout: """
        4 digits, rounding down, shadows of up to 1,000 digits

        Values
          line  value  rounded  shadow      correct digits
             7  worst  2.666    2.6666666…  3.6

        Lines that added relative error, worst first
          line  introduced  magnified  source
             2  0.00065     0          xs = [1 / 7, -8 / 3, 0.75]
                  worst: 1 / 7 = 0.1428, shadow 0.14285714…, correct digits exact → 3.3

        Decisions: 1 agreed with the shadow, 0 disagreed, 0 unchecked

        """,
    }
  })
}

test "min and max of two ints are ints, and an int beside a number is rounded" with scenarios {
  source = """
    digits 2
    int n = 12345
    print max(n, 7), min(n, 7)
    print min(n, 1e9)
    int last = max(2, 101)
    for i in 0..min(last, 2) \{ print i }
    print last

    """
  with_program(source, () => {
    expect run_command("run p") == CommandResult {
      stdout: """
        2 digits, rounding half_even, shadows of up to 1,000 digits

        Values
          line  value        rounded  shadow  correct digits
             3  max(n, 7)    12345
             3  min(n, 7)    7
             4  min(n, 1e9)  12000    12345   1.5
             6  i            0
             6  i            1
             7  last         101

        Lines that added relative error, worst first
          line  introduced  magnified  source
             4  0.028       0          print min(n, 1e9)
                  worst: stored as 12000, shadow 12345, correct digits exact → 1.5

        """,
    }
  })
}

test "the min of two literals is an int where one is needed" with scenarios {
  expect run_piped("run -", "int n = min(3, 5)\nprint n") == CommandResult {
    stdout: """
      7 digits, rounding half_even, shadows of up to 1,000 digits

      Values
        line  value  rounded  shadow  correct digits
           2  n      3

      No operation had to round.

      """,
  }
}

test "min and max keep bounds, and aren't counted as operations" with scenarios {
  source = """
    s = sqrt(2)
    print max(s, 1), min(3, s)

    """
  with_program(source, () => {
    expect run_command("run p") == CommandResult {
      stdout: """
        7 digits, rounding half_even, shadows of up to 1,000 digits

        Values
          line  value      rounded   shadow                                 correct digits
             2  max(s, 1)  1.414214  lost, in [1.4142135623, 1.4142135624]  6.5
             2  min(3, s)  1.414214  lost, in [1.4142135623, 1.4142135624]  6.5

        Lines that added relative error, worst first
          line  introduced  magnified  source
             1  3.1e-7      0          s = sqrt(2)
                  worst: sqrt(2) = 1.414214, shadow lost, in [1.4142135623, 1.4142135624], correct digits exact → 6.5

        Lost shadows: 1 of 4 operations had none, but 1 of those had bounds of 100 digits
          line  times  why         source
             1  1      irrational  s = sqrt(2)

        """,
    }
  })
}

test "a wrong choice by min or max is never rated exact, and doesn't survive" with scenarios {
  with_program("print max(0, 1 + 1e-9 - 1), min(1 / 3 * 3, 0.99999994)", () => {
    expect run_command("run p").stdout.contains("""
        line  value                       rounded    shadow      correct digits
           1  max(0, 1 + 1e-9 - 1)        0          1e-9        0.0
           1  min(1 / 3 * 3, 0.99999994)  0.9999999  0.99999994  7.0

      """)
    expect run_command("sweep p").stdout
      .contains("max(0, 1 + 1e-9 - 1)        survives from 10 to 16 digits\n")
  })
}

test "min and max are exact beside a lost shadow only if its bounds settle the choice"
    with scenarios {
  with_program("s = sqrt(2)\nprint max(3, s), min(2, s * s)", () => {
    expect run_command("run p").stdout.contains("""
           2  max(3, s)      3        3                           exact
           2  min(2, s * s)  2        lost, in [1.9999999999, 2]  ≥7.0

      """)
    expect run_command("run p --bounds 0").stdout
      .contains("max(3, s)      3        lost (irrational at line 1)  unknown\n")
  })
}

test "min and max work in a sweep" with scenarios {
  source = """
    flux = (1 + 1 / 300) - 1
    print max(flux, -1), min(flux, -0.5)

    """
  with_program(source, () => {
    expect run_command("sweep p --from 3 --to 7") == CommandResult {
      stdout: """
        Fewest correct digits at each precision, rounding half_even
          digits  max(flux, -1)  min(flux, -0.5)
               3  0.0            exact
               4  1.0            exact
               5  2.0            exact
               6  3.0            exact
               7  4.0            exact

        To keep 3 correct digits, with every decision agreeing
          line  value            verdict
             2  max(flux, -1)    survives from 6 to 7 digits
             2  min(flux, -0.5)  survives from 3 to 7 digits

        """,
    }
  })
}

test "a third operand or a whole array is a mistake in min or max" with scenarios {
  expect run_piped("run -", "print max(1, 2, 3)\n")
    == CommandResult { exit_code: 1, stderr: "shadow: -:1:7: `max` takes 2 arguments\n" }
  expect run_piped("run -", "xs = [1, 2]\nprint min(xs, 1)\n")
    == CommandResult { exit_code: 1, stderr: "shadow: -:2:13: expected `[`, but found `,`\n" }
}

test "a wrong choice and a choice between bounds both show in the shadow" with scenarios {
  source = """
    print max(0, 1 + 1e-9 - 1)
    s = sqrt(2)
    print max(s, 3), min(2, s * s)
    int n = min(3, 5)
    print n

    """
  expect run_piped("run -", source) == CommandResult {
    stdout: """
      7 digits, rounding half_even, shadows of up to 1,000 digits

      Values
        line  value                 rounded  shadow                      correct digits
           1  max(0, 1 + 1e-9 - 1)  0        1e-9                        0.0
           3  max(s, 3)             3        3                           exact
           3  min(2, s * s)         2        lost, in [1.9999999999, 2]  ≥7.0
           5  n                     3

      Lines that added relative error, worst first
        line  introduced  magnified  source
           1  1e-9        1          print max(0, 1 + 1e-9 - 1)
                worst: 1 - 1 = 0, shadow 1e-9, correct digits 7.0 → 0.0
           2  3.1e-7      0          s = sqrt(2)
                worst: sqrt(2) = 1.414214, shadow lost, in [1.4142135623, 1.4142135624], correct digits exact → 6.5
           3  1.2e-7      7.2e-8     print max(s, 3), min(2, s * s)
                worst: 1.414214 * 1.414214 = 2.000001, shadow lost, in [1.9999999999, 2.0000000001], correct digits 6.5 → 6.3

      Lost shadows: 2 of 11 operations had none, but 2 of those had bounds of 100 digits
        line  times  why         source
           2  1      irrational  s = sqrt(2)

      """,
  }
}
