// The bounds of a product whose sides are written alike.
import server/scenarios { CommandResult, run_command }
import /src/main { run_piped, with_program }

test "the bounds of a square don't go below 0, though those of other products may" with scenarios {
  source = """
    x = sqrt(2)
    r = x * x - 2
    print 1 + sqrt(r * r), r*r, (x * x - 2) * (x*x - 2)
    print -r * r, -1 * r * r

    """
  with_program(source, () => {
    expect run_command("run p --bounds 10") == CommandResult {
      stdout: """
        7 digits, rounding half_even, shadows of up to 1,000 digits

        Values
          line  value                    rounded   shadow                     correct digits
             3  1 + sqrt(r * r)          1.000001  lost, in [1, 1.000000002]  6.0
             3  r*r                      1e-12     lost, in [0, 4e-18]        0.0
             3  (x * x - 2) * (x*x - 2)  1e-12     lost, in [0, 4e-18]        0.0
             4  -r * r                   -1e-12    lost, in [-4e-18, 4e-18]   0.0
             4  -1 * r * r               -1e-12    lost, in [-4e-18, 4e-18]   0.0

        Lines that added relative error, worst first
          line  introduced  magnified  source
             3  2.4e-7      2          print 1 + sqrt(r * r), r*r, (x * x - 2) * (x*x - 2)
                  worst: 2.000001 - 2 = 1e-6, shadow lost, in [-2e-9, 2e-9], correct digits 6.3 → 0.0
             2  1.2e-7      1          r = x * x - 2
                  worst: 2.000001 - 2 = 1e-6, shadow lost, in [-2e-9, 2e-9], correct digits 6.3 → 0.0
             1  3.1e-7      0          x = sqrt(2)
                  worst: sqrt(2) = 1.414214, shadow lost, in [1.414213562, 1.414213563], correct digits exact → 6.5

        Lost shadows: 15 of 21 operations had none, but 15 of those had bounds of 10 digits
          line  times  why         source
             1  1      irrational  x = sqrt(2)

        """,
    }
  })
}

test "a check of a residual's norm can survive a sweep" with scenarios {
  source = """
    fn norm(xs[]) \{
      sum = 0
      for i in 0..len(xs) \{ sum += xs[i] * xs[i] }
      return sqrt(sum)
    }
    x = sqrt(2)
    y = sqrt(3)
    if norm([x * x - 2, y * y - 3]) < 1e-3 \{ print x }

    """
  with_program(source, () => {
    expect run_command("sweep p --from 3 --to 7") == CommandResult {
      stdout: """
        Fewest correct digits at each precision, rounding half_even
          digits  x
               3  -    1 decision disagreed
               4  -    1 decision disagreed
               5  5.0
               6  5.5
               7  6.5

        To keep 3 correct digits, with every decision agreeing
          line  value  verdict
             8  x      survives from 5 to 7 digits

        """,
    }
  })
}

test "elements make a square, but unlike brackets, calls and updates don't" with scenarios {
  source = """
    fn same(a) \{ return a }
    x = sqrt(2)
    r = x * x - 2
    xs = [r]
    print xs[0] * xs[0], (r) * r, same(r) * same(r), abs(2 * r * r)
    r *= r
    print r

    """
  expect run_piped("run - --bounds 10", source) == CommandResult {
    stdout: """
      7 digits, rounding half_even, shadows of up to 1,000 digits

      Values
        line  value              rounded  shadow                    correct digits
           5  xs[0] * xs[0]      1e-12    lost, in [0, 4e-18]       0.0
           5  (r) * r            1e-12    lost, in [-4e-18, 4e-18]  0.0
           5  same(r) * same(r)  1e-12    lost, in [-4e-18, 4e-18]  0.0
           5  abs(2 * r * r)     2e-12    lost, in [0, 8e-18]       0.0
           7  r                  1e-12    lost, in [-4e-18, 4e-18]  0.0

      Lines that added relative error, worst first
        line  introduced  magnified  source
           3  1.2e-7      1          r = x * x - 2
                worst: 2.000001 - 2 = 1e-6, shadow lost, in [-2e-9, 2e-9], correct digits 6.3 → 0.0
           2  3.1e-7      0          x = sqrt(2)
                worst: sqrt(2) = 1.414214, shadow lost, in [1.414213562, 1.414213563], correct digits exact → 6.5

      Lost shadows: 9 of 12 operations had none, but 9 of those had bounds of 10 digits
        line  times  why         source
           2  1      irrational  x = sqrt(2)

      """,
  }
}

test "a square that's split over lines names the loss of its right side" with scenarios {
  expect run_piped("run - --bounds 0", "print (sqrt(2)\n* sqrt(2))").stdout
    .contains("2.000001  lost (irrational at line 2)  unknown\n")
}
