// The bounds that a lost shadow keeps, and what the report draws from them.
import server/scenarios { CommandResult, run_command }
import /src/main { run_piped, with_program }
import ./decisions { note_on }

test "both commands take from 0 to 10,000 digits of bounds" with scenarios {
  with_program("print sqrt(2)\n", () => {
    for command in ["run p", "sweep p --to 2"] {
      for digits in [0, 10_000] {
        expect run_command("{command} --bounds {digits}").exit_code == 0
      }

      for digits in [-1, 10_001] {
        outcome = run_command("{command} --bounds {digits}")
        expect (outcome.exit_code, outcome.stdout) == (2, "")
          and outcome.stderr.contains("--bounds")
      }
    }
  })
}

test "bounds are shown rounded outward to four more digits, or else in full" with scenarios {
  with_program("digits 2\nprint -sqrt(2)", () => {
    expect run_command("run p").stdout.contains(" lost, in [-1.41422, -1.41421] ")
    expect run_command("run p --bounds 3").stdout.contains(" lost, in [-1.42, -1.41] ")
    expect run_command("run p --bounds 9 --fractions").stdout
      .contains(" lost, in [-1.41421357, -1.41421356] ")
  })
}

test "the lost shadows say how many had bounds, if any did" with scenarios {
  with_program("x = sqrt(2)\nfor i in 0..1000 \{ x += 1 }\ny = sqrt(x - x)", () => {
    expect run_command("run p --bounds 1").stdout.contains("""
      Lost shadows: 1,003 of 1,005 operations had none, but 1,002 of those had bounds of 1 digit
        line  times  why         source
           1  1      irrational  x = sqrt(2)
           3  1      unbounded   y = sqrt(x - x)

      """)
    expect run_command("run -", input: "x = 1 / (1 / 3 * 3 - 1)").stdout
      .contains("had none, so magnification there wasn't measured\n")
  })
}

// Both formulas give the small root of x^2 - 200x + 1, and the first has a cancellation.
const quadratic = """
  digits 6
  b = 200
  root = sqrt(b * b - 4)
  school = (b - root) / 2
  stable = 2 / (b + root)
  print school, stable

  """

test "bounds let a cancellation after a root be rated and ranked" with scenarios {
  with_program(quadratic, () => {
    expect run_command("run p") == CommandResult {
      stdout: """
        6 digits, rounding half_even, shadows of up to 1,000 digits

        Values
          line  value   rounded     shadow                                     correct digits
             6  school  0.005       lost, in [0.005000125006, 0.005000125007]  4.6
             6  stable  0.00500013  lost, in [0.005000125006, 0.005000125007]  6.0

        Lines that added relative error, worst first
          line  introduced  magnified  source
             4  0           0.000025   school = (b - root) / 2
                  worst: 200 - 199.99 = 0.01, shadow lost, in [0.01000025001, 0.01000025002], correct digits 6.0 → 4.6
             5  1e-6        0          stable = 2 / (b + root)
                  worst: 2 / 399.99 = 0.00500013, shadow lost, in [0.005000125006, 0.005000125007], correct digits 6.0 → 6.0
             3  1.3e-9      0          root = sqrt(b * b - 4)
                  worst: sqrt(39996) = 199.99, shadow lost, in [199.9899997, 199.9899998], correct digits exact → 6.0

        Lost shadows: 5 of 11 operations had none, but 5 of those had bounds of 100 digits
          line  times  why         source
             3  1      irrational  root = sqrt(b * b - 4)

        """,
    }
  })
}

test "with --bounds 0, a lost shadow has none" with scenarios {
  with_program(quadratic, () => {
    expect run_command("run p --bounds 0") == CommandResult {
      stdout: """
        6 digits, rounding half_even, shadows of up to 1,000 digits

        Values
          line  value   rounded     shadow                       correct digits
             6  school  0.005       lost (irrational at line 3)  unknown
             6  stable  0.00500013  lost (irrational at line 3)  unknown

        Lines that added relative error, worst first
          line  introduced  magnified  source
             5  1e-6        0          stable = 2 / (b + root)
                  worst: 2 / 399.99 = 0.00500013, shadow lost (irrational at line 3), correct digits unknown → unknown
             3  1.3e-9      0          root = sqrt(b * b - 4)
                  worst: sqrt(39996) = 199.99, shadow lost (irrational at line 3), correct digits exact → unknown

        Lost shadows: 5 of 11 operations had none, so magnification there wasn't measured
          line  times  why         source
             3  1      irrational  root = sqrt(b * b - 4)

        Cancellations that no shadow could check
          line  digits cancelled  source
             4  4                 school = (b - root) / 2
                  worst: 200 - 199.99 = 0.01

        """,
    }
  })
}

test "few digits of bounds give marked ratings, and can end as unbounded" with scenarios {
  source = """
    digits 5
    s = sqrt(2)
    gap = s * s - 2
    print s, s / 3, gap, abs(gap)
    q = 1 / (gap + 0.0001)
    print s + q
    print sqrt(gap + 0.0001)

    """
  with_program(source, () => {
    expect run_command("run p --bounds 4 --fractions") == CommandResult {
      stdout: """
        5 digits, rounding half_even, shadows of up to 1,000 digits

        Values
          line  value               rounded  shadow                      correct digits
             4  s                   1.4142   lost, in [1.414, 1.415]     ≥3.2
             4  s / 3               0.4714   lost, in [0.4713, 0.4717]   ≥3.1
             4  gap                 0        lost, in [-0.001, 0.003]    ≥0.0
             4  abs(gap)            0        lost, in [0, 0.003]         ≥0.0
             6  s + q               10001    lost (unbounded at line 5)  unknown
             7  sqrt(gap + 0.0001)  0.01     lost (unbounded at line 7)  unknown

        Lines that added relative error, worst first
          line  introduced  magnified  source
             6  0.000041    0          print s + q
                  worst: 1.4142 + 10000 = 10001, shadow lost (unbounded at line 5), correct digits unknown → unknown
             3  0.000019    0          gap = s * s - 2
                  worst: 1.4142 * 1.4142 = 2, shadow lost, in [1.999, 2.003], correct digits ≥3.2 → ≥2.8
             2  9.6e-6      0          s = sqrt(2)
                  worst: sqrt(2) = 1.4142, shadow lost, in [1.414, 1.415], correct digits exact → ≥3.2

        Lost shadows: 9 of 15 operations had none, but 6 of those had bounds of 4 digits
          line  times  why         source
             2  1      irrational  s = sqrt(2)
             5  1      unbounded   q = 1 / (gap + 0.0001)
             7  1      unbounded   print sqrt(gap + 0.0001)

        Cancellations that no shadow could check
          line  digits cancelled  source
             3  5                 gap = s * s - 2
                  worst: 2 - 2 = 0

        """,
    }
  })
}

test "a tiny literal has bounds, and an undefined shadow has none" with scenarios {
  source = """
    tiny = 1e-2000
    sum = 1 + tiny
    print tiny, sum
    print sum - 1
    x = 1 / (1 / 3 * 3 - 1)
    print sqrt(3) * x, 5

    """
  with_program(source, () => {
    expect run_command("run p") == CommandResult {
      stdout: """
        7 digits, rounding half_even, shadows of up to 1,000 digits

        Values
          line  value        rounded    shadow                       correct digits
             3  tiny         1e-2000    lost, in [1e-2000, 1e-2000]  ≥7.0
             3  sum          1          lost, in [1, 1.0000000001]   ≥7.0
             4  sum - 1      0          lost, in [0, 1e-99]          ≥0.0
             6  sqrt(3) * x  -17320510  lost (undefined at line 5)   unknown
             6  5            5          5                            exact

        Lines that added relative error, worst first
          line  introduced  magnified  source
             5  1e-7        1          x = 1 / (1 / 3 * 3 - 1)
                  worst: 0.9999999 - 1 = -1e-7, shadow 0, correct digits 7.0 → 0.0
             6  1.1e-7      0          print sqrt(3) * x, 5
                  worst: sqrt(3) = 1.732051, shadow lost, in [1.7320508075, 1.7320508076], correct digits exact → 6.9
             2  1e-300      0          sum = 1 + tiny
                  worst: 1 + 1e-2000 = 1, shadow lost, in [1, 1.0000000001], correct digits ≥7.0 → ≥7.0

        Lost shadows: 6 of 18 operations had none, but 4 of those had bounds of 100 digits
          line  times  why         source
             1  1      too large   tiny = 1e-2000
             5  1      undefined   x = 1 / (1 / 3 * 3 - 1)
             6  1      irrational  print sqrt(3) * x, 5

        Cancellations that no shadow could check
          line  digits cancelled  source
             4  7                 print sum - 1
                  worst: 1 - 1 = 0

        """,
    }
  })
}

test "an orbit is rated, ranked and checked by its bounds" with scenarios {
  source = """
    x = 1; y = 0; vx = 0; vy = 1.1; dt = 0.01
    for step in 0..1000 \{
      r = sqrt(x * x + y * y)
      vx -= dt * x / (r * r * r)
      vy -= dt * y / (r * r * r)
      x += dt * vx
      y += dt * vy
    }
    if x > 0 \{ print x, y }

    """
  with_program(source, () => {
    expect run_command("run p --top 2") == CommandResult {
      stdout: """
        7 digits, rounding half_even, shadows of up to 1,000 digits

        Values
          line  value  rounded    shadow                                   correct digits
             9  x      0.5118427  lost, in [0.51183581569, 0.5118358157]   4.8
             9  y      0.9704997  lost, in [0.97050830377, 0.97050830378]  5.0

        Lines that added relative error, worst first
          line  introduced  magnified  source
             3  0.00057     0.1        r = sqrt(x * x + y * y)
                  worst: 0.00112366 * 0.00112366 = 1.262612e-6, shadow lost, in [1.306798908e-6, 1.3067989081e-6], correct digits 1.7 → 1.4
             4  0.00042     0.045      vx -= dt * x / (r * r * r)
                  worst: -0.003927986 - -0.004262103 = 0.000334117, shadow lost, in [0.00034160952291, 0.00034160952292], correct digits 2.7 → 1.6
          and 3 more, which --top shows

        Decisions: 1 agreed with the shadow, 0 disagreed, 0 unchecked

        Lost shadows: 17,977 of 18,006 operations had none, but 17,977 of those had bounds of 100 digits
          line  times  why         source
             3  1      irrational  r = sqrt(x * x + y * y)

        """,
    }
  })
}

test "bounds check decisions, and only an unchecked one loses its int" with scenarios {
  source = """
    s = sqrt(2)
    int n = floor(100 * s)
    print n, n / 4
    int m = floor(s * s)
    print m, m / 4 + s
    if s > 1.4142136 \{ print -s }
    if s < 1.414214 \{ print 1 }
    int k = floor(10000000 * s)
    print k

    """
  with_program(source, () => {
    expect run_command("run p") == CommandResult {
      stdout: """
        7 digits, rounding half_even, shadows of up to 1,000 digits

        Values
          line  value      rounded   shadow                       correct digits  caution
             3  n          141
             3  n / 4      35.25     35.25                        exact
             5  m          2         lost (irrational at line 1)  unknown         after an unchecked decision at line 4
             5  m / 4 + s  1.914214  lost (irrational at line 1)  unknown         after an unchecked decision at line 4
             9  k          14142140                                               after a disagreement at line 7

        Lines that added relative error, worst first
          line  introduced  magnified  source
             1  3.1e-7      0          s = sqrt(2)
                  worst: sqrt(2) = 1.414214, shadow lost, in [1.4142135623, 1.4142135624], correct digits exact → 6.5
             6  2.8e-7      0          if s > 1.4142136 \{ print -s }
                  worst: stored as 1.414214, shadow 1.4142136, correct digits exact → 6.5
             4  1.2e-7      7.2e-8     int m = floor(s * s)
                  worst: 1.414214 * 1.414214 = 2.000001, shadow lost, in [1.9999999999, 2.0000000001], correct digits 6.5 → 6.3

        Decisions: 2 agreed with the shadow, 2 disagreed, 1 unchecked
          line  disagreed  unchecked  of  decision
             4  0          1          1   floor(s * s)
                  a shadow that it needed was lost
             7  1          0          1   s < 1.414214
                  first on visit 1: 1.414214 < 1.414214 was false, but [1.4142135623, 1.4142135624] < 1.414214 is true, as they differ by at least 4.3762690495e-7
             8  1          0          1   floor(10000000 * s)
                  first on visit 1: floor(14142140) was 14142140, but the shadow is lost, in [14142135.623, 14142135.624]

        Lost shadows: 7 of 16 operations had none, but 4 of those had bounds of 100 digits
          line  times  why         source
             1  1      irrational  s = sqrt(2)

        """,
    }
  })
}

test "a note gives the least gap that bounds allow, unless that's 0 or they're in full"
    with scenarios {
  expect note_on(`if sqrt(2) > 1.411 {}`, "--bounds 5")
    == "[1.4142, 1.4143] > 1.411 is true, as they differ by at least 0.0032"
  expect note_on(`if sqrt(2) == sqrt(2.001) {}`)
    == "[1.414213, 1.414214] == [1.414567, 1.414568] is false, as they differ by at least 0.0003535092"
  expect note_on(`if 4.24 / 3 < sqrt(2) {}`)
    == "1.413333… < [1.414213, 1.414214] is true, as they differ by at least 0.000880229"
  expect note_on(`if sqrt(2) > 1.411 {}`, "--bounds 5 --fractions")
    == "[1.4142, 1.4143] > 1411/1000 is true"
  expect note_on(`if 1 / 3 * 3 + 1e-2000 < 1 {}`) == "[1, 1.000001] < 1 is false"
}

test "a number that bounds show not to be whole disagrees, and its int isn't lost" with scenarios {
  source = "int n = 1 + sqrt(2e-10)\nprint n / 4"
  expect note_on(source) == "the shadow is lost, in [1.000014, 1.000015]"
  expect run_piped("run - -d 3", source).stdout
    .contains(" 0.25     0.25    exact           after a disagreement at line 1\n")
}
