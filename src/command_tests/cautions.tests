// The cautions on values that were printed after a doubtful decision.
import server/scenarios { CommandResult, run_command }
import /src/main { with_program }

test "a value that's printed after a disagreement has a caution, and an earlier one has none"
    with scenarios {
  source = """
    digits 4
    t = 0
    dose = 0
    int steps = 0
    print dose
    while t < 1 \{
      t += 1 / 3
      dose += 2.5
      steps += 1
    }
    print dose, steps

    """
  with_program(source, () => {
    expect run_command("run p") == CommandResult {
      stdout: """
        4 digits, rounding half_even, shadows of up to 1,000 digits

        Values
          line  value  rounded  shadow  correct digits  caution
             5  dose   0        0       exact
            11  dose   10       10      exact           after a disagreement at line 6
            11  steps  4                                after a disagreement at line 6

        Lines that added relative error, worst first
          line  introduced  magnified  source
             7  0.00055     0          t += 1 / 3
                  worst: 0.9999 + 0.3333 = 1.333, shadow 1.3333333…, correct digits 4.0 → 3.6

        Decisions: 4 agreed with the shadow, 1 disagreed, 0 unchecked
          line  disagreed  unchecked  of  decision
             6  1          0          5   t < 1
                  first on visit 4: 0.9999 < 1 was true, but 1 < 1 is false

        """,
    }
  })
}

test "each item of a print comes after the decisions in its own expression" with scenarios {
  with_program("print 1 / 4, floor(1 / 3 * 3), 0.5\n", () => {
    expect run_command("run p") == CommandResult {
      stdout: """
        7 digits, rounding half_even, shadows of up to 1,000 digits

        Values
          line  value             rounded  shadow  correct digits  caution
             1  1 / 4             0.25     0.25    exact
             1  floor(1 / 3 * 3)  0                                after a disagreement at line 1
             1  0.5               0.5      0.5     exact           after a disagreement at line 1

        Lines that added relative error, worst first
          line  introduced  magnified  source
             1  1e-7        0          print 1 / 4, floor(1 / 3 * 3), 0.5
                  worst: 1 / 3 = 0.3333333, shadow 0.33333333333…, correct digits exact → 7.0

        Decisions: 0 agreed with the shadow, 1 disagreed, 0 unchecked
          line  disagreed  unchecked  of  decision
             1  1          0          1   floor(1 / 3 * 3)
                  first on visit 1: floor(0.9999999) was 0, but the shadow is 1

        """,
    }
  })
}

// Only bounds can check line 2's decision. Lines 4 and 5 each have one that disagrees.
const indexed_by_a_root = """
  rates = [10, 20]
  y = rates[floor(sqrt(2))]
  print y
  if 1 / 3 * 3 < 1 \{ y = 5 }
  if 2 / 3 * 3 > 2 or 1 / 9 * 9 < 1 \{ y = 6 }
  print y, rates

  """

test "a caution names the first disagreement, or until then the first unchecked decision"
    with scenarios {
  with_program(indexed_by_a_root, () => {
    expect run_command("run p --bounds 0") == CommandResult {
      stdout: """
        7 digits, rounding half_even, shadows of up to 1,000 digits

        Values
          line  value     rounded  shadow  correct digits  caution
             3  y         20       20      exact           after an unchecked decision at line 2
             6  y         6        6       exact           after a disagreement at line 4
             6  rates[0]  10       10      exact           after a disagreement at line 4
             6  rates[1]  20       20      exact           after a disagreement at line 4

        Lines that added relative error, worst first
          line  introduced  magnified  source
             2  3.1e-7      0          y = rates[floor(sqrt(2))]
                  worst: sqrt(2) = 1.414214, shadow lost (irrational at line 2), correct digits exact → unknown
             5  2e-7        0          if 2 / 3 * 3 > 2 or 1 / 9 * 9 < 1 \{ y = 6 }
                  worst: 1 / 9 = 0.1111111, shadow 0.11111111111…, correct digits exact → 7.0
             4  1e-7        0          if 1 / 3 * 3 < 1 \{ y = 5 }
                  worst: 1 / 3 = 0.3333333, shadow 0.33333333333…, correct digits exact → 7.0

        Decisions: 1 agreed with the shadow, 2 disagreed, 1 unchecked
          line  disagreed  unchecked  of  decision
             2  0          1          1   floor(sqrt(2))
                  a shadow that it needed was lost
             4  1          0          1   1 / 3 * 3 < 1
                  first on visit 1: 0.9999999 < 1 was true, but 1 < 1 is false
             5  1          0          1   1 / 9 * 9 < 1
                  first on visit 1: 0.9999999 < 1 was true, but 1 < 1 is false

        Lost shadows: 1 of 24 operations had none, so magnification there wasn't measured
          line  times  why         source
             2  1      irrational  y = rates[floor(sqrt(2))]

        """,
    }
  })
}

test "a floor that bounds confirm gives no caution" with scenarios {
  with_program(indexed_by_a_root, () => {
    expect run_command("run p") == CommandResult {
      stdout: """
        7 digits, rounding half_even, shadows of up to 1,000 digits

        Values
          line  value     rounded  shadow  correct digits  caution
             3  y         20       20      exact
             6  y         6        6       exact           after a disagreement at line 4
             6  rates[0]  10       10      exact           after a disagreement at line 4
             6  rates[1]  20       20      exact           after a disagreement at line 4

        Lines that added relative error, worst first
          line  introduced  magnified  source
             2  3.1e-7      0          y = rates[floor(sqrt(2))]
                  worst: sqrt(2) = 1.414214, shadow lost, in [1.4142135623, 1.4142135624], correct digits exact → 6.5
             5  2e-7        0          if 2 / 3 * 3 > 2 or 1 / 9 * 9 < 1 \{ y = 6 }
                  worst: 1 / 9 = 0.1111111, shadow 0.11111111111…, correct digits exact → 7.0
             4  1e-7        0          if 1 / 3 * 3 < 1 \{ y = 5 }
                  worst: 1 / 3 = 0.3333333, shadow 0.33333333333…, correct digits exact → 7.0

        Decisions: 2 agreed with the shadow, 2 disagreed, 0 unchecked
          line  disagreed  unchecked  of  decision
             4  1          0          1   1 / 3 * 3 < 1
                  first on visit 1: 0.9999999 < 1 was true, but 1 < 1 is false
             5  1          0          1   1 / 9 * 9 < 1
                  first on visit 1: 0.9999999 < 1 was true, but 1 < 1 is false

        Lost shadows: 1 of 24 operations had none, but 1 of those had bounds of 100 digits
          line  times  why         source
             2  1      irrational  y = rates[floor(sqrt(2))]

        """,
    }
  })
}

test "a caution goes by time, reaches a whole array, and outlasts a stop" with scenarios {
  source = """
    fn late() \{ return floor(1 / 9 * 9) }
    print [0.5,
      floor(1 / 3 * 3)]
    print late(), 1 / 0
    """
  with_program(source, () => {
    outcome = run_command("run p")
    expect outcome.exit_code == 1
    expect outcome.stdout.contains("""
      Values
        line  value                       rounded  shadow  correct digits  caution
           2  [0.5, floor(1 / 3 * 3)][0]  0.5      0.5     exact           after a disagreement at line 3
           2  [0.5, floor(1 / 3 * 3)][1]  0        0       exact           after a disagreement at line 3
           4  late()                      0        0       exact           after a disagreement at line 3

      """)
  })
}

test "there's no column of cautions if every doubt comes after the last value" with scenarios {
  with_program("print 1\nx = floor(sqrt(2)) + floor(1 / 3 * 3)", () => {
    expect run_command("run p").stdout.contains("""
      Values
        line  value  rounded  shadow  correct digits
           1  1      1        1       exact

      """)
  })
}
