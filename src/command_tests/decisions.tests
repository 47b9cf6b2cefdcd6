// What the report says of decisions that disagreed or went unchecked.
import server/scenarios { CommandResult, run_command }
import /src/main { run_piped, with_program }

test "comparisons that disagreed or couldn't be checked are shown" with scenarios {
  with_program(`x = 0; while x < 1 { x += 1 / 3 }; if x < 1e9 or x > 0 {}; if x > 0 {}`, () => {
    expect run_command("run p -d 3 --shadow-limit 5 --bounds 0").stdout.contains("""
      Decisions: 5 agreed with the shadow, 1 disagreed, 1 unchecked
        line  disagreed  unchecked  of  decision
           1  1          0          5   x < 1
                first on visit 4: 0.999 < 1 was true, but 1 < 1 is false
           1  0          1          1   x < 1e9
                a shadow that it needed was lost

      """)
  })
}

test "a disagreement between shadows that look alike says how far apart they are" with scenarios {
  source = """
    x = 1
    last = 0
    while x != last \{
      last = x
      x = (x + 2 / x) / 2
    }
    print x

    """
  with_program(source, () => {
    expect run_command("run p") == CommandResult {
      stdout: """
        7 digits, rounding half_even, shadows of up to 1,000 digits

        Values
          line  value  rounded   shadow         correct digits  caution
             7  x      1.414214  1.4142135623…  6.5             after a disagreement at line 3

        Lines that added relative error, worst first
          line  introduced  magnified  source
             5  2.1e-6      0          x = (x + 2 / x) / 2
                  worst: 2.828427 / 2 = 1.414214, shadow 1.4142135623…, correct digits 7.0 → 6.5

        Decisions: 5 agreed with the shadow, 1 disagreed, 0 unchecked
          line  disagreed  unchecked  of  decision
             3  1          0          6   x != last
                  first on visit 6: 1.414214 != 1.414214 was false, but 1.4142135623… != 1.4142135623… is true, as they differ by 1.5948618246…e-12

        """,
    }
  })
}

// The rounded numbers tie, and the shadows differ only in their 31st digit.
pub const near_tie = "x = 1 + 1e-30\nif 1 < x \{ x = 2 }\n"

test "the difference is given even if only one shadow is cut short" with scenarios {
  with_program(near_tie, () => {
    expect run_command("run p") == CommandResult {
      stdout: """
        7 digits, rounding half_even, shadows of up to 1,000 digits

        Lines that added relative error, worst first
          line  introduced  magnified  source
             1  1e-30       0          x = 1 + 1e-30
                  worst: 1 + 1e-30 = 1, shadow 1.0000000000…, correct digits exact → 7.0

        Decisions: 0 agreed with the shadow, 1 disagreed, 0 unchecked
          line  disagreed  unchecked  of  decision
             2  1          0          1   1 < x
                  first on visit 1: 1 < 1 was false, but 1 < 1.0000000000… is true, as they differ by 1e-30

        """,
    }
  })
}

// Returns what the note on a program's one disagreement says of the shadows, at 3 digits.
pub fn note_on(source: Str, options: Str = "") -> Text {
  report = run_piped("run - -d 3 {options}", source).stdout
  report.cut_text(", but ").1?.lines().first() else panic("nothing disagreed")
}

test "a difference has no sign, and is written whatever the shadow limit" with scenarios {
  expect note_on(`if 1 / 997 > 1 / 997.1 {}`, "--shadow-limit 4")
    == "0.001003009… > 0.001002908… is true, as they differ by 1.005926…e-7"
  expect note_on(`if -1 / 997 < -1 / 997.1 {}`, "--shadow-limit 4")
    == "-0.001003009… < -0.001002908… is true, as they differ by 1.005926…e-7"
}

test "equal shadows, whole ones and other decisions get no difference" with scenarios {
  expect note_on(`if 1 / 3 * 2 == 2 / 3 {}`) == "0.6666666… == 0.6666666… is true"
  expect note_on(`if 1 < 1.0001 {}`) == "1 < 1.0001 is true"
  expect note_on("x = floor(1 - 1e-9)") == "the shadow is 0.9999999…"
  expect note_on("int n = 1 + 1e-9") == "the shadow is 1.000000…"
}

test "a number that's used as an int is counted as a decision, unless it stops the run"
    with scenarios {
  source = """
    xs = [1, 2]
    if xs[0] < 2 \{ print xs[2 / 2] }
    print xs[1 / 3 * 3]

    """
  expect run_piped("run -", source) == CommandResult {
    exit_code: 1,
    stdout: """
      7 digits, rounding half_even, shadows of up to 1,000 digits
      Stopped early at line 3: 0.9999999 can't be made an int

      Values
        line  value      rounded  shadow  correct digits
           2  xs[2 / 2]  2        2       exact

      Lines that added relative error, worst first
        line  introduced  magnified  source
           3  1e-7        0          print xs[1 / 3 * 3]
                worst: 1 / 3 = 0.3333333, shadow 0.33333333333…, correct digits exact → 7.0

      Decisions: 2 agreed with the shadow, 0 disagreed, 0 unchecked

      """,
    stderr: "shadow: -:3: 0.9999999 can't be made an int\n",
  }
}
