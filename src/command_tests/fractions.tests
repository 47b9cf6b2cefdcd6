// What --fractions changes in a report.
import server/scenarios { CommandResult, run_command }
import /src/main { run_piped, with_program }
import ./decisions { near_tie }

test "with --fractions, a disagreement needs no difference" with scenarios {
  with_program(near_tie, () => {
    expect run_command("run p --fractions") == CommandResult {
      stdout: """
        7 digits, rounding half_even, shadows of up to 1,000 digits

        Lines that added relative error, worst first
          line  introduced  magnified  source
             1  1e-30       0          x = 1 + 1e-30
                  worst: 1 + 1e-30 = 1, shadow 1000000000000000000000000000001/1000000000000000000000000000000, correct digits exact → 7.0

        Decisions: 0 agreed with the shadow, 1 disagreed, 0 unchecked
          line  disagreed  unchecked  of  decision
             2  1          0          1   1 < x
                  first on visit 1: 1 < 1 was false, but 1 < 1000000000000000000000000000001/1000000000000000000000000000000 is true

        """,
    }
  })
}

test "with --fractions, a long shadow doesn't pad the other rows" with scenarios {
  source = """
    print 1e80, 1 / 8
    print 25

    """
  with_program(source, () => {
    expect run_command("run p --fractions") == CommandResult {
      stdout: """
        7 digits, rounding half_even, shadows of up to 1,000 digits

        Values
          line  value  rounded  shadow  correct digits
             1  1e80   1e80     100000000000000000000000000000000000000000000000000000000000000000000000000000000  exact
             1  1 / 8  0.125    1/8     exact
             2  25     25       25      exact

        No operation had to round.

        """,
    }
  })
}

// A number is a power of ten whose shadow has this many digits.
type Row = number(ShadowLength) | int
type ShadowLength = Int where 1 <= it <= 160
type Rows = List<Row> where it.size <= 6

// Checks the values' table from its column of shadows onward. Every row has a caution.
fn check_shadow_column(rows: [Row]) {
  var source = `if 1 / 3 * 3 < 1 {}; int n = 1; print 0`
  var cells: List<(Text, Text)> = [("0", "exact")]
  for row in rows {
    if row is :number(length) {
      source.add(", 1e{length - 1}")
      cells.push(("1" + "0".repeat(length - 1), "exact"))
    } else {
      source.add(", n")
      cells.push(("", ""))
    }
  }

  var width = "shadow".size
  for (cell, _) in cells {
    if cell.size <= 80 { width = max(width, cell.size) }
  }

  with_program(source, () => {
    report = run_command("run p --fractions").stdout
    lines = report.lines()[3..]
    start = lines[0].find_bytes("shadow") else panic("there was no column of shadows")
    expect lines[0][start..] == "{"shadow".pad_end(width)}  correct digits  caution"
    for index, (cell, rating) in cells {
      expect lines[index + 1][start..]
        == "{cell.pad_end(width)}  {rating.pad_end(14)}  after a disagreement at line 1"
    }
  })
}

test "with --fractions, only shadows of up to 80 characters set their column's width" (rows: Rows)
    with scenarios {
  check_shadow_column(rows)
}

test "a shadow of 80 characters widens its column, and one of 81 doesn't" with scenarios {
  check_shadow_column([:number(each(79, 80, 81)), :int, :number(each(7, 81, 160))])
}

test "long bounds stick out too, but only with --fractions" with scenarios {
  with_program("print sqrt(2), 1", () => {
    report = run_command("run p --fractions").stdout
    expect report.contains("1573]  6.5\n") and report.contains("  1       exact\n")
    expect run_command("run p -d 50").stdout.contains("  1{" ".repeat(124)}exact\n")
  })
}

test "long shadows stick out of their column beside ints and cautions" with scenarios {
  source = """
    int n = 7
    print 1e80, n
    int k = floor(1 / 3 * 3)
    print k, 1e81, sqrt(2), 2 / 3

    """
  expect run_piped("run - --fractions --bounds 5", source) == CommandResult {
    stdout: """
      7 digits, rounding half_even, shadows of up to 1,000 digits

      Values
        line  value    rounded    shadow                     correct digits  caution
           2  1e80     1e80       100000000000000000000000000000000000000000000000000000000000000000000000000000000  exact
           2  n        7
           4  k        0                                                     after a disagreement at line 3
           4  1e81     1e81       1000000000000000000000000000000000000000000000000000000000000000000000000000000000  exact           after a disagreement at line 3
           4  sqrt(2)  1.414214   lost, in [1.4142, 1.4143]  ≥4.2            after a disagreement at line 3
           4  2 / 3    0.6666667  2/3                        7.0             after a disagreement at line 3

      Lines that added relative error, worst first
        line  introduced  magnified  source
           4  3.6e-7      0          print k, 1e81, sqrt(2), 2 / 3
                worst: sqrt(2) = 1.414214, shadow lost, in [1.4142, 1.4143], correct digits exact → ≥4.2
           3  1e-7        0          int k = floor(1 / 3 * 3)
                worst: 1 / 3 = 0.3333333, shadow 1/3, correct digits exact → 7.0

      Decisions: 0 agreed with the shadow, 1 disagreed, 0 unchecked
        line  disagreed  unchecked  of  decision
           3  1          0          1   floor(1 / 3 * 3)
                first on visit 1: floor(0.9999999) was 0, but the shadow is 1

      Lost shadows: 1 of 12 operations had none, but 1 of those had bounds of 5 digits
        line  times  why         source
           4  1      irrational  print k, 1e81, sqrt(2), 2 / 3

      """,
  }
}
