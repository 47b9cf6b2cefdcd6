// Whole programs that try the syntax and the names of the language.
import server/scenarios { CommandResult, run_command }
import /src/main { run_piped, with_program }

test "the names min and max aren't reserved" with scenarios {
  source = """
    min = 4
    print max(min, 9), min(min, 9)
    fn max(a, b, c) \{ return a + b + c }
    print max(min, 9, 1)

    """
  with_program(source, () => {
    expect run_command("run p") == CommandResult {
      stdout: """
        7 digits, rounding half_even, shadows of up to 1,000 digits

        Values
          line  value           rounded  shadow  correct digits
             2  max(min, 9)     9        9       exact
             2  min(min, 9)     4        4       exact
             4  max(min, 9, 1)  14       14      exact

        No operation had to round.

        """,
    }
  })
}

test "a routine can be called beside an array of the same name" with scenarios {
  source = """
    fn mean(xs[]) \{ return (xs[0] + xs[1]) / 2 }
    mean = [0, 4]
    y = mean([1, 2])
    print y, mean(mean), mean

    """
  with_program(source, () => {
    expect run_command("run p") == CommandResult {
      stdout: """
        7 digits, rounding half_even, shadows of up to 1,000 digits

        Values
          line  value       rounded  shadow  correct digits
             4  y           1.5      1.5     exact
             4  mean(mean)  2        2       exact
             4  mean[0]     0        0       exact
             4  mean[1]     4        4       exact

        No operation had to round.

        """,
    }
  })
}

test "a program can use routines, arrays, ints and every kind of control together" with scenarios {
  source = """
    digits 5
    rounding half_up
    fn scale(xs[], int n, factor) \{
      for i in reverse 0..n \{ xs[i] *= factor }
    }
    v = [3, 4, 1.2e1]
    kept = v
    int rounds = 0
    while v[2] > 1 and not rounds == 50 \{
      scale(v, len(v), 1 / 3)
      rounds += 1
      if rounds > 9 \{ break }
    }
    if mod(rounds, 2) == 0 \{ print kept } else if rounds > 2 \{ print rounds, v, kept[2] } else \{ print 0 }
    print div(-7, 2), mod(-7, 2)

    """
  expect run_piped("run -", source) == CommandResult {
    stdout: """
      5 digits, rounding half_up, shadows of up to 1,000 digits

      Values
        line  value       rounded  shadow        correct digits
          14  rounds      3
          14  v[0]        0.11111  0.111111111…  5.0
          14  v[1]        0.14814  0.148148148…  4.2
          14  v[2]        0.44443  0.444444444…  4.4
          14  kept[2]     12       12            exact
          15  div(-7, 2)  -4
          15  mod(-7, 2)  1

      Lines that added relative error, worst first
        line  introduced  magnified  source
           4  0.000078    0.00002    for i in reverse 0..n \{ xs[i] *= factor }
                worst: 0.44443 * 0.33333 = 0.14814, shadow 0.148148148…, correct digits 4.4 → 4.2
          10  0.00003     0          scale(v, len(v), 1 / 3)
                worst: 1 / 3 = 0.33333, shadow 0.333333333…, correct digits exact → 5.0

      Decisions: 4 agreed with the shadow, 0 disagreed, 0 unchecked

      """,
  }
}

test "a minus sign is rounded with a literal, unless a bracket comes between them" with scenarios {
  source = """
    digits 9
    rounding down
    print -1.234
    print -(1.234)
    print 1 / 7

    """
  expect run_piped("run - -d 3 -r ceiling", source) == CommandResult {
    stdout: """
      3 digits, rounding ceiling, shadows of up to 1,000 digits

      Values
        line  value     rounded  shadow      correct digits
           3  -1.234    -1.23    -1.234      2.4
           4  -(1.234)  -1.24    -1.234      2.3
           5  1 / 7     0.143    0.1428571…  3.0

      Lines that added relative error, worst first
        line  introduced  magnified  source
           4  0.0048      0          print -(1.234)
                worst: stored as 1.24, shadow 1.234, correct digits exact → 2.3
           3  0.0032      0          print -1.234
                worst: stored as -1.23, shadow -1.234, correct digits exact → 2.4
           5  0.001       0          print 1 / 7
                worst: 1 / 7 = 0.143, shadow 0.1428571…, correct digits exact → 3.0

      """,
  }
}
