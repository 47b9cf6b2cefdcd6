// How the commands stop a loop whose rounded values repeat.
import server/scenarios { CommandResult, run_command }
import /src/main { run_piped, with_program }

test "a stuck loop stops the run at its line, and keeps what was printed" with scenarios {
  source = """
    fn spin(xs[]) \{
      int k = 0
      while k < 7 \{
        k = mod(k + 1, 7)
        xs[0] = -xs[0]
      }
    }
    v = [0.5]
    print v
    spin(v)
    print v

    """
  with_program(source, () => {
    expect run_command("run p") == CommandResult {
      exit_code: 1,
      stdout: """
        7 digits, rounding half_even, shadows of up to 1,000 digits
        Stopped early at line 3: this loop is stuck, as its rounded values repeat

        Values
          line  value  rounded  shadow  correct digits
             9  v[0]   0.5      0.5     exact

        No operation had to round.

        """,
      stderr: "shadow: p:3: this loop is stuck, as its rounded values repeat\n",
    }
  })
}

test "a loop isn't stuck while an element or a count of its passes moves on" with scenarios {
  source = """
    fn tick(xs[]) \{ xs[1] += 1 }
    xs = [0, 0]
    while xs[1] < 5000 \{ tick(xs) }
    print xs[1]
    int steps = 0
    while steps >= 0 \{ steps += 1 }

    """
  with_program(source, () => {
    expect run_command("run p --max-passes 6000") == CommandResult {
      exit_code: 1,
      stdout: """
        7 digits, rounding half_even, shadows of up to 1,000 digits
        Stopped early at line 6: this loop didn't end in 6,000 passes

        Values
          line  value  rounded  shadow  correct digits
             4  xs[1]  5000     5000    exact

        No operation had to round.

        Decisions: 5001 agreed with the shadow, 0 disagreed, 0 unchecked

        """,
      stderr: "shadow: p:6: this loop didn't end in 6,000 passes\n",
    }
  })
}

test "a convergence test that goes round a long cycle is stuck" with scenarios {
  // At 7 digits, this first repeats itself after 731 passes, in a cycle of 112.
  source = """
    int n = 20
    u = zeros(n + 2)
    u[n + 1] = 1
    worst = 1
    while worst > 1e-10 \{
      worst = 0
      for i in 1..n + 1 \{
        r = u[i - 1] - 2 * u[i] + u[i + 1] + 0.01
        u[i] += r / 2
        worst = max(worst, abs(r))
      }
    }
    """
  with_program(source, () => {
    expect run_command("run p --max-passes 2193 --shadow-limit 0 --bounds 0").stderr
      == "shadow: p:5: this loop is stuck, as its rounded values repeat\n"
    expect run_command("run p --max-passes 730 --shadow-limit 0 --bounds 0").stderr
      == "shadow: p:5: this loop didn't end in 730 passes\n"
  })
}

test "a sweep says at which precisions a loop is stuck" with scenarios {
  source = """
    t = 0
    while t < 5000 \{ t += 1 }
    print t

    """
  with_program(source, () => {
    expect run_command("sweep p --from 2 --to 4") == CommandResult {
      stdout: """
        Fewest correct digits at each precision, rounding half_even
          digits  t
               2  -      stopped at line 2: this loop is stuck, as its rounded values repeat
               3  -      stopped at line 2: this loop is stuck, as its rounded values repeat
               4  exact

        To keep 3 correct digits, with every decision agreeing
          line  value  verdict
             3  t      survives from 4 to 4 digits

        """,
    }
  })
}

test "a loop is called stuck if --max-passes would stop it at the same test" with scenarios {
  source = """
    x = 0
    while x < 5000 \{
      x += 1
    }
    print x

    """
  expect run_piped("run - -d 3 --max-passes 1001", source) == CommandResult {
    exit_code: 1,
    stdout: """
      3 digits, rounding half_even, shadows of up to 1,000 digits
      Stopped early at line 2: this loop is stuck, as its rounded values repeat

      Lines that added relative error, worst first
        line  introduced  magnified  source
           3  0.001       0          x += 1
                worst: 1000 + 1 = 1000, shadow 1001, correct digits exact → 3.0

      Decisions: 1001 agreed with the shadow, 0 disagreed, 0 unchecked

      """,
    stderr: "shadow: -:2: this loop is stuck, as its rounded values repeat\n",
  }
}
