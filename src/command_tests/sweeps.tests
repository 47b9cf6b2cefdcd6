// The report on a sweep.
import server/scenarios { CommandResult, run_command }
import /src/main { run_piped, with_program }

test "a sweep shows each precision, and what each value needs" with scenarios {
  with_program("x = 1 / (1.004 - 1)\nif 1 < 1.0004 \{}\nprint x / 3, sqrt(2)", () => {
    expect run_command("sweep p --from 3 --to 6 --keep 4 --bounds 0") == CommandResult {
      stdout: """
        Fewest correct digits at each precision, rounding half_even
          digits  x / 3  sqrt(2)
               3  -      -        stopped at line 1: division by zero
               4  4.0    unknown  1 decision disagreed
               5  5.0    unknown
               6  6.0    unknown

        To keep 4 correct digits, with every decision agreeing
          line  value    verdict
             3  x / 3    survives from 5 to 6 digits
             3  sqrt(2)  not shown to survive, even at 6

        """,
    }

    expect run_command("sweep p --from 5 --to 4").exit_code == 2
    expect run_command("sweep -", input: "").stdout.ends_with("printed no numbers to judge.\n")
  })
}

test "a sweep rounds by the command line's rule, or else by the program's" with scenarios {
  // At 3 digits, this is 1 if it's rounded down, and 1.01 if it's rounded up.
  with_program("rounding up\nprint 1.0001", () => {
    expect run_command("sweep p --from 3 --to 3").stdout.contains("not shown to survive")
    expect run_command("sweep p --from 3 --to 3 -r down").stdout.contains("survives from 3 to 3")
  })
}

test "a sweep keeps to its limits on shadows and on loops" with scenarios {
  with_program("x = 0; while x < 3 \{ x += 1 }; print x / 1024", () => {
    expect run_command("sweep p --from 7").stdout.contains("survives from 7 to 16")
    for limit in ["--shadow-limit 3 --bounds 0", "--max-passes 2"] {
      expect not run_command("sweep p --from 7 {limit}").stdout.contains("survives")
    }
  })
}

test "a sweep shows and judges by the digits that bounds guarantee" with scenarios {
  source = """
    x = 0.2
    for step in 0..8 \{ x = 3.9 * x * (1 - x) }
    early = x
    for step in 0..10 \{ x = 3.9 * x * (1 - x) }
    if x > 0 \{ print early, x }

    """
  with_program(source, () => {
    expect run_command("sweep p --from 4 --to 9 --shadow-limit 20 --bounds 12") == CommandResult {
      stdout: """
        Fewest correct digits at each precision, rounding half_even
          digits  early  x
               4  1.9    0.2
               5  2.9    1.0
               6  4.5    ≥2.0
               7  4.9    ≥2.4
               8  5.9    ≥2.5
               9  6.9    ≥2.6

        To keep 3 correct digits, with every decision agreeing
          line  value  verdict
             5  early  survives from 6 to 9 digits
             5  x      not shown to survive, even at 9

        """,
    }
  })
}

test "a sweep takes all of its options together" with scenarios {
  source = """
    rounding up
    print 1 / 22 * 22
    xs = [0.5, 1000 + 2 / 3 - 1000]
    print xs, sqrt(2)
    int n = 0
    t = 0
    while t < 20 \{ t += 1; n += 1 }
    print n

    """
  command = "sweep - --from 1 --to 7 -k 2 -r half_down --shadow-limit 50 --bounds 0 --max-passes 50"
  expect run_piped(command, source) == CommandResult {
    stdout: """
      Fewest correct digits at each precision, rounding half_down
        digits  1 / 22 * 22  xs   sqrt(2)
             1  exact        0.0  unknown  31 decisions disagreed, stopped at line 7: this loop didn't end in 50 passes
             2  2.0          0.0  unknown
             3  exact        0.0  unknown
             4  4.0          0.4  unknown
             5  exact        1.3  unknown
             6  6.0          2.3  unknown
             7  exact        3.3  unknown

      To keep 2 correct digits, with every decision agreeing
        line  value        verdict
           2  1 / 22 * 22  survives from 2 to 7 digits
           4  xs           survives from 6 to 7 digits
           4  sqrt(2)      not shown to survive, even at 7

      """,
  }
}
