// What the report says of shadows that are lost with no bounds.
import server/scenarios { run_command }
import /src/main { with_program }

test "values are shown both ways, and a lost shadow is marked" with scenarios {
  with_program("x = 2 / 3\nprint x, 0.5\nprint 1e30 * x", () => {
    expect run_command("run p -d 3 -r down --shadow-limit 20 --bounds 0").stdout.starts_with("""
      3 digits, rounding down, shadows of up to 20 digits

      Values
        line  value     rounded  shadow                      correct digits
           2  x         0.666    0.6666666…                  3.0
           2  0.5       0.5      0.5                         exact
           3  1e30 * x  6.66e29  lost (too large at line 3)  unknown

      """)
    expect run_command("run p --fractions").stdout.contains(" 0.6666667    2/3 ")
  })
}

test "the report says where shadows were lost, and what cancelled afterward" with scenarios {
  with_program("root = sqrt(101)\nx = root - 10", () => {
    expect run_command("run p -d 4 --bounds 0").stdout.ends_with("""
      Lost shadows: 2 of 4 operations had none, so magnification there wasn't measured
        line  times  why         source
           1  1      irrational  root = sqrt(101)

      Cancellations that no shadow could check
        line  digits cancelled  source
           2  3                 x = root - 10
                worst: 10.05 - 10 = 0.05

      """)
  })
}

test "an int that's made of a lost shadow doesn't pass for exact" with scenarios {
  // The true 100th step of this map is nowhere near the rounded one.
  source = """
    x = 0.2
    for i in 0..100 \{ x = 3.9 * x * (1 - x) }
    int n = floor(x * 1000)
    y = n / 1000
    print n, y
    if y < 0.5 \{}
    """
  with_program(source, () => {
    report = run_command("run p --bounds 0").stdout
    expect report.contains("""
      Values
        line  value  rounded  shadow                      correct digits  caution
           5  n      573      lost (too large at line 2)  unknown         after an unchecked decision at line 3
           5  y      0.573    lost (too large at line 2)  unknown         after an unchecked decision at line 3

      """)
    expect report.contains("Decisions: 0 agreed with the shadow, 0 disagreed, 2 unchecked\n")
  })
}
