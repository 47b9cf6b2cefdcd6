# shadow

`shadow` is for researchers who want to know which formulas in a simulation can survive cheaper
arithmetic. You write a small routine in its language, and choose a number of significant digits and
a rounding rule. It computes every number twice: once rounded, and once as an exact fraction, which
is called the number's *shadow*. Then it tells you how many digits of each result are correct, which
lines lost the others, and where rounding changed a decision.

## Running a program

Build the command with `stet build -o shadow`. This program is examples/clock.shadow:

    # Three steps of a third should reach 1. The rounded clock falls short, and takes a fourth.
    digits 4

    t = 0
    int steps = 0
    while t < 1 {
      t += 1 / 3
      steps += 1
    }
    print steps, t

Run it to get its report:

    $ ./shadow run examples/clock.shadow
    4 digits, rounding half_even, shadows of up to 1,000 digits

    Values
      line  value  rounded  shadow      correct digits  caution
        10  steps  4                                    after a disagreement at line 6
        10  t      1.333    1.3333333…  3.6             after a disagreement at line 6

    Lines that added relative error, worst first
      line  introduced  magnified  source
         7  0.00055     0          t += 1 / 3
              worst: 0.9999 + 0.3333 = 1.333, shadow 1.3333333…, correct digits 4.0 → 3.6

    Decisions: 4 agreed with the shadow, 1 disagreed, 0 unchecked
      line  disagreed  unchecked  of  decision
         6  1          0          5   t < 1
              first on visit 4: 0.9999 < 1 was true, but 1 < 1 is false

The report tells you three things.

- **How good the results are.** `t` came out as 1.333, and exact arithmetic on the same steps gives
  1.3333333…, so it has 3.6 correct digits.
- **Where the error came from.** All of it was introduced by rounding on line 7. A line can also
  magnify the error that it's given, as when it subtracts two nearly equal numbers.
- **Whether the program took the right path.** It didn't. Three rounded thirds make 0.9999, so the
  loop took a fourth step that an exact program wouldn't have taken. Both values have a *caution*
  for that reason, and the fix belongs in the test on line 6.

## Finding how few digits you need

`sweep` runs a program at a range of precisions. This one is examples/quadratic.shadow:

    # The small root of x^2 - 200x + 1. The square root is no fraction, so its shadow is lost, but its
    # bounds still show what the cancellation in the school formula costs.
    digits 6

    b = 200
    root = sqrt(b * b - 4)
    school = (b - root) / 2
    stable = 2 / (b + root)
    print school, stable

The sweep shows that the stable formula keeps three correct digits with only three to work in, while
the school formula needs five:

    $ ./shadow sweep examples/quadratic.shadow --from 3 --to 7
    Fewest correct digits at each precision, rounding half_even
      digits  school  stable
           3  0.0     3.0
           4  0.0     4.0
           5  4.6     5.0
           6  4.6     6.0
           7  4.6     7.0

    To keep 3 correct digits, with every decision agreeing
      line  value   verdict
         9  school  survives from 5 to 7 digits
         9  stable  survives from 3 to 7 digits

A shadow that's irrational, like this root's, or too large to keep is marked *lost*. It's carried on
as a lower and an upper *bound*, and the report says only what those bounds guarantee. A decision
that they can't settle is called *unchecked*.

## What's proved, and what's only tested

The proofs cover single steps, such as one operation or one decision, for every input on which the
step finishes. These things are proved:

- Each of `+ - * /` and `sqrt`, and storing a literal or an int, gives the exact result rounded
  once, to your digits and by your rule.
- A step's rounded result, failure or decision comes from its rounded operands alone. The build
  refuses an interpreter that reads a shadow.
- A shadow that's a fraction is the exact result, and a decimal without `…` is the whole of it. A
  shadow is lost only for the cause that's named, and is then written as lost.
- Bounds contain the exact result, both as they're kept and as they're shown.
- A value is rated `exact` only if it equals its shadow. Each whole correct digit holds against the
  shadow, or against every value within the bounds.
- Each comparison of numbers, `floor` and number that's used as an int is counted as a decision. It
  agrees or disagrees only if that's so for every value that its shadows allow. A number that can't
  be made an int, as in `xs[1 / 3 * 3]`, stops the run and isn't counted.
- If a value has no caution, every decision before it was checked and agreed. A caution names the
  first disagreement so far, or else the first unchecked decision.
- A line is charged for its own roundings, and for the growth in measured error that neither those
  nor its operands explain. The ranking has every charged line, worst first.
- A number survives a precision only if that run finished with every decision agreeing, and printed
  it with enough correct digits each time.
- `min` and `max` give the smaller or the larger rounded operand. The shadow is the exact `min` or
  `max`, or bounds on it, unless an operand has neither a shadow nor bounds.
- In the search for a stuck loop, a number or an array counts as unchanged just if its rounded
  values are.

That the parser and the interpreter take the right steps, and that the reports word and lay out the
results correctly, is only tested. So are these:

- A whole program takes the same path whatever is kept of its shadows, and gives the same report
  whichever line ends it has.
- The arithmetic of ints, a literal's minus sign and the exponent at which a run stops are right.
- The tool gives up no sooner than it has to. Fractions reach lowest terms, bounds are no wider than
  they need be and end only when they must, and no rating, decision or verdict is too cautious.
- The measured errors, the tenths of a correct digit, the mark `≥`, the digits before a `…` and the
  text of `--fractions` are right.
- The right products count as squares, and `min` and `max` are neither counted nor blamed.
- A loop compares the right variables, is stopped in time if it's stuck, and otherwise stays fast.

The proofs about bounds go through every fraction within them, and place a root by its square. The
irrational values in between follow by continuity, which is outside the proof.

The library's greatest common divisor and whole square root aren't proved. Every call checks that
the first really divides and that the second is right, and panics if not. Each measure of error is
checked to be from 0 to 1 in the same way. It isn't proved that nothing panics.

`stet prove` checks the proofs, and `stet test --scripts` runs the tests. Those need python3, as
they compare the command with a plain interpreter in test/model.py. The two have to agree on the
reports and sweeps of 1,000 random programs without bounds and 1,000 with them, and on which of 200
endless loops are stuck. Recursion, unbracketed chains of operators and mistakes in source are left
to the tests in src/.

## Options

| Option | For | Meaning | Default |
|-|-|-|-|
| `-d`, `--digits` | run | significant decimal digits, from 1 to 100 | the program's, or 7 |
| `-r`, `--rounding` | both | `half_even`, `half_up`, `half_down`, `up` (away from 0), `down` (toward 0), `ceiling` or `floor` | the program's, or `half_even` |
| `--shadow-limit` | both | most digits in a shadow's numerator or denominator, up to a million | 1,000 |
| `--bounds` | both | significant digits in a lost shadow's bounds, up to 10,000, or 0 for none | 100 |
| `--max-passes` | both | most times that a `while` loop may go around | 1,000,000 |
| `--top` | run | how many lines to rank | 10 |
| `--fractions` | run | show shadows and bounds in full; a value's doesn't widen its column if it's over 80 characters | |
| `--from`, `--to` | sweep | the precisions to try | 2 and 16 |
| `-k`, `--keep` | sweep | the correct digits that a value has to keep | 3 |

The digits are decimal, so 7 of them are like a 32-bit float, but don't make the same errors.

The file `-` is standard input. The exit code is 1 for a mistake in the program or a `run` that
stopped early, 2 for a wrong option or an unreadable file, and 3 if output was lost.

## The language

    digits 5             # Both of these are optional, and go at the top.
    rounding half_up

    fn scale(xs[], int n, factor) {    # an array, an int and a number
      for i in 0..n { xs[i] *= factor }
    }

    fn norm(xs[]) {
      sum = 0
      for i in reverse 0..len(xs) { sum += xs[i] * xs[i] }
      return sqrt(sum)
    }

    v = [3, 4, 1.2e1]
    int halvings = 0
    while norm(v) > 1 and not halvings == 50 {
      scale(v, len(v), 1 / 2)
      halvings += 1
    }
    if mod(halvings, 2) == 0 { print halvings, norm(v) } else { print v }

- **Numbers** have `+ - * /` and `sqrt`, which each round once, and `abs` and negation, which are
  exact. A literal is rounded too. `x = …` makes a number, even of an int.
- **Ints** are exact, so that counting works at any precision. They come from `int n = …`, a `for`
  loop's counter, `len`, `floor`, `div` and `mod`. `+ - *` on ints gives an int, and there a literal
  such as `2` is an int too. An int is rounded when it meets a number or a `/`. A number can stand
  where an int is needed if it's whole.
- **`min(a, b)` and `max(a, b)`** work out both operands from left to right, and give the smaller
  and the larger, or on a tie the first. Two ints give an int. They round nothing, earn no blame,
  and aren't counted as operations or as decisions. A variable may have either name, and a routine
  that does takes the calls in it and below it.
- **Arrays** hold numbers, count from 0, and come from `[…]` or `zeros(n)`. `ys = xs` copies one,
  but a routine works on its caller's array.
- **Control** is by `if`, `else if`, `else`, `while`, `for`, `break` and `return`. A range leaves
  out its end. Conditions have `< <= > >= == !=`, `and`, `or` and `not`.
- A `while` loop is **stuck** if it reaches its test with every variable that it can see at the same
  rounded value as at an earlier test since it was entered. That stops the run by pass 2,000, or by
  three times the passes to the first repeat if that's more.
- A variable lasts to the end of its block. A routine sees only its parameters, itself and the
  routines above it, and a variable may have its name.
- A statement ends at `;`, or at a line break outside `( )` and `[ ]`. A line may end with a line
  feed, a carriage return or both, and these may be mixed.

## Reading the report

- **Relative error** is |rounded − shadow| / max(|rounded|, |shadow|), and at most 1. **Correct
  digits** is its logarithm, negated.
- **Introduced** adds up the relative errors of a line's own roundings. **Magnified** adds up what
  its results' errors grew beyond that and the worse operand's, unless that's under a trillionth of
  the result's error. With bounds, it's charged only as far as they guarantee it. Lines are ranked
  by the sum.
- **Decisions** are comparisons of numbers, `floor`, and numbers that are used as ints. The rounded
  numbers always decide, so a shadow is the exact result of the steps that the rounded program took.
  If the note on a comparison cuts a shadow short with `…`, and the two are unequal, it ends with
  their difference.
- Any value has a **caution** if it was printed after a decision that disagreed or was unchecked,
  whether or not it depends on that decision. The column is there only if some value has one.
- A shadow is **lost** if it's too large, an irrational root, or undefined, as when only the exact
  divisor is 0. All that's computed from it is lost too, except an int from a checked decision, and
  an exact operand of `min` or `max` that's sure to be the exact choice, as in `max(sqrt(2), 3)`.
- One that's too large or irrational keeps **bounds**, and reads `lost, in [L, H]`. They're kept to
  the digits of `--bounds`, and shown to four more than the precision, always rounded outward. Its
  correct digits are those of the worst value within them, and never `exact`. They're marked, as in
  `≥4.6`, if another value would rate higher. The note on a comparison ends with the least gap that
  they allow, unless that's 0 or they're shown in full. A decision agrees if every value within them
  would give the rounded answer, disagrees if none would, and is otherwise unchecked.
- A result is **unbounded** if its divisor's bounds include 0, its root's operand may be negative,
  or a bound's exponent passes a billion either way. It has no bounds, and nor has an undefined
  shadow, an int from an unchecked decision, or anything that's computed from those. Such a value's
  correct digits are `unknown` and its decisions are unchecked. Its rounding is still measured, but
  its magnification isn't.
- A **cancellation** of half the digits or more is listed if its result is `unknown` or marked `≥`.
- A **sweep** judges a number by the worst that it was printed as, marked or not, and an array by
  its worst element. A number fails a precision if it's `unknown` or isn't printed, or if the run
  stops or has a doubtful decision anywhere. It survives only from where it passes every higher
  precision that was tried. Ints get no verdict.

## Limits

- **Bounds widen in long loops,** often much faster than the real error grows, until they say
  nothing. More `--bounds` helps. But they seldom confirm a tie or an exact 0, however many digits
  they have, so `sqrt(2) * sqrt(2) == 2` is always unchecked.
- **Only a plain square is known not to be negative,** so that `sqrt(r * r)` keeps its bounds.
  That's a `*` whose two sides are written alike, spacing aside, and call none of your routines, as
  in `xs[i] * xs[i]`. None of `2 * r * r`, `r *= r` and `f(x) * f(x)` is one. `abs` gets round that,
  as in `sqrt(abs(2 * r * r))`.
- **The ranking goes by total error.** A harmless line in a long loop can outrank one cancellation
  that ruins the answer, and error that's later corrected still counts, as in Kahan's summation. The
  printed values show what it came to.
- **A value can be `exact` on the wrong path.** After `y = floor(1 / 3 * 3)`, y is an exact 0.
  Likewise an index, a length or the far end of a loop doesn't pass a loss on, so `xs[k]` can be
  `exact` though `k` is lost. Only the caution warns of these.
- **A wrong choice by `min` or `max` gives no caution,** and shows only as lost digits. At 7 digits,
  `max(0, 1 + 1e-9 - 1)` is 0, with a shadow of 1e-9.
- **A stalled loop that counts its passes is never stuck,** since `steps += 1` keeps it from
  repeating. Only `--max-passes` stops it.
- **Long shadows and bounds are slow.** An operation on one long shadow takes time roughly in
  proportion to its length, but one on two can take its square. A run that loses its shadows can
  take about 15 times as long as with `--bounds 0`, and far longer with thousands of digits.
- **Watching for a stuck loop takes some time.** The cost goes by what the loop writes, and not by
  the arrays beside it. It's slight beside any arithmetic on numbers, but a long loop that only
  scatters stores over an array, as a sieve does, can take about twice as long.

NOTES.md has the finer rules, such as when a run stops and how deep calls can go.
