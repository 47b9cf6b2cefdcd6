# shadow

A small numerical language that computes every number twice: rounded to the significant digits
that you choose, and as an exact fraction, its *shadow*. It ranks the lines that introduced or
magnified error, and shows the comparisons that exact arithmetic would have decided the other way.
A shadow that's too large or irrational is carried on as a lower and an upper bound.

Build it with `stet build -o shadow`.

## Running a program

    $ ./shadow run examples/clock.shadow
    4 digits, rounding half_even, shadows of up to 1,000 digits

    Values
      line  value  rounded  shadow      correct digits  caution
        10  steps  4                                    after a disagreement at line 6
        10  t      1.333    1.3333333…  3.6             after a disagreement at line 6

    Lines that added relative error, worst first
      line  introduced  magnified  source
         7  0.00055     0          t += 1 / 3
              worst: 0.9999 + 0.3333 = 1.333, shadow 1.3333333…, correct digits 4.0 → 3.6

    Decisions: 4 agreed with the shadow, 1 disagreed, 0 unchecked
      line  disagreed  unchecked  of  decision
         6  1          0          5   t < 1
              first on visit 4: 0.9999 < 1 was true, but 1 < 1 is false

`sweep` runs a program at each precision, and says how few digits each printed value needs:

    $ ./shadow sweep examples/variance.shadow --from 9 --to 12
    Fewest correct digits at each precision, rounding half_even
      digits  textbook(pressures)  two_pass(pressures)
           9  1.1                  8.3
          10  1.9                  9.3
          11  3.9                  10.3
          12  4.6                  11.3

    To keep 3 correct digits, with every decision agreeing
      line  value                verdict
        24  textbook(pressures)  survives from 11 to 12 digits
        24  two_pass(pressures)  survives from 9 to 12 digits

| Option | For | Meaning | Default |
|-|-|-|-|
| `-d`, `--digits` | run | significant decimal digits, from 1 to 100 | the program's, or 7 |
| `-r`, `--rounding` | both | `half_even`, `half_up`, `half_down`, `up` (away from 0), `down` (toward 0), `ceiling` or `floor` | the program's, or `half_even` |
| `--shadow-limit` | both | most digits in a shadow's numerator or denominator, up to a million | 1,000 |
| `--bounds` | both | significant digits in a lost shadow's bounds, up to 10,000, or 0 for none | 100 |
| `--max-passes` | both | most times that a `while` loop may go around | 1,000,000 |
| `--top` | run | how many lines to rank | 10 |
| `--fractions` | run | show shadows and bounds in full; a value's doesn't widen its column if it's over 80 characters | |
| `--from`, `--to` | sweep | the precisions to try | 2 and 16 |
| `-k`, `--keep` | sweep | the correct digits that a value has to keep | 3 |

A high `--shadow-limit` can be slow. An operation on one long shadow takes time roughly in
proportion to its length, but one on two long shadows can take its square. Bounds take time too: a
run that loses its shadows can take about 15 times as long as with `--bounds 0`, and far longer with
thousands of digits. The cost of watching for a stuck loop goes by what the loop writes, and not by
the arrays beside it. It's slight beside any arithmetic on numbers, but a long loop that only
scatters stores over an array, as a sieve does, can take about twice as long.

The file `-` is standard input. The exit code is 1 for a mistake in the program or a `run` that
stopped early, 2 for a wrong option or an unreadable file, and 3 if output was lost.

## The language

    digits 5             # Both of these are optional, and go at the top.
    rounding half_up

    fn scale(xs[], int n, factor) {    # an array, an int and a number
      for i in 0..n { xs[i] *= factor }
    }

    fn norm(xs[]) {
      sum = 0
      for i in reverse 0..len(xs) { sum += xs[i] * xs[i] }
      return sqrt(sum)
    }

    v = [3, 4, 1.2e1]
    int halvings = 0
    while norm(v) > 1 and not halvings == 50 {
      scale(v, len(v), 1 / 2)
      halvings += 1
    }
    if mod(halvings, 2) == 0 { print halvings, norm(v) } else { print v }

- **Numbers** have `+ - * /` and `sqrt`, which each round once, and `abs` and negation, which are
  exact. A literal is rounded too. `x = …` makes a number, even of an int.
- **`min(a, b)` and `max(a, b)`** give the smaller and the larger rounded number, and on a tie the
  first. Both operands are worked out, from left to right. Two ints give an int, as with `+`. They
  round nothing, earn no blame, and aren't counted as operations or as decisions. The names aren't
  reserved: a variable may have either, and a routine that does takes the calls in it and below it.
- **Ints** are exact, so that counting works at any precision. They come from `int n = …`, a `for`
  loop's counter, `len`, `floor`, `div` and `mod`. `+ - *` on ints gives an int, and there a literal
  such as `2` is an int too. An int is rounded when it meets a number or a `/`. A number can stand
  where an int is needed if it's whole.
- **Arrays** hold numbers, count from 0, and come from `[…]` or `zeros(n)`. `ys = xs` copies one,
  but a routine works on its caller's array.
- **Control** is by `if`, `else if`, `else`, `while`, `for`, `break` and `return`. A range leaves
  out its end. Conditions have `< <= > >= == !=`, `and`, `or` and `not`.
- A `while` loop is **stuck** if it reaches its test with every variable that it can see at the same
  rounded value as at an earlier test since it was entered. That stops the run, by pass 2,000, or by
  three times the passes to the first repeat if that's more. A loop that keeps counting its passes,
  as with `steps += 1`, never repeats, so only `--max-passes` stops it.
- A variable lasts to the end of its block. A routine sees only its parameters, itself and the
  routines above it, and a variable may have its name. A statement ends at `;`, or at a line break
  outside `( )` and `[ ]`.
- A line ends with a line feed, a carriage return, or the two together, and they may be mixed.

## Reading the report

- **Relative error** is |rounded − shadow| / max(|rounded|, |shadow|), and at most 1. **Correct
  digits** is its logarithm, negated.
- **Introduced** adds up the relative errors of a line's own roundings. **Magnified** adds up what
  its results' errors grew beyond that and the worse operand's, as in a cancellation. Lines are
  ranked by the sum. Error that's later corrected still counts, as in Kahan's summation, so see the
  printed values for what it came to.
- **Decisions** are comparisons of numbers, `floor`, and numbers used as ints. The rounded numbers
  always decide. So a shadow is the exact result of the steps that the rounded program took, and
  after a disagreement an exact program might have given something else. If the note on a
  comparison cuts a shadow short with `…`, and the two are unequal, it ends with their difference.
- **`min` and `max`** keep the chosen operand's shadow, unless exact arithmetic might give something
  that it doesn't allow. Then the shadow is the exact `min` or `max`, or bounds on it, so a wrong
  choice shows as lost digits. At 7 digits, `max(0, 1 + 1e-9 - 1)` is 0, with a shadow of 1e-9.
- A value has a **caution** if it was printed after a decision that disagreed, or else after one
  that was unchecked, whether or not it depends on that decision. It names the line of the first.
  The column is there only if some value has one.
- A shadow is **lost** if it's too large, an irrational root, or undefined, as when only the exact
  divisor is 0. All that's computed from it is lost too, except an int from a checked decision,
  and an exact operand of `min` or `max` that's sure to be the exact choice, as in `max(sqrt(2), 3)`.
- One that's too large or irrational keeps **bounds**, and reads `lost, in [L, H]`. They're kept to
  the digits of `--bounds`, and shown to four more than the precision, always rounded outward.
  - Its correct digits are those of the worst value within them, and never `exact`. They're marked,
    as in `≥4.6`, if another value would rate higher. A sweep judges by them, marked or not.
  - Magnification is charged only as far as they guarantee it.
  - A decision agrees if every value within them would give the rounded answer, and disagrees if
    none would. Otherwise it's unchecked. The note on a comparison ends with the least gap that
    they allow, unless that's 0 or they're shown in full.
- **Bounds widen in long loops,** often much faster than the real error grows, until they say
  nothing. More `--bounds` helps. But they seldom confirm a tie or an exact 0, however many digits
  they have: `sqrt(2) * sqrt(2) == 2` is always unchecked.
- A **square** has no lower bound below 0, so `sqrt(r * r)` keeps its bounds. That's a `*` whose two
  sides are written alike, spacing aside, and call none of your routines, as in `xs[i] * xs[i]` or
  `(a - b) * (a - b)`. No other product counts: not `2 * r * r`, whose left side is `2 * r`, nor
  `r *= r`, nor `f(x) * f(x)`. `abs` gets round that, as in `sqrt(abs(2 * r * r))`.
- A result is **unbounded** if its divisor's bounds include 0, its root's operand may be negative,
  or a bound's exponent passes a billion either way. It has no bounds, and nor has an undefined
  shadow, an int from an unchecked decision, or anything that's computed from those. Their correct
  digits are `unknown`, and their decisions are unchecked, but rounding is still measured.
- A cancellation of half the digits or more is listed if its result is `unknown` or marked `≥`.

## What's proved, and what's only tested

The proofs are about single calls that return, such as one operation or one decision. They're
numbered here by the rules in NOTES.md. That the parser and the interpreter make the right calls,
and that the reports lay out what those gave, is only tested.

1. **Rounding.** `+ - * /`, `sqrt`, and storing a literal or an int give the exact result rounded
   once, by the digits and the rule that were chosen. A literal's digits are read exactly. Its minus
   sign, the arithmetic of ints and the exponent at which a run stops are only tested.
2. **The path.** The rounded result of each operation, whether it fails, and the answer to each
   decision come from the rounded operands alone. The build refuses an interpreter that reads a
   shadow, its bounds or anything that's recorded of one, or compares them with `==`. That a whole
   program takes the same path at any shadow limit and any `--bounds` is tested.
3. **Shadows.**
   - A shadow is a fraction only if its operands' are, and is then the exact result. For `min` and
     `max`, see 11.
   - A shadow is lost only for the cause that's named: its reduced fraction is over the limit, it's
     undefined, or it's the root of a fraction whose parts aren't both squares. That reducing a
     fraction goes all the way to lowest terms, and when a result is `unbounded`, are only tested.
   - An int from an unchecked decision is lost, and so is the result of any arithmetic on it. That
     it's marked when it's printed is only tested. An index, a length or the far end of a loop
     doesn't pass the loss on, so `xs[k]` can be `exact` though `k` is lost. Only the caution warns
     of that.
   - A shadow that's written in decimal without `…` is the whole of it, and a lost one is written as
     lost. The digits before a `…`, and the text of `--fractions`, are only tested.
   - A value is rated `exact` only if it equals its shadow, and `unknown` just when its shadow is
     lost with no bounds. It's never credited with a whole digit that it doesn't have. The tenths,
     and that no rating is too low, are only tested.
4. **Decisions.** Each comparison of numbers, each `floor` and each number that's used as an int
   gets its rounded numbers' true answer. It's counted at its place as agreed, disagreed or
   unchecked, as its shadows warrant (for bounds, see 10), and the totals are the sums over all the
   places. The difference of two shadows is worked out exactly. Which notes give it is only tested.
5. **Blame.** A rounding has an error just when it changed the exact result. Magnification is what
   the result's measured error has beyond the worse operand's and the rounding's together. It's
   charged in full, unless it's under a trillionth of the result's error, or a shadow is lost with
   no bounds. An operation's charges go to its own line alone, and the ranking has every charged
   line, worst first. The sizes of the measured errors, and which operation is shown as a line's
   worst, are only tested.
6. **Sweeps.** A number survives a precision only if that run finished, no decision disagreed or was
   unchecked, and the number was printed. It has to have the correct digits that were asked for,
   each time and in each element. It survives every precision in its verdict's range. That a number
   which deserves to survive does so is only tested. Ints get no verdict.
7. **Cautions.** If a value has no caution, no decision before it disagreed or was unchecked. A
   caution names the line of the first disagreement so far, or else of the first unchecked decision.
   A value keeps the caution that it was printed with, and its row has one just if it does. The
   wording, the column's heading, and that an item is printed after its own decisions are only
   tested. A choice by `min` or `max` isn't a decision, so even a wrong one gives no caution.
8. **Line ends.** No carriage return reaches the parser. That each kind of line end counts as one
   line feed, and so gives the same report, is only tested.
9. **Bounds.** Those of a literal or a fraction contain it. Those of `+ - * /`, `sqrt`, negation and
   `abs` contain the exact result for all the values that the operands' shadows or bounds allow.
   Those of a square contain each such value times itself, and if its operand had bounds, they don't
   go below 0. Rounding them to be shown only widens them, and a shadow with bounds is written as
   lost and never rated `exact`. Which products are squares, that bounds are no wider than they need
   be, and that L and H are put in their places, are only tested.
10. **What's drawn from bounds.** A whole correct digit, and so a survival, holds against every
    value within them. So does a decision that's counted as agreed or as disagreed, and a note's gap
    is never more than the real one. Magnification is charged from the operands' greatest measured
    error to the result's least, which is 0 if its bounds include the rounded number. It's only
    tested that those measures are the true extremes, that a decision is checked whenever its bounds
    settle it, and that the right ratings are marked `≥`.
11. **`min` and `max`.**
    - The rounded result is the smaller or the larger rounded operand, unchanged, and on a tie the
      first. That nothing is counted or blamed is only tested.
    - The result's shadow is the exact `min` or `max`, or its bounds contain that, even if the
      rounded numbers chose the wrong operand. Two exact shadows give an exact one, and the result
      is lost with no bounds just if an operand is. Where an operand has bounds, it's only tested
      that the chosen one's shadow is kept whenever it can be, and that new bounds are no wider than
      they need be.
    - Two ints give the smaller or the larger, which is lost just if either is.
12. **Stuck loops.** Two rounded numbers count as the same just if their values are equal. An array
    counts as back at a checkpoint just if its length and every rounded element are, whatever was
    written in between. That a loop compares all the variables that it can see and no others, how
    soon a stuck one is stopped, and the speed of the rest, are only tested.

In 9 to 11, the claims go through every fraction within the bounds, and a root is placed by its
square. That they hold for the irrational values in between follows by continuity, outside the
proof.

**Checked at run time.** The library's greatest common divisor and whole square root aren't proved.
So each call checks that the first really divides and that the second is right, and panics if not.
Each measure of error has to be from 0 to 1 in the same way. It isn't proved that nothing panics.

**The tests** include a plain interpreter in Python, on `decimal` and `fractions`, so the scripts
need python3. It's compared with the tool on 1,000 random programs with arrays, routines, ints and
loops, each run at three shadow limits and swept over six precisions, and on another 1,000 with
bounds of 1 to 100 digits. The values, bounds, stops, correct digits, cautions, decisions, losses,
cancellations, blame, ranking and verdicts all have to match, and so do the numbers in each note on
a disagreement. A value's exact shadow at one shadow limit also has to equal its shadow, or lie
within its bounds, at another. It also has to agree on which of 200 endless loops are stuck.
Recursion, unbracketed chains of operators and mistakes in source are left to the other tests.
