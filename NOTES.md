# Notes

## Open questions about the spec
- Should a square name the loss of its left side, as any other product does? Today it names its
  right side's. That shows only if the square is split over lines and each side loses its own
  shadow, as in `(sqrt(2)` followed by `* sqrt(2))`.

## Rules that must always hold
1. Each basic operation gives its exact result rounded once, to my digits and by my rule.
2. Neither a shadow nor its bounds ever change what my rounded program computes, which way it goes,
   or where it stops.
3. What I'm shown as exact is exact. A shadow that outgrows the limit is marked lost, and so is all
   that's computed from it, except by way of a decision that its bounds have checked, or a choice by
   `min` or `max` that they settle.
4. Every comparison that the shadow would have decided otherwise is reported, and one that couldn't
   be checked is never counted as agreeing.
5. A line is blamed only for error that it introduced or magnified, and the worst line comes first.
6. I'm never told that a formula survives a precision at which it failed or couldn't be checked.
7. If a value is shown with no caution, exact arithmetic would have made every decision before it
   the same way.
8. A program gives the same report whichever line ends it was saved with.
9. The exact result of my program's steps always lies within its bounds, as kept and as shown, and
   bounds are never passed off as exact.
10. No correct digit, magnification, checked decision or survival is reported unless it's true for
    every value within the bounds.
11. The rounded result of `min` or `max` is always one of its two rounded operands, under every
    rounding rule. Its shadow is the exact `min` or `max`, or bounds on it.
12. A loop that would have ended is never called stuck, and runs about as fast as it would
    unwatched, even beside large arrays.

## Other rules that a user would notice
README.md gives the rest.

### The language
- A minus sign directly before a literal is rounded with it. A literal is rounded, and blamed, once
  in a run, however often its line is reached. One with a point or an exponent is never an int, so
  `n * 1.0` is a number.
- `div` and `floor` round down, and `mod` has the sign of its divisor.
- A `for` loop reads its bounds once, and its counter can't be assigned. `else` goes on the line of
  the `}` before it.
- The built-in `min` and `max` can't stand alone as a statement, and `max(2, 101)` is an int only
  where `2 + 101` would be.

### Stops and limits
- A run stops at a rounded division by zero, the root of a rounded negative number, a bad index, an
  int that outgrows 64 bits, and a number whose exponent goes beyond about a billion either way.
  There are no infinities or subnormals. The report is still printed, and nothing is printed until
  the run ends.
- A stuck loop is noticed no sooner than pass 1,001, so a lower `--max-passes` stops it first. If
  both would stop it at the same test, it's called stuck.
- `zeros` makes at most 100,000,000 elements. Source can nest 100 deep, and calls up to 2,000 deep,
  or less if they're inside blocks and expressions.
- Digits stop at 100 because errors are measured in 64-bit floats. An error below 1e-300 counts as
  1e-300.

### Lost shadows and bounds
- A result names the loss of its first operand that has no bounds, or else of its first lost one.
  For `min` and `max`, the chosen operand counts as the first.
- Bounds come from an operation's operands, even if both are exact and it's only the result that's
  too large. Except in a square, they don't know that two operands are the same number, so `x - x`
  isn't bounded by 0. Brackets and the spelling of a literal count in how a square's sides are
  written, so `(r) * r` isn't one.
- A bound's exponent is that of its first digit, so 9e1000000000 has bounds and 1e1000000001
  doesn't. A square's lower bound is raised to 0 before its exponent is checked.
- A bounded shadow that's divided by an exact 0 is `unbounded`, and so is the root of one that's
  certainly negative. Only exact operands give `undefined`. That's no decision, so it gives no
  caution by itself.
- In a comparison with a bounded side, the exact side is rounded outward too. So with `--bounds 1`,
  `sqrt(2) < 2.5` compares [1, 2] with [2, 3], and is unchecked. A note's least gap comes from the
  bounds as they're kept, and not as they're shown.
- `min` and `max` keep the chosen operand's shadow or bounds whenever those are sure to hold the
  exact result, even if narrower bounds would do. Failing that, they take the other operand's if
  it's sure to be the exact choice, or else the `min` or `max` of the lower bounds and of the upper.
  If either operand is lost with no bounds, so is the result, even an int.
- An int from a checked decision isn't lost, even if that disagreed. One from an unchecked decision
  passes its loss on to a counter that starts from it. As a side of a comparison of ints, as with an
  index, it only chooses the steps, and makes no further unchecked decision.

### The report
- Correct digits are rounded down to a tenth, and are never more than the precision. A rating is
  marked `≥` whenever the rounded number lies within its bounds, even if they're equal, since it
  would be `exact` if it were the shadow. The worst of several ratings is the lowest, and on a tie
  the unmarked one.
- An operation belongs to its operator's line, even an update such as `/=` after an index that's
  split over lines. A bad index names the line of the array's name.
- Lines that tie in the ranking are in the order of the source.
- The items of a `print` are taken from left to right, and each comes after the decisions in its own
  expression. An array is one item, so its elements all get the same caution.
