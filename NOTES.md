# Notes

## Open questions about the spec
- **Are the significant digits decimal or binary?** They're taken as decimal. So 7 digits is like
  a 32-bit float, but doesn't make the same errors.
- **Are loop counters and indexes rounded too?** At 2 digits, 100 + 1 is 100, and no loop could
  cross a long array. So the language has exact `int`s for counting, beside its numbers.
- **What is the shadow of a square root that's no fraction?** It's lost, like one that's too large.
  So nothing that's computed from it survives a sweep, and a cancellation after it isn't ranked, or
  even listed if it takes under half the digits. Tight bounds on the root could mend both.
- **What is the shadow after a comparison has gone astray?** It's the exact result of the steps that
  the rounded program took, and not of the path that an exact program would have taken.
  The same goes for `floor`. After `y = floor(1 / 3 * 3)`, y is 0 and is rated exact, and only the
  list of decisions says otherwise. Such a value could be marked, or its shadow lost.
- **Does the ranking go by a line's total error, or by the harm to what's printed?** It goes by the
  total. So a harmless line in a long loop can outrank one cancellation that ruins the answer.

## Rules that must always hold
1. Each basic operation gives its exact result rounded once, to my digits and by my rule.
2. The shadow never changes what my rounded program computes, which way it goes, or where it stops.
3. What I'm shown as exact is exact. A shadow that outgrows the limit is marked lost, and so is all
   that's computed from it.
4. Every comparison that the shadow would have decided otherwise is reported, and one that couldn't
   be checked is never counted as agreeing.
5. A line is blamed only for error that it introduced or magnified, and the worst line comes first.
6. I'm never told that a formula survives a precision at which it failed or couldn't be checked.

## Other rules that a user would notice
- A number's exponent can go to about a billion either way. Beyond that the run stops, and there are
  no infinities or subnormals. It also stops at a rounded division by zero, the root of a rounded
  negative number, a bad index, and an int that outgrows 64 bits. The report is still printed.
- Digits stop at 100 because errors are measured in 64-bit floats. An error below 1e-300 counts as
  1e-300.
- A minus sign directly before a literal is rounded with it. A literal is rounded, and blamed, once
  in a run, however often its line is reached.
- A literal with a point or an exponent is never an int, so `n * 1.0` is a number.
- An int that comes from a lost shadow passes the loss on through arithmetic, and to a counter that
  starts from it. As an index, a length, the far end of a loop or a side of a comparison of ints, it
  only chooses the steps, and the one unchecked decision is the one that made it.
- `div` and `floor` round down, and `mod` has the sign of its divisor.
- A `for` loop reads its bounds once, and its counter can't be assigned. `else` goes on the line of
  the `}` before it.
- `zeros` makes at most 100,000,000 elements. Source can nest 100 deep, and calls up to 2,000 deep,
  or less if they're inside blocks and expressions.
- Correct digits are rounded down to a tenth, and are never more than the precision.
- Growth that's under a trillionth of a result's error isn't blamed, as it may be the floats' own.
- Lines that tie in the ranking are in the order of the source.
- In a sweep, a stop or a doubtful decision anywhere fails every value at that precision, and so
  does not being printed. A value survives only from where it passes every higher precision tried.
  It's judged by the worst that it was printed as, and an array by its worst element.
- Nothing is printed until the run ends.
