# Notes

## Open questions about the spec
- **Are the significant digits decimal or binary?** They're taken as decimal. So 7 digits is like
  a 32-bit float, but doesn't make the same errors.
- **Are loop counters and indexes rounded too?** At 2 digits, 100 + 1 is 100, and no loop could
  cross a long array. So the language has exact `int`s for counting, beside its numbers.
- **What is the shadow of a square root that's no fraction?** It's lost, like one that's too large.
- **What is the shadow after a comparison has gone astray?** It's the exact result of the steps that
  the rounded program took, and not of the path that an exact program would have taken.

## Rules that must always hold
1. Each basic operation gives its exact result rounded once, to my digits and by my rule.
2. The shadow never changes what my rounded program computes, which way it goes, or where it stops.
3. What I'm shown as exact is exact. A shadow that outgrows the limit is marked lost, and so is all
   that's computed from it.
4. Every comparison that the shadow would have decided otherwise is reported, and one that couldn't
   be checked is never counted as agreeing.
5. A line is blamed only for error that it introduced or magnified, and the worst line comes first.
6. I'm never told that a formula survives a precision at which it failed or couldn't be checked.
