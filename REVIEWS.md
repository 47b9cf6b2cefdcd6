# Reviews

## 2027-01-09, at 94348a4

One small bug: a valid call is refused. I found no wrong number, rating or verdict, and no panic.

### What I tried
- A separate model in Python, on 4,000 random programs (24,000 values) with unbracketed chains,
  recursion, roots, `min` and `max`, and ints among numbers. They covered all seven rules, 1 to 100
  digits, and small shadow limits and bounds. Every rounded value and shadow matched, every bound
  held, and no rating was too high.
- 12,000 programs that were altered or cut short, of which 960 still ran. None panicked.
- `min` and `max` as variables, arrays and routines, with the wrong operands, and beside lost and
  undefined shadows. The edges of ints, exponents, literals and options. A byte order mark, a link,
  a full disk, and a report piped back in.
- Size: 200,000 literals, 30,000 variables, a sum of 100,000 terms, a million elements printed, and
  a shadow of 790,000 digits shown in full. Each took under 3 seconds.
- Eight ways for the interpreter to read a shadow, in a copy. The build refused them all.

### Bugs
1. **A routine's call is refused in some places if an array has the same name.**

       fn mean(xs[]) { return (xs[0] + xs[1]) / 2 }
       mean = [0, 0]
       y = mean([1, 2])
       print y

   This should print an exact 1.5. Nothing forbids the shared name, and `mean[0] = mean([1, 2])`
   works on line 3. So does a routine that shares its name with a number, and `max(…)` beside an
   array `max`. But `run` exits with 1 and ``3:9: expected the end of the line, but found `(` ``,
   which doesn't point to the name. With a routine and an array `f`, `print f(3)` is refused in the
   same way, while `print 1 * f(3)` works, and so does `y = f(3)` if `y` is already defined.

### For the owner to decide
These follow README.md and NOTES.md, but could hurt a user.

1. **A convergence test that stalls runs for many minutes, and prints nothing meanwhile.** This is
   the use that the ticket gives for `max`:

       int n = 20
       u = zeros(n + 2)
       u[n + 1] = 1
       worst = 1
       while worst > 1e-10 {
         worst = 0
         for i in 1..n + 1 {
           r = u[i - 1] - 2 * u[i] + u[i + 1] + 0.01
           u[i] += r / 2
           worst = max(worst, abs(r))
         }
       }
       print u[10]

   At 16 digits it takes 0.35 s. With no options, `run` took **9.5 minutes** to reach a million
   passes (40 s with `--bounds 0`), though the loop's test first disagreed on visit 900. A sweep
   stalls at each of 2 to 10 digits. It took 50 s with `--max-passes 10000`, so the default would
   take over an hour. Should a stalled loop be given up sooner?
2. **Bounds give out on ordinary, stable simulations.** For
   `x = 1; v = 0; for i in 0..100000 { v -= 0.01 * x; x += 0.01 * v }; print x` at 16 digits, they
   reach ±7.8e334, and the rating is `≥0.0`. For 2,000 steps of `x = 3.2 * x * (1 - x)` from 0.3,
   it's `unknown`, and "not shown to survive, even at 16". Neither is false, but neither answers the
   question, and the report doesn't suggest more `--bounds`.
3. **A limiter doesn't bring bounds back.** `min(max(x, 0), 1)` of that unbounded `x` is still
   `lost (unbounded)`, and not within [0, 1].
4. **A sweep doesn't mention a division by an exact 0** unless a printed value or a decision needs
   it. For `x = 1/3*3 - 1; y = 1 / x; print 2/3`, it says only that `2/3` survives, though the exact
   program would have stopped first. `run` does list the undefined shadow.
5. **A sweep leaves out printed ints without saying so.** `int n = floor(10 / 4); print n, 1/3` has
   no column or verdict for `n`.
6. **A harmless loop can outrank the line that ruins the answer.** An unused `t = 1 / (i + 3)`, run
   200,000 times, is ranked above `x = 1.0001234 - 1.0001`, which leaves `x` 1.7 correct digits.
7. **A wrong choice by `min` or `max` isn't reported as one.** `max(0, 1 + 1e-9 - 1)` has 0.0
   correct digits, but no caution and no decision. This is the first open question in NOTES.md.
