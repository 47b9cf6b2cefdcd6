# Reviews

## 2027-01-09, at 94348a4

One small bug: a valid call is refused. I found no wrong number, rating or verdict, and no panic.

### What I tried
- A separate model in Python, on 4,000 random programs (24,000 values) with unbracketed chains,
  recursion, roots, `min` and `max`, and ints among numbers. They covered all seven rules, 1 to 100
  digits, and small shadow limits and bounds. Every rounded value and shadow matched, every bound
  held, and no rating was too high.
- 12,000 programs that were altered or cut short, of which 960 still ran. None panicked.
- `min` and `max` as variables, arrays and routines, with the wrong operands, and beside lost and
  undefined shadows. The edges of ints, exponents, literals and options. A byte order mark, a link,
  a full disk, and a report piped back in.
- Size: 200,000 literals, 30,000 variables, a sum of 100,000 terms, a million elements printed, and
  a shadow of 790,000 digits shown in full. Each took under 3 seconds.
- Eight ways for the interpreter to read a shadow, in a copy. The build refused them all.

### Bugs
1. **A routine's call is refused in some places if an array has the same name.**

       fn mean(xs[]) { return (xs[0] + xs[1]) / 2 }
       mean = [0, 0]
       y = mean([1, 2])
       print y

   This should print an exact 1.5. Nothing forbids the shared name, and `mean[0] = mean([1, 2])`
   works on line 3. So does a routine that shares its name with a number, and `max(…)` beside an
   array `max`. But `run` exits with 1 and ``3:9: expected the end of the line, but found `(` ``,
   which doesn't point to the name. With a routine and an array `f`, `print f(3)` is refused in the
   same way, while `print 1 * f(3)` works, and so does `y = f(3)` if `y` is already defined.

### For the owner to decide
These follow README.md and NOTES.md, but could hurt a user.

1. **A convergence test that stalls runs for many minutes, and prints nothing meanwhile.** This is
   the use that the ticket gives for `max`:

       int n = 20
       u = zeros(n + 2)
       u[n + 1] = 1
       worst = 1
       while worst > 1e-10 {
         worst = 0
         for i in 1..n + 1 {
           r = u[i - 1] - 2 * u[i] + u[i + 1] + 0.01
           u[i] += r / 2
           worst = max(worst, abs(r))
         }
       }
       print u[10]

   At 16 digits it takes 0.35 s. With no options, `run` took **9.5 minutes** to reach a million
   passes (40 s with `--bounds 0`), though the loop's test first disagreed on visit 900. A sweep
   stalls at each of 2 to 10 digits. It took 50 s with `--max-passes 10000`, so the default would
   take over an hour. Should a stalled loop be given up sooner?
2. **Bounds give out on ordinary, stable simulations.** For
   `x = 1; v = 0; for i in 0..100000 { v -= 0.01 * x; x += 0.01 * v }; print x` at 16 digits, they
   reach ±7.8e334, and the rating is `≥0.0`. For 2,000 steps of `x = 3.2 * x * (1 - x)` from 0.3,
   it's `unknown`, and "not shown to survive, even at 16". Neither is false, but neither answers the
   question, and the report doesn't suggest more `--bounds`.
3. **A limiter doesn't bring bounds back.** `min(max(x, 0), 1)` of that unbounded `x` is still
   `lost (unbounded)`, and not within [0, 1].
4. **A sweep doesn't mention a division by an exact 0** unless a printed value or a decision needs
   it. For `x = 1/3*3 - 1; y = 1 / x; print 2/3`, it says only that `2/3` survives, though the exact
   program would have stopped first. `run` does list the undefined shadow.
5. **A sweep leaves out printed ints without saying so.** `int n = floor(10 / 4); print n, 1/3` has
   no column or verdict for `n`.
6. **A harmless loop can outrank the line that ruins the answer.** An unused `t = 1 / (i + 3)`, run
   200,000 times, is ranked above `x = 1.0001234 - 1.0001`, which leaves `x` 1.7 correct digits.
7. **A wrong choice by `min` or `max` isn't reported as one.** `max(0, 1 + 1e-9 - 1)` has 0.0
   correct digits, but no caution and no decision. This is the first open question in NOTES.md.

## 2027-01-09, a second review, at 8dd1317

One very small bug: an update that's split over lines is blamed on the wrong one. I found no wrong
number, rating or verdict, and no panic. The code hasn't changed since the review above, so its bug
is still there.

### What I tried
- Real routines: elimination with pivoting, the heat equation, an orbit, a quicksort and a pairwise
  sum of 200,000 numbers, Newton's method, and adaptive Simpson. None took over 7 seconds.
- Blame, decisions, cautions and sweeps, on 3,000 new random programs against test/model.py, with
  more extreme literals and bounds of up to 300 digits. All matched, once the model's roots had
  enough digits for such bounds.
- The same programs with mixed line ends and comments that look like code, which gave the same
  reports, and with line breaks inside brackets, which found the bug below.
- 3,000 shapes of endless recursion, through blocks, conditions, indexes and arguments. Each stopped
  cleanly. One array passed twice, and an array replaced by a call in the middle of an assignment.
- Four programs against the build from before `min` and `max`. Reports and times were the same.
- 100,000 routines, branches, decisions or ranked lines, and a literal of 100,000 digits. The
  slowest, at 8 seconds, had 100,000 variables and as many blocks.
- A folder, a pipe, an empty file, a name that isn't UTF-8, closed input and output, and odd options.

### Bugs
1. **An element's update is charged to the line of the array's name, and not of its operator.**

       grid = [1, 1, 1, 1]
       int n = 2; int i = 1; int j = 1
       grid[i * n +
            j] /= 3

   The ranking should name line 4. Line 3 has only exact ints, and rule 5 blames a line only for
   error that it introduced. `x = grid[i * n +` followed by `j] / 3` does name line 4. But `run`
   ranks line 3, and quotes `grid[i * n +` above `worst: 1 / 3 = 0.3333333`. With `/= 0`, the stop
   names line 3 too. The amounts are right, and it's the right statement.

### For the owner to decide
These are in addition to the seven above. None gives a false answer, but each could hurt a user.

1. **One harmless tie fails a sweep at every precision.** Solving the 4 by 4 Hilbert system with
   partial pivoting meets two pivots that are both exactly 1/12. Rounding breaks the tie, so the
   solution is "not shown to survive, even at 24", though it has 19.8 correct digits there, and
   either pivot gives the same exact answer. So is `x`, with 16.0 correct digits at 16, in
   `x = 1; old = 0; while x != old { old = x; x = (x + 2 / x) / 2 }; print x`. The sweep doesn't say
   which decision disagreed. Should a user be able to mark one as harmless?
2. **The norm of a residual that's really 0 has no bounds, once a root is involved.** For
   `x = sqrt(2); r = x * x - 2; print 1 + sqrt(r * r)`, the bounds of `r * r` go below 0. So the
   value is `unknown` and never survives, even with `--bounds 10000`, while `abs(r)` is within
   [0, 3e-99]. This is the usual way to check a solution.
3. **A stalled loop that prints can use up the memory.** Every value is kept until the run ends.
   `u = zeros(20); t = 0; while t < 2000 { t += 0.1; u[0] = t / 3; print u }` takes 170 MB at 7
   digits. At 4 it stalls, and took 2.3 GB with `--max-passes 200000`. So I estimate 12 GB, and a
   report of 20 million rows, with the default.
4. **A formula in a loop's counter can stop the run, where numbers would do.**
   `s = 0; for i in 1..100001 { s += 1 / (i * i * i * i) }; print s` stops with "an int outgrew 64
   bits". `1.0 * i * i * i * i` works, but the message doesn't suggest it.
5. **An index that rounding spoils isn't shown as a decision.** `xs[1 / 3 * 3]` stops with
   "0.9999999 can't be made an int". The report has no Decisions section, and doesn't say that the
   shadow is exactly 1. README.md's proved rule 4 says that each number that's used as an int is
   counted, but the claim leaves out one that stops the run.
6. **With `--fractions`, one long shadow pads every row of values to its width.** A shadow of 98,000
   digits beside 2,000 zeros gave a report of 394 MB, nearly all spaces, and took 1.2 GB.
