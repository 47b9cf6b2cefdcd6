import ./machine { Run, Stop, run }
import ./parser
import ./samples { setup }

const stuck = "this loop is stuck, as its rounded values repeat"

// Each place where a loop could keep its progress, with the code that reads it and that sets it.
table Store   | reading: Str    | setting: Str {
  number      | "x"             | "x = next"
  int         | "n"             | "n = next"
  element     | "xs[39]"        | "xs[39] = next"
  by_routine  | "xs[0]"         | "put(xs, next)"
  by_loop     | "xs[20]"        | "int j = 0; while j < 2 \{ j += 1; xs[20] = next }"
  by_copy     | "xs[7]"         | "copied = xs; copied[7] = next; xs = copied"
  whole_array | "ys[1]"         | "ys = [0, next]"
  length      | "(len(ys) - 2)" | "ys = zeros(next + 2)"
}

// None of these leaves a rounded value different. `ones` has 1 in both of its spellings.
table Distraction | code: Str {
  shadow_moves    | "ones[3] += 1e-20"
  spelling_moves  | "t = ones[0]; for i in 0..4 \{ ones[i] = ones[i + 1] }; ones[4] = t"
  undone          | "xs[5] = 9; xs[5] = 0"
  rewritten       | "for i in 0..len(xs) \{ xs[i] = xs[i] }"
  resized         | "held = xs; xs = [1]; xs[0] = 2; xs = held"
}

// The progress goes up by 1 on each pass. After `lead + cycle` passes, it's back at `lead`.
type Loop {
  store: Store,
  lead: Lead,
  cycle: Cycle,
  distractions: Set<Distraction>,
  is_in_routine: Bool,
}

type Lead = Int where 0 <= it <= 2100
type Cycle = Int where 1 <= it <= 2100

// Runs the loop on line 3 until its progress reaches `goal`, and prints once on each pass.
fn Loop.run_to(self, goal: Int) -> Run {
  body = [
    "int next = {@store.reading} + 1",
    "if next == {@lead + @cycle} \{ next = {@lead} }",
    "{@store.setting}",
    "print next",
  ] + @distractions.map(distraction => "{distraction.code}")
  routines = `fn put(xs[], x) { xs[0] = x }`
  variables = "x = 0; int n = 0; xs = zeros(40); ys = [0, 0]; ones = [1, 1, 0.99999999, 1, 1]"
  repeating = "while {@store.reading} < {goal} \{ {body.join("; ")} }"
  source = if @is_in_routine {
    "{routines}\n{variables}\nfn f(x, int n, xs[], ys[], ones[], also_xs[]) \{ {repeating} }\n"
      + "f(x, n, xs, ys, ones, xs)"
  } else {
    "{routines}\n{variables}\n{repeating}"
  }

  run(parser.parse(source), setup(digits: 7, limit: 30), max_passes: 20_000)
}

test "a loop that repeats is stopped in time, and no sooner than it repeats" (drawn: Loop) {
  first_repeat = drawn.lead + drawn.cycle
  outcome = drawn.run_to(first_repeat)
  expect outcome.stop == Stop { line: 3, message: stuck }
  expect first_repeat <= outcome.printed.size <= max(2000, 3 * first_repeat)
}

test "a loop that ends is never called stuck, wherever it keeps its progress" (drawn: Loop) {
  goal = drawn.lead + drawn.cycle - 1
  outcome = drawn.run_to(goal)
  expect outcome.stop is none and outcome.printed.size == goal
}

// Returns how many passes the loop on line 1 printed, and why the run stopped.
fn passes_and_stop(source: Str, max_passes: Size = 20_000) -> (Int, Text?) {
  outcome = run(parser.parse(source), setup(digits: 7), max_passes)
  (outcome.printed.size, outcome.stop?.message)
}

test "a stuck loop is stopped in time, even if its cycle just misses a checkpoint" {
  (lead, cycle) = (each(0, 1000, 1001, 2001), each(1, 666, 1000, 1001, 2001))
  outcome =
    Loop { store: :int, lead, cycle, distractions: Set(), is_in_routine: false }.run_to(9999)
  expect outcome.stop?.message == stuck
  expect lead + cycle <= outcome.printed.size <= max(2000, 3 * (lead + cycle))
}

test "a loop is stuck if it sees no variables, or if only its own ones move" {
  body = each("", "t = 1; t += 1", "for i in 0..2 \{ us = [i] }")
  expect passes_and_stop("while 0 < 1 \{ {body} }", max_passes: 2000).1 == stuck
  expect passes_and_stop("if 1 < 0 \{ t = 1 }; while 0 < 1 \{ {body} }").1 == stuck
}

test "a loop isn't stuck while its test moves an array on, even if its body moves it back" {
  step = `fn step(xs[]) { xs[0] += 1; return xs[0] }; xs = [0]; `
  expect passes_and_stop(step + `while step(xs) <= 3000 { print 1 }`) == (3000, none)
  expect passes_and_stop(step + `while step(xs) <= 3000 { xs[0] -= 1 }`).1 == stuck
}

test "a loop's values may repeat from one entry to the next" {
  ending = each("", "if xs[0] == 1200 \{ break }", "if xs[0] == 1200 \{ return }")
  source = """
    fn count(xs[]) \{ xs[0] = 0; while xs[0] < 1500 \{ xs[0] += 1; {ending} } }
    xs = [0]; for i in 0..3 \{ count(xs); print i }
    """
  expect passes_and_stop(source) == (3, none)
}

test "an outer loop sees what a long inner one did, and no more" {
  // The inner loop is long only on the outer one's pass 1,100, which is after its checkpoint.
  inner = "if xs[0] == 1100 \{ int k = 0; while k < 1500 \{ k += 1; xs[20] = k; LEAVE } }".replace(
    "LEAVE",
    each("", "if k == 1200 \{ break }"),
  )
  source = "xs = zeros(21); while xs[20] < 1 \{ xs[0] += 1; {inner}; print 1 }"
  expect passes_and_stop(source) == (1100, none)

  cycling = "xs = zeros(21); while 0 < 1 \{ xs[0] = mod(xs[0] + 1, 1700); {inner}; xs[20] = 0 }"
  expect passes_and_stop(cycling, max_passes: 3 * 1700).1 == stuck
}
