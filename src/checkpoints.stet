// Notices a `while` loop whose variables are back to the rounded values that they had at an earlier
// test. Nothing else steers a run, so such a loop would never end.
import ./arithmetic
import ./program { Slot }
import ./value { Number }
import ./variables { Variables }

// A loop takes a checkpoint after this many passes, and a new one each time that they double. Each
// test is compared with the latest. That finds a cycle by twice this pass, or else by three times
// the passes to its first repeat, and a shorter loop pays nothing.
const first_checkpoint = 1000

// Watches the first `slot_count` variables, from a loop's entry to its end.
pub type Watch {
  slot_count: Size,
  next_checkpoint: Int = first_checkpoint,
  latest: Checkpoint? = none,
}

type Checkpoint {
  kept: List<Kept>,   // by slot
  suspect: Slot = 0,  // the variable that differed last, and so is compared first
}

// An array keeps its own mark.
type Kept = unset | number(Number) | int(Int) | array

pub fn Watch.new(slot_count: Size) -> Watch { Watch { slot_count } }

// The loop has to ask this after every pass, since it also takes the checkpoints. It's inlined,
// as a call would slow a loop of ints by about 5%.
pub inline fn Watch.is_stuck_after(edit self, passes: Int, edit variables: Variables) -> Bool {
  if edit @latest is some(latest) and latest.matches(edit variables) { return true }

  if passes == @next_checkpoint {
    @drop_checkpoint(edit variables)
    @latest = Checkpoint { kept: List.filled_by(@slot_count, slot => keep(edit variables, slot)) }
    @next_checkpoint *= 2
  }

  false
}

// Takes the marks off the arrays. A loop has to do this as it ends, or an outer loop would compare
// them with this one's marks.
pub inline fn Watch.drop_checkpoint(edit self, edit variables: Variables) {
  checkpoint = @latest.take() else return
  for slot, kept in checkpoint.kept {
    if kept is :array { variables.array(slot).unmark() }
  }
}

fn keep(edit variables: Variables, slot: Slot) -> Kept {
  match variables.cell(slot) {
    :unset => :unset
    :number(number) => :number(number)
    :int(whole) => :int(whole.int)
    :array(_) | :alias(_) => {
      variables.array(slot).mark()
      :array
    }
  }
}

fn Checkpoint.matches(edit self, edit variables: Variables) -> Bool {
  count = @kept.size
  for _ in 0..count {
    if not is_as_kept(edit variables, @suspect, @kept[@suspect]) { return false }
    @suspect = (@suspect + 1) % count
  }

  true
}

fn is_as_kept(edit variables: Variables, slot: Slot, kept: Kept) -> Bool {
  match kept {
    :unset => true
    :number(number) => arithmetic.are_equal(number.rounded, variables.number(slot).rounded)
    :int(int) => int == variables.int(slot).int
    :array => variables.array(slot).is_as_marked()
  }
}
