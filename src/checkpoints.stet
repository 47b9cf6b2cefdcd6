// Notices a `while` loop whose variables are back to the rounded values that they had at an earlier
// test. Nothing else steers a run, so such a loop would never end.
part of machine

// A loop takes a checkpoint after this many passes, and a new one each time that they double. Each
// test is compared with the latest. That finds a cycle by twice this pass, or else by three times
// the passes to its first repeat, and a shorter loop pays nothing.
const first_checkpoint = 1000

type Checkpoint {
  variables: List<Kept>,  // by slot
  suspect: Slot = 0,      // the variable that differed last, and so is compared first
}

// An array keeps its own mark.
type Kept = unset | number(Number) | int(Int) | array

fn Machine.take_checkpoint(edit self, slot_count: Size) -> Checkpoint {
  Checkpoint { variables: List.filled_by(slot_count, slot => @keep(slot)) }
}

fn Machine.keep(edit self, slot: Slot) -> Kept {
  match @variables.cell(slot) {
    :unset => :unset
    :number(number) => :number(number)
    :int(whole) => :int(whole.int)
    :array(_) | :alias(_) => {
      @variables.array(slot).mark()
      :array
    }
  }
}

fn Machine.drop_checkpoint(edit self, take checkpoint: Checkpoint?) {
  some(Checkpoint { variables, .. }) = checkpoint else return
  for slot, kept in variables {
    if kept is :array { @variables.array(slot).unmark() }
  }
}

fn Machine.is_back_at(edit self, edit checkpoint: Checkpoint) -> Bool {
  count = checkpoint.variables.size
  for _ in 0..count {
    slot = checkpoint.suspect
    if not @is_as_kept(slot, checkpoint.variables[slot]) { return false }
    checkpoint.suspect = (slot + 1) % count
  }

  true
}

fn Machine.is_as_kept(edit self, slot: Slot, kept: Kept) -> Bool {
  match kept {
    :unset => true
    :number(number) => arithmetic.are_equal(number.rounded, @variables.number(slot).rounded)
    :int(int) => int == @variables.int(slot).int
    :array => @variables.array(slot).is_as_marked()
  }
}
