// Stores the variables of every call that's under way. The parser has checked that each one is set
// before it's read, and that it keeps its type.
import ./int_value { IntValue }
import ./marked_array { Array }
import ./program { Slot }
import ./value { Number }

// A slot counts from `base`, where the current call's cells start.
pub type Variables { cells: List<Cell>, base: Size = 0 }

// An `alias` is an array parameter, and holds the position of the cell with the caller's array.
pub type Cell = unset | number(Number) | int(IntValue) | array(Array) | alias(Size)

pub fn Variables.new(slot_count: Size) -> Variables {
  Variables { cells: List.filled(slot_count, Cell.unset) }
}

// Starts a call, and returns what `leave_call` needs to get back to the caller's variables.
pub fn Variables.enter_call(edit self, take arguments: List<Cell>, slot_count: Size) -> Size {
  caller_base = replace(edit @base, @cells.size)
  @cells.append(arguments)
  @cells.grow_to(@base + slot_count, :unset)
  caller_base
}

pub fn Variables.leave_call(edit self, caller_base: Size) {
  @cells.truncate(@base)
  @base = caller_base
}

pub fn Variables.cell(self, slot: Slot) -> read Cell { @cells[@base + slot] }

pub fn Variables.set(edit self, slot: Slot, take cell: Cell) { @cells[@base + slot] = cell }

pub fn Variables.number(self, slot: Slot) -> Number {
  :number(number) = @cell(slot) else panic("the parser let an unset number be read")
  number
}

pub fn Variables.int(self, slot: Slot) -> IntValue {
  :int(int) = @cell(slot) else panic("the parser let an unset int be read")
  int
}

// Returns a cell that lets a routine work on the array in this slot.
pub fn Variables.alias_of(self, slot: Slot) -> Cell { :alias(@array_position(slot)) }

pub fn Variables.array(self, slot: Slot) -> edit Array {
  position = @array_position(slot)
  :array(array) = edit @cells[position] else panic("the parser let an unset array be used")
  array
}

pub fn Variables.set_array(edit self, slot: Slot, take items: List<Number>) {
  edit cell = @cells[@array_position(slot)]
  if edit cell is :array(array) { array.set_all(items) } else { cell = :array(Array(items)) }
}

fn Variables.array_position(self, slot: Slot) -> Size {
  if @cell(slot) is :alias(position) { position } else { @base + slot }
}
