// An array that can be marked, and later asked whether its rounded values are as they were at the
// mark. Neither step goes through all of it, so the cost depends on what's written in between.
import ./arithmetic
import ./value { Number }

// The latest mark is the last.
pub type Array { pub readonly items: List<Number>, marks: List<Mark> = [] }

// A page of elements is saved just before it's written to. The others are still in the array.
type Mark { size: Size, pages: Map<Size, List<Number>> = Map(), has_every_page: Bool = false }

// Longer pages slow a loop that writes here and there, and shorter ones a loop that writes in
// order.
const page_size = 8

pub fn Array.new(take items: List<Number>) -> Array { Array { items } }

pub fn Array.set(edit self, index: Size, take number: Number) {
  require index < @items.size

  for edit mark in @marks {
    if not mark.has_every_page { mark.save(index / page_size, @items) }
  }

  @items[index] = number
}

pub fn Array.set_all(edit self, take items: List<Number>) {
  for edit mark in @marks {
    if not mark.has_every_page { mark.save_all(@items) }
  }

  @items = items
}

pub fn Array.mark(edit self) { @marks.push(Mark { size: @items.size }) }

// Removes the latest mark.
pub fn Array.unmark(edit self) { @marks.pop() }

// Compares the array with its latest mark.
pub fn Array.is_as_marked(edit self) -> Bool {
  require not @marks.is_empty()

  @marks[@marks.size - 1].matches(@items)
}

fn Mark.save(edit self, page: Size, items: [Number]) {
  _ = @pages.get_or_insert_by(page, () => copy items[page * page_size..].first_items(page_size))
}

fn Mark.save_all(edit self, items: [Number]) {
  for page in 0..@size.ceil_div(page_size) { @save(page, items) }
  @has_every_page = true
}

// A page that matches is dropped, so it isn't compared again until it's written to. One that
// differs stays first, as it's likely to differ next time too.
fn Mark.matches(edit self, items: [Number]) -> Bool {
  if items.size != @size { return false }

  while not @pages.is_empty() {
    page = @pages.key_at(0)
    for offset, saved in @pages[page] {
      if not arithmetic.are_equal(saved.rounded, items[page * page_size + offset].rounded) {
        return false
      }
    }

    @pages.swap_remove(page)
    @has_every_page = false
  }

  true
}
