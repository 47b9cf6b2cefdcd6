// An array that can be marked, and later asked whether its rounded values are as they were at the
// mark. Neither step goes through all of it, so the cost depends on what's written in between.
import ./arithmetic
import ./ratios
import ./value { Number }

// The latest mark is the last.
pub type Array { pub readonly items: List<Number>, marks: List<Mark> = [] }
  claim every mark in @marks { mark.recalls(@items) }

// A page of elements is saved just before it's written to.
type Mark {
  marked: ProofOnly<List<Number>>,
  size: Size,
  pages: Map<Size, List<Number>> = Map(),
  rest: Rest = :in_array,
}

// Where the pages that aren't saved are. A list that was replaced is split up only if it's
// compared.
type Rest = in_array | in_replaced(Frozen<List<Number>>) | all_saved

// Longer pages slow a loop that writes here and there, and shorter ones a loop that writes in
// order.
const page_size = 8

spec fn round_alike(a: Number, b: Number) -> Bool {
  arithmetic.exact_order(a.rounded, b.rounded) == 0
}

// Whether the saved pages, and the rest, give the rounded values that were marked.
spec fn Mark.recalls(self, items: [Number]) -> Bool {
  @marked.size == @size
    and match @rest {
      :in_array => items.size == @size
      :in_replaced(replaced) => replaced.value.size == @size
      :all_saved => true
    }
    and (every page, saved in @pages { saved.size == min(page_size, @size - page * page_size) })
    and every at in 0..@size {
      match @pages.get(at / page_size) {
        some(saved) => round_alike(@marked[at], saved[at % page_size])
        none => match @rest {
          :in_array => round_alike(@marked[at], items[at])
          :in_replaced(replaced) => round_alike(@marked[at], replaced.value[at])
          :all_saved => false
        }
      }
    }
}

// Whether `items` is the list that has the pages which aren't saved.
spec fn Mark.has_rest_in(self, items: [Number]) -> Bool {
  match @rest {
    :in_array => true
    :in_replaced(replaced) => identical(replaced.value[..], items)
    :all_saved => false
  }
}

// Whether the first `count` marks stand for the same elements in both.
spec fn Array.shares_marks(self, other: Array, count: Int) -> Bool {
  @marks.size == count
    and count <= other.marks.size
    and every at in 0..count { identical(@marks[at].marked, other.marks[at].marked) }
}

pub fn Array.new(take items: List<Number>) -> Array { Array { items } }

pub fn Array.set(edit self, index: Size, take number: Number) {
  require index < @items.size
  claim @shares_marks(old self, (old @marks).size)

  for edit mark in @marks {
    if mark.rest is :in_array { mark.save(index / page_size, @items) }
  }

  @items[index] = number
}

pub fn Array.set_all(edit self, take items: List<Number>) {
  claim @shares_marks(old self, (old @marks).size)

  replaced = Frozen.of(replace(edit @items, items))
  for edit mark in @marks {
    if mark.rest is :in_array { mark.rest = :in_replaced(replaced) }
  }
}

pub fn Array.mark(edit self) {
  spec count = (old @marks).size
  claim @marks.size == count + 1 and (old self).shares_marks(self, count)
  claim identical(@marks[count].marked, @items) and identical(@items, old @items)

  @marks.push(Mark { marked: proof_only(@items), size: @items.size })
}

// Removes the latest mark.
pub fn Array.unmark(edit self) {
  require not @marks.is_empty()
  claim @shares_marks(old self, (old @marks).size - 1) and identical(@items, old @items)

  @marks.pop()
}

// Compares the array with its latest mark.
pub fn Array.is_as_marked(edit self) -> Bool {
  require not @marks.is_empty()
  spec marked = (old @marks)[(old @marks).size - 1].marked
  claim result
    == (@items.size == marked.size
      and every at in 0..marked.size { round_alike(marked[at], @items[at]) })
  claim @shares_marks(old self, (old @marks).size) and identical(@items, old @items)

  @marks[@marks.size - 1].matches(@items)
}

fn Mark.save(edit self, page: Size, items: [Number]) {
  proved require @recalls(items), @has_rest_in(items), page * page_size < @size
  claim @recalls(items) and identical(@marked, old @marked) and identical(@rest, old @rest)
  claim every other: Size {
    @pages.has(other) == (other == page or (old @pages).has(other))
  }

  _ = @pages.get_or_insert_by(page, () => copy items[page * page_size..].first_items(page_size))
}

fn Mark.save_all(edit self, items: [Number]) {
  proved require @recalls(items), @has_rest_in(items)
  claim @recalls(items) and identical(@marked, old @marked) and @rest is :all_saved

  for page in 0..@size.ceil_div(page_size) {
    invariant every earlier in 0..page { @pages.has(earlier) }

    @save(page, items)
  }

  @rest = :all_saved
}

// A page that matches is dropped, so it isn't compared again until it's written to. One that
// differs stays first, as it's likely to differ next time too.
fn Mark.matches(edit self, items: [Number]) -> Bool {
  proved require @recalls(items)
  claim @recalls(items) and identical(@marked, old @marked)
  claim result
    == (items.size == @size and every at in 0..@size { round_alike(@marked[at], items[at]) })

  if items.size != @size { return false }

  if copy @rest is :in_replaced(replaced) { @save_all(replaced.value) }

  while not @pages.is_empty() {
    invariant @recalls(items) and identical(@marked, old @marked) and @rest is not :in_replaced(_)

    page = @pages.key_at(0)
    start = page * page_size
    for offset, saved in @pages[page] {
      invariant every at in start..start + offset { round_alike(@marked[at], items[at]) }

      proof either_will_do(@marked[start + offset], saved, items[start + offset])
      if not arithmetic.are_equal(saved.rounded, items[start + offset].rounded) { return false }
    }

    // From now on only the array has this page, so the next write to it has to save it again.
    @pages.swap_remove(page)
    @rest = :in_array
  }

  true
}

proof fn either_will_do(a: Number, b: Number, other: Number) {
  require round_alike(a, b)
  claim round_alike(a, other) == round_alike(b, other)

  ratios.order_of_scaled(a.rounded, b.rounded)
  ratios.order_of_scaled(a.rounded, other.rounded)
  ratios.order_of_scaled(b.rounded, other.rounded)
}
