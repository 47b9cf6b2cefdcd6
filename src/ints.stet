// Decides which parts of an expression are ints. Adding, subtracting or multiplying ints gives an
// int, as does their `min` or `max`. A literal that's only digits is an int when it's beside one,
// or where one is needed.
import ./arithmetic { Extreme, Operator }
import ./program { Expr, IntExpr, IntLink, IntOperator, Link }

// Returns the expression as an int, if it's made only of ints and of literals that can be ints.
pub fn form_of(expr: Expr) -> IntExpr? {
  match expr {
    :from_int(int, _) => int
    :constant(constant) => :constant(try constant.as_int)
    :negate(operand, line) => :negate(try form_of(operand), line)
    :abs(operand, line) => :abs(try form_of(operand), line)
    :extreme(which, first, second) => :extreme(which, try form_of(first), try form_of(second))
    :chain(first, links) => {
      int_links = leading_int_links(links)
      if int_links.size < links.size { return none }
      :chain(try form_of(first), int_links)
    }
    else => none
  }
}

// Builds a chain, whose first steps are exact for as long as they're between ints.
pub fn chain(take first: Expr, take links: List<Link>) -> Expr {
  if links.is_empty() { return first }

  int_links = leading_int_links(links)
  count = int_links.size
  has_int = first is :from_int(_, _) or links[..count].any(link => link.operand is :from_int(_, _))
  if count == 0 or not has_int { return :chain(first, links) }

  start = form_of(first) else return :chain(first, links)
  exact_part: Expr = :from_int(:chain(start, int_links), links[count - 1].line)
  if count == links.size { exact_part } else { :chain(exact_part, links.split_off(count)) }
}

pub fn negate(take operand: Expr, line: Int) -> Expr {
  if operand is :from_int(int, _) {
    :from_int(:negate(int, line), line)
  } else {
    :negate(operand, line)
  }
}

pub fn abs(take operand: Expr, line: Int) -> Expr {
  if operand is :from_int(int, _) { :from_int(:abs(int, line), line) } else { :abs(operand, line) }
}

pub fn extreme(which: Extreme, take first: Expr, take second: Expr, line: Int) -> Expr {
  has_int = first is :from_int(_, _) or second is :from_int(_, _)
  if has_int and form_of(first) is some(a) and form_of(second) is some(b) {
    return :from_int(:extreme(which, a, b), line)
  }

  :extreme(which, first, second)
}

fn leading_int_links(links: [Link]) -> List<IntLink> {
  var int_links = List<IntLink>()
  for link in links {
    operator = for_ints(link.binary.operator()) else break
    operand = form_of(link.operand) else break
    int_links.push(IntLink { operator, operand, line: link.line })
  }

  int_links
}

table for_ints(operator: Operator) -> IntOperator? {
  :add      => :add
  :subtract => :subtract
  :multiply => :multiply
  :divide   => none
}
