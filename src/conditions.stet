// Parses the conditions of `if` and `while`.
part of parser

fn Parser.condition(edit self) -> Condition {
  var choices: List<Condition> = [@conjunction()]
  while @tokens.eat("or") { choices.push(@conjunction()) }
  :any_of(choices)
}

fn Parser.conjunction(edit self) -> Condition {
  var parts: List<Condition> = [@simple_condition()]
  while @tokens.eat("and") { parts.push(@simple_condition()) }
  :all_of(parts)
}

fn Parser.simple_condition(edit self) -> Condition {
  max_depth max_nesting

  if @tokens.eat("not") { return :opposite(@simple_condition()) }
  if not @opens_condition() { return @comparison() }

  @tokens.expect_text("(")
  inner = @condition()
  @tokens.expect_text(")")
  inner
}

// Tells `(a < b)` from the start of `(a + b) < c`. Only a condition can have a relation in it.
fn Parser.opens_condition(self) -> Bool {
  var ahead = 0, depth = 0
  loop {
    token = @tokens.peek(ahead)
    if token.text == "(" { depth += 1 }
    if token.text == ")" { depth -= 1 }
    if depth <= 0 or token.kind == :end { return false }
    if relation_named(token.text) is not none { return true }
    ahead += 1
  }
}

fn relation_named(symbol: Str) -> Relation? {
  Relation.all.first_where(relation => relation.symbol == symbol)
}

fn Parser.comparison(edit self) -> Condition {
  start = @tokens.position
  left = @expression()
  relation = relation_named(@tokens.peek().text)
    else fail @tokens.unexpected("a comparison, such as `<` or `==`")
  _ = @tokens.next()
  right = @expression()
  has_int = left is :from_int(_, _) or right is :from_int(_, _)
  if has_int and ints.form_of(left) is some(a) and ints.form_of(right) is some(b) {
    return :compare_ints(a, relation, b)
  }

  :compare_numbers(@site_since(start), left, relation, right)
}
