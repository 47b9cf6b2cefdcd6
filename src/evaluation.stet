// Works out conditions and expressions.
part of machine

// A length that has gone astray should stop the run, and not exhaust the memory.
const max_zeros = 100_000_000

fn Machine.holds(edit self, condition: Condition) -> Bool {
  max_depth max_stack_depth

  match condition {
    :compare_numbers(site, left, relation, right) => {
      (a, b) = (@evaluate(left), @evaluate(right))
      @decisions.compare(site, a, relation, b, @calculator.setup.limit)
    }
    :compare_ints(left, relation, right) => {
      (a, b) = (@evaluate_int(left).int, @evaluate_int(right).int)
      relation.accepts(if a < b { -1 } else if a == b { 0 } else { 1 })
    }
    :opposite(inner) => not @holds(inner)
    :all_of(parts) => parts.all(part => @holds(part))
    :any_of(choices) => choices.any(choice => @holds(choice))
  }
}

fn Machine.evaluate(edit self, expr: Expr) -> Number {
  max_depth max_stack_depth

  match expr {
    :constant(constant) => @calculator.constant(constant)
    :variable(slot) => @variables.number(slot)
    :element(element) => @element_at(element, @evaluate_int(element.index).int)
    :call(call) => @call(call)
      else fail Stop { line: call.line, message: "this call returned no value" }
    :from_int(int, line) => @calculator.from_int(@evaluate_int(int), line)
    :negate(operand, _) => Frozen.of(@evaluate(operand).value.negated())
    :abs(operand, _) => Frozen.of(@evaluate(operand).value.abs())
    :sqrt(operand, line) => @calculator.sqrt(@evaluate(operand), line)
    :extreme(which, first, second) => {
      (a, b) = (@evaluate(first), @evaluate(second))
      Frozen.of(value.extreme(which, a.value, b.value, @calculator.setup))
    }
    :chain(first, links) => {
      var total = @evaluate(first)
      for link in links {
        total = @calculator.apply(link.binary, total, @evaluate(link.operand), link.line)
      }

      total
    }
  }
}

fn Machine.element_at(self, element: Element, index: Int) -> Number {
  items = @variables.array(element.array).items
  items.get(index) else fail outside(index, items.size, element.line)
}

fn outside(index: Int, size: Size, line: Int) -> Stop {
  Stop { line, message: "index {index} is outside an array of length {size}" }
}

fn Machine.evaluate_array(edit self, expr: ArrayExpr) -> List<Number> {
  match expr {
    :items(items) => items.map(item => @evaluate(item))
    :variable(slot) => copy @variables.array(slot).items
    :zeros(size_expr, line) => {
      size = @evaluate_int(size_expr).int
      if not (0 <= size <= max_zeros) {
        fail Stop {
          line,
          message: "zeros takes a length from 0 to {max_zeros.with_commas()}, not {size}",
        }
      }

      List.filled(size, @calculator.from_int(int_value.exact(0), line))
    }
  }
}

fn Machine.evaluate_int(edit self, expr: IntExpr) -> IntValue {
  max_depth max_stack_depth

  match expr {
    :constant(int) => int_value.exact(int)
    :variable(slot) => @variables.int(slot)
    :length(array) => int_value.exact(@variables.array(array).items.size)
    :floor(site, operand) => {
      number = @evaluate(operand)
      @decisions.floor(site, number) else fail not_an_int(number, site)
    }
    :from_number(site, operand) => {
      number = @evaluate(operand)
      @decisions.whole(site, number) else fail not_an_int(number, site)
    }
    :negate(operand, line) => negate_int(@evaluate_int(operand), line)
    :abs(operand, line) => {
      signed = @evaluate_int(operand)
      if signed.int < 0 { negate_int(signed, line) } else { signed }
    }
    :extreme(which, first, second) =>
      int_value.extreme(which, @evaluate_int(first), @evaluate_int(second))
    :chain(first, links) => {
      var total = @evaluate_int(first)
      for link in links {
        total = apply_to_ints(link.operator, total, @evaluate_int(link.operand), link.line)
      }

      total
    }
  }
}

fn not_an_int(number: Number, site: Site) -> Stop {
  Stop { line: site.line, message: "{notation.show(number.rounded)} can't be made an int" }
}

fn negate_int(operand: IntValue, line: Int) -> IntValue {
  apply_to_ints(:subtract, int_value.exact(0), operand, line)
}

fn apply_to_ints(operator: IntOperator, a: IntValue, b: IntValue, line: Int) -> IntValue {
  int_value.apply(operator, a, b) else fail Stop {
    line,
    message: if b.int == 0 { "division by zero" } else { "an int outgrew 64 bits" },
  }
}
