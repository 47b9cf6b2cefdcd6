"""A plain interpreter for the trees of programs.py, on Python's decimal and fractions.

It's written from README.md and NOTES.md, and no shadow has any say in it.
"""
import bisect
import contextlib
import decimal
import itertools
import math
import operator
from collections import Counter, defaultdict, namedtuple
from decimal import Decimal
from fractions import Fraction

OPERATORS = {"+": operator.add, "-": operator.sub, "*": operator.mul, "/": operator.truediv}
RELATIONS = {"<": operator.lt, "<=": operator.le, ">": operator.gt, ">=": operator.ge,
             "==": operator.eq, "!=": operator.ne}
EXTREMES = {"min": min, "max": max}  # On a tie, Python's give the first too.
MAX_PASSES = 4

# `rounded` is a Decimal, and `shadow` is a Fraction or a Lost.
Value = namedtuple("Value", "rounded shadow")
# `bounds` is None, or a lower and an upper Decimal.
Lost = namedtuple("Lost", "why line bounds", defaults=[None])
# An int is its own shadow, so `shadow` is None or a Lost.
Whole = namedtuple("Whole", "int shadow", defaults=[None])
Charge = namedtuple("Charge", "introduced magnified inputs result")
Decision = namedtuple("Decision", "verdict node values")


class Stop(Exception):
    pass


class Break(Exception):
    pass


class Return(Exception):
    pass


def context(digits, rule="half_even"):
    return decimal.Context(digits, "ROUND_" + rule.upper(), decimal.MIN_EMIN, decimal.MAX_EMAX)


def outward(compute, digits):
    """Returns the least and the greatest of the results of `compute`, rounded away from each other."""
    with decimal.localcontext(context(digits, "floor")):
        low = min(compute())
    with decimal.localcontext(context(digits, "ceiling")):
        return low, max(compute())


def first_loss(*values):
    losses = [value.shadow for value in values if isinstance(value.shadow, Lost)]
    return next((loss for loss in losses if not loss.bounds), losses[0] if losses else None)


def is_unknown(*values):
    return bool(first_loss(*values)) and not first_loss(*values).bounds


def relative_error(a, b):
    return min(abs(a - b) / max(abs(a), abs(b)), 1) if a != b else 0


def error_against(rounded, bound):
    """Measures two Decimals, which may both be too long to write out."""
    if rounded == 0 or bound == 0 or abs(rounded.adjusted() - bound.adjusted()) > 5000:
        return int(rounded != bound)
    return relative_error(*(Fraction(number.scaleb(-bound.adjusted(), context(20000)))
                            for number in [rounded, bound]))


def errors_of(value):
    """Returns the least and the greatest error that a value with a shadow or bounds could have."""
    if first_loss(value):
        low, high = value.shadow.bounds
        nearest = min(max(value.rounded, low), high)
        return (error_against(value.rounded, nearest),
                max(error_against(value.rounded, bound) for bound in [low, high]))
    # Such a number is too long to write out, and far from any shadow that's kept.
    if value.rounded != 0 and abs(value.rounded.adjusted()) > 5000:
        return 1, 1
    return (relative_error(Fraction(value.rounded), value.shadow),) * 2


def error_of(value):
    """Returns a value's greatest relative error, or None if it has no shadow and no bounds."""
    return None if is_unknown(value) else errors_of(value)[1]


def measured(error):
    return max(float(error), 1e-300) if error else 0.0


def tenths_of(error, digits):
    """Counts correct digits with no logarithm and no float."""
    if error == 0:
        return math.inf
    top, bottom = error.numerator**10, error.denominator**10
    return bisect.bisect_left(range(1, 10 * digits + 1), True, key=lambda t: top * 10**t > bottom)


def rating(value, digits):
    """Returns a value's tenths of correct digits, and its mark."""
    best, worst = (tenths_of(error, digits) for error in errors_of(value))
    if first_loss(value):
        worst = min(worst, 10 * digits)
    return worst, "≥" * (best > worst)


def correct_digits(values, digits):
    """Rates the worst of some values as the report should."""
    if is_unknown(*values):
        return "unknown"
    tenths, mark = min((rating(value, digits) for value in values), default=(math.inf, ""))
    return "exact" if tenths == math.inf else f"{mark}{tenths // 10}.{tenths % 10}"


def written(shadow, digits):
    """Returns the number that's shown for a shadow, and whether it's cut short."""
    cutter = context(digits + 4, "down")
    return cutter.divide(shadow.numerator, shadow.denominator), bool(cutter.flags[decimal.Inexact])


def is_int(node):
    return can_be_int(node) and (node.kind in ("int", "len", "floor", "div", "mod")
                                 or any(map(is_int, operands(node))))


def can_be_int(node):
    if node.kind == "literal":
        return node.parts[0].lstrip("-").isdigit()
    if node.kind in ("abs", "-()", *EXTREMES) or (node.kind == "binary" and node.parts[0] != "/"):
        return all(map(can_be_int, operands(node)))
    return node.kind in ("int", "len", "floor", "div", "mod")


def operands(node):
    return [part for part in node.parts if not isinstance(part, str)]


def are_alike_without_calls(a, b):
    if isinstance(a, str) or isinstance(b, str):
        return a == b
    return a.kind == b.kind != "call" and all(map(are_alike_without_calls, a.parts, b.parts))


class Run:
    """One run of a program, and all that its report should say.

    `printed` pairs each print statement with an item, and `cautions` has a text or None for each of
    those. `verdicts` has a list for each decision, and `charges` one for each line that added
    error. `history` has every Decision, in the order of time. `shadow_cases` names the rules for
    the shadows of min, max and squares that the run reached, so that a script can check that each
    was tried. A stuck loop is stopped at its first repeat, though the tool may take longer.
    """

    def __init__(self, program, digits, rule, limit, bound_digits, max_passes=MAX_PASSES):
        self.digits, self.rule, self.ceiling = digits, rule, 10**limit
        self.bound_digits, self.with_bounds, self.cancellations = bound_digits, 0, {}
        self.variables, self.literals = {"xs": []}, {}
        self.printed, self.verdicts, self.stop_line = [], defaultdict(list), None
        self.max_passes, self.is_stuck = max_passes, False
        self.cautions, self.history, self.shadow_cases = [], [], set()
        self.charges, self.losses, self.operations, self.without_shadow = {}, Counter(), 0, 0
        try:
            self.block(program)
        except Stop as stop:
            self.stop_line, = stop.args

    def decisions(self):
        return Counter(verdict for each in self.verdicts.values() for verdict in each)

    def caution(self):
        for wanted, name in [("disagreed", "a disagreement"), ("unchecked", "an unchecked decision")]:
            lines = [each.node.line for each in self.history if each.verdict == wanted]
            if lines:
                return f"after {name} at line {lines[0]}"
        return None

    def keep(self, exact, line):
        fits = max(abs(exact.numerator), exact.denominator) < self.ceiling
        return exact if fits else Lost("too large", line)

    def bounds_of(self, shadow):
        if isinstance(shadow, Lost):
            return shadow.bounds
        return outward(lambda: [Decimal(shadow.numerator) / shadow.denominator], self.bound_digits)

    def carry_on(self, shadow, line, results):
        """Gives a lost shadow its bounds. `results` returns None if there can't be any."""
        if not isinstance(shadow, Lost) or not self.bound_digits:
            return shadow
        with decimal.localcontext(context(self.bound_digits)):
            bounds = results() and outward(results, self.bound_digits)
        if not bounds or any(bound != 0 and abs(bound.adjusted()) > 10**9 for bound in bounds):
            return Lost("unbounded", line)
        return shadow._replace(bounds=bounds)

    def operation(self, compute, shadow, line, *inputs):
        """Does one basic operation, which `compute` works out in the current decimal context."""
        with decimal.localcontext(context(self.digits, self.rule)):
            rounded = compute()
        if rounded != 0 and abs(rounded.adjusted() + 1 - self.digits) > 10**9:
            raise Stop(line)
        with decimal.localcontext(context(self.digits + 320)) as precise:
            error = relative_error(rounded, compute())
            introduced = max(measured(error), 1e-300 * precise.flags[decimal.Inexact])

        result = Value(rounded, shadow)
        self.charge(line, introduced, inputs, result)
        self.operations += 1
        self.without_shadow += bool(first_loss(result))
        self.with_bounds += bool(first_loss(result)) and not is_unknown(result)
        if any(lacks(result) and not lacks(*inputs) for lacks in [first_loss, is_unknown]):
            self.losses[Lost(shadow.why, shadow.line)] += 1
        return result

    def charge(self, line, introduced, inputs, result):
        magnified = 0.0
        if not is_unknown(result):
            before = measured(max(map(error_of, inputs), default=0))
            after = measured(errors_of(result)[0])
            if after - before - introduced > 1e-12 * after:
                magnified = after - before - introduced
        if introduced or magnified:
            self.charges.setdefault(line, []).append(Charge(introduced, magnified, inputs, result))

    def convert(self, text, line):
        shadow = self.carry_on(self.keep(Fraction(text), line), line, lambda: [+Decimal(text)])
        return self.operation(lambda: +Decimal(text), shadow, line)

    def apply(self, symbol, a, b, line, is_square=False):
        def results():
            left, right = self.bounds_of(a.shadow), self.bounds_of(b.shadow)
            if symbol == "/" and right[0] <= 0 <= right[1]:
                return None
            corners = [OPERATORS[symbol](x, y) for x in left for y in right]
            if is_square and min(corners) < 0:
                self.shadow_cases.add("square raised to 0")
                return [max(corner, Decimal(0)) for corner in corners]
            return corners

        if symbol == "/" and b.rounded == 0:
            raise Stop(line)
        if is_unknown(a, b):
            shadow = first_loss(a, b)
        elif not first_loss(a, b) and symbol == "/" and b.shadow == 0:
            shadow = Lost("undefined", line)
        else:
            shadow = first_loss(a, b) or self.keep(OPERATORS[symbol](a.shadow, b.shadow), line)
            shadow = self.carry_on(shadow, line, results)
        result = self.operation(lambda: OPERATORS[symbol](a.rounded, b.rounded), shadow, line, a, b)
        if symbol in "+-" and a.rounded != 0 and b.rounded != 0:
            self.note_cancellation(max(a.rounded.adjusted(), b.rounded.adjusted()), result, line)
        return result

    def note_cancellation(self, first_place, result, line):
        count = first_place - result.rounded.adjusted() if result.rounded != 0 else self.digits
        if 2 * count >= self.digits and correct_digits([result], self.digits).startswith(("unknown", "≥")):
            self.cancellations[line] = max(count, self.cancellations.get(line, 0))

    def sqrt(self, value, line):
        # Python's sqrt ignores the rounding rule, so it's taken to far more digits first.
        def root_of(number):
            return +number.sqrt(context(450))

        def results():
            bounds = self.bounds_of(value.shadow)
            return [root_of(bound) for bound in bounds] if bounds[0] >= 0 else None

        if value.rounded < 0:
            raise Stop(line)
        if is_unknown(value):
            shadow = value.shadow
        elif first_loss(value):
            shadow = self.carry_on(value.shadow, line, results)
        elif value.shadow < 0:
            shadow = Lost("undefined", line)
        else:
            root = Fraction(math.isqrt(value.shadow.numerator), math.isqrt(value.shadow.denominator))
            shadow = root if root * root == value.shadow else Lost("irrational", line)
            shadow = self.carry_on(shadow, line, results)
        return self.operation(lambda: root_of(value.rounded), shadow, line, value)

    def extreme(self, pick, a, b):
        chosen = pick(a, b, key=lambda value: value.rounded)
        other = b if chosen is a else a
        if is_unknown(a, b):
            shadow = first_loss(chosen, other)
        elif not first_loss(a, b):
            shadow = pick(chosen.shadow, other.shadow)
        else:
            mine, theirs = self.bounds_of(chosen.shadow), self.bounds_of(other.shadow)
            pairs = list(itertools.product(mine, theirs))
            results = [pick(pair) for pair in pairs]
            if all(mine[0] <= pick(x, y) <= mine[1] if first_loss(chosen) else pick(x, y) == x
                   for x, y in pairs):
                shadow = chosen.shadow
            elif all(pick(x, y) == y for x, y in pairs):
                shadow = other.shadow
            else:
                shadow = first_loss(chosen, other)._replace(bounds=(min(results), max(results)))

        kind = "lost" if is_unknown(a, b) else "bounded" if first_loss(a, b) else "exact"
        source = "chosen" if shadow is chosen.shadow else "other" if shadow is other.shadow else "both"
        self.shadow_cases.add(f"{kind} extreme from {source}")
        return Value(chosen.rounded, shadow)

    def candidates(self, values):
        """Returns enough of the values that shadows allow to give every answer that any would."""
        if not first_loss(*values):
            return [[value.shadow] for value in values]
        bounds = [self.bounds_of(value.shadow) for value in values]
        points = [value.rounded for value in values] + [bound for pair in bounds for bound in pair]
        return [[point for point in points if low <= point <= high] for low, high in bounds]

    def decide(self, node, question, *values):
        answer = question(*(value.rounded for value in values))
        if is_unknown(*values):
            verdict = "unchecked"
        else:
            agrees = [question(*each) == answer for each in itertools.product(*self.candidates(values))]
            verdict = "agreed" if all(agrees) else "unchecked" if any(agrees) else "disagreed"
        self.verdicts[node].append(verdict)
        self.history.append(Decision(verdict, node, values))
        return answer

    def decide_int(self, node, question, value):
        answer = int(self.decide(node, question, value))
        if self.history[-1].verdict != "unchecked":
            return Whole(answer)
        return Whole(answer, value.shadow._replace(bounds=None))

    def number(self, node):
        kind, parts, line = node.kind, node.parts, node.line
        if is_int(node):
            whole = self.whole(node)
            if first_loss(whole):
                return self.operation(lambda: +Decimal(whole.int), whole.shadow, line, whole)
            return self.convert(whole.int, line)
        if kind == "literal":
            if node not in self.literals:
                self.literals[node] = self.convert(parts[0], line)
            return self.literals[node]
        if kind == "number":
            return self.variables[parts[0]]
        if kind == "element":
            index = self.whole(parts[0]).int
            return self.variables["xs"][self.checked_index(index, line)]
        if kind == "binary":
            symbol, left, right = parts
            is_square = symbol == "*" and are_alike_without_calls(left, right)
            return self.apply(symbol, self.number(left), self.number(right), line, is_square)
        if kind == "call":
            return self.call(*parts)
        if kind in EXTREMES:
            return self.extreme(EXTREMES[kind], *map(self.number, parts))

        value = self.number(parts[0])
        if kind == "sqrt":
            return self.sqrt(value, line)

        function = abs if kind == "abs" else operator.neg
        rounded = value.rounded.copy_abs() if kind == "abs" else value.rounded.copy_negate()
        if not first_loss(value) or is_unknown(value):
            return Value(rounded, first_loss(value) or function(value.shadow))
        low, high = value.shadow.bounds
        points = [low, high] + [Decimal(0)] * (low <= 0 <= high)
        return Value(rounded, self.carry_on(value.shadow, line, lambda: list(map(function, points))))

    def whole(self, node):
        kind, parts, line = node.kind, node.parts, node.line
        if not can_be_int(node):
            value = self.number(node)
            if checked_int(value.rounded, line) != value.rounded.to_integral_value():
                raise Stop(line)
            return self.decide_int(node, lambda number: number, value)
        if kind == "floor" and not is_int(parts[0]):
            value = self.number(parts[0])
            checked_int(value.rounded, line)
            return self.decide_int(node, floor, value)
        if kind in ("literal", "int"):
            return Whole(int(parts[0])) if kind == "literal" else self.variables[parts[0]]
        if kind == "len":
            return Whole(len(self.variables["xs"]))
        if kind in EXTREMES:
            inputs = list(map(self.whole, parts))
            chosen = EXTREMES[kind](inputs, key=lambda each: each.int)
            return Whole(chosen.int, first_loss(chosen, *inputs))

        functions = {"div": operator.floordiv, "mod": operator.mod, "abs": abs, "-()": operator.neg,
                     "floor": int, **OPERATORS}
        function = functions[parts[0] if kind == "binary" else kind]
        inputs = [self.whole(operand) for operand in operands(node)]
        return Whole(checked_int(function(*(each.int for each in inputs)), line), first_loss(*inputs))

    def checked_index(self, index, line):
        if not 0 <= index < len(self.variables["xs"]):
            raise Stop(line)
        return index

    def array(self, node):
        if node.kind == "xs":
            return self.variables["xs"]
        if node.kind == "zeros":
            return self.whole(node.parts[0]).int * [self.convert(0, node.line)]
        return [self.number(item) for item in node.parts]

    def call(self, routine, array, count, *numbers):
        frame = {"xs": self.array(array), "n": self.whole(count)}
        frame.update(zip("abc", map(self.number, numbers)))
        outer, self.variables = self.variables, frame
        try:
            self.block(routine.parts[1])
        except Return as returned:
            self.variables = outer
            return returned.args[0]

    def holds(self, node):
        if node.kind == "not":
            return not self.holds(node.parts[0])
        if node.kind != "compare":
            return (all if node.kind == "and" else any)(map(self.holds, node.parts))
        symbol, *sides = node.parts
        if all(map(can_be_int, sides)) and any(map(is_int, sides)):
            return RELATIONS[symbol](*(self.whole(side).int for side in sides))
        return self.decide(node, RELATIONS[symbol], *map(self.number, sides))

    def block(self, body):
        with self.scope():
            for statement in body:
                self.execute(statement)

    @contextlib.contextmanager
    def scope(self):
        """Ends the variables that are introduced inside it."""
        variables, outer_names = self.variables, set(self.variables)
        try:
            yield
        finally:
            for name in set(variables) - outer_names:
                del variables[name]

    def execute(self, node):
        kind, parts, line, variables = node.kind, node.parts, node.line, self.variables
        if kind == "set":
            name, update, expression = parts
            value = self.number(expression)
            variables[name] = self.apply(update, variables[name], value, line) if update else value
        elif kind == "set_int":
            variables["n"] = self.whole(parts[1])
        elif kind == "set_array":
            variables["xs"][:] = self.array(parts[0])
        elif kind == "set_element":
            index, update = self.whole(parts[0]).int, parts[1]
            before = variables["xs"][self.checked_index(index, line)] if update else None
            value = self.number(parts[2])
            value = self.apply(update, before, value, line) if update else value
            variables["xs"][self.checked_index(index, line)] = value
        elif kind == "print":
            name = "xs" if parts[0].kind == "xs" else parts[0].parts[0]
            items = variables[name] if name == "xs" else [variables[name]]
            self.printed += [(node, item) for item in items]
            self.cautions += [self.caution()] * len(items)
        elif kind == "if":
            self.block(parts[1] if self.holds(parts[0]) else parts[2])
        elif kind in ("for", "while"):
            try:
                self.count(*parts) if kind == "for" else self.repeat(*parts, line)
            except Break:
                pass
        elif kind == "break":
            raise Break
        elif kind == "return":
            raise Return(self.number(parts[0]))

    def count(self, counter, is_reversed, end, body):
        end = self.whole(end)
        for count in range(end.int)[::-1 if is_reversed else 1]:
            with self.scope():
                self.variables[counter] = Whole(count, end.shadow if is_reversed else None)
                self.block(body)

    def repeat(self, condition, body, line):
        earlier = set()
        for passes in itertools.count():
            state = frozenset((name, rounded_part(item)) for name, item in self.variables.items())
            if state in earlier:
                self.is_stuck = True
                raise Stop(line)
            earlier.add(state)
            if not self.holds(condition):
                return
            if passes == self.max_passes:
                raise Stop(line)
            self.block(body)


def rounded_part(item):
    if isinstance(item, list):
        return tuple(map(rounded_part, item))
    return item.int if isinstance(item, Whole) else item.rounded


def floor(number):
    """A bound may be too long to write out as an int."""
    is_decimal = isinstance(number, Decimal)
    return number.to_integral_value(decimal.ROUND_FLOOR) if is_decimal else math.floor(number)


def checked_int(number, line):
    if not -2**63 <= number < 2**63:
        raise Stop(line)
    return number
