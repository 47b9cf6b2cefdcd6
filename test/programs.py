"""Makes random programs, as trees of Nodes, and writes them as source."""
import random

RELATIONS = ["<", "<=", ">", ">=", "==", "!="]
LITERALS = ["0", "1", "3", "7", "0.1", "2.5", "-1.25", "0.995", "1.0001", "-999.5", "12345.678",
            "2.25", "1e-12", "4e700", "-3e-700", "-2", "1234"]
NAMES = ["a", "b", "c"]


class Node:
    """`line` is set when the node is written. Each literal and each decision is a node of its own."""

    def __init__(self, kind, *parts):
        self.kind, self.parts, self.line = kind, parts, None


def twin(node):
    """Returns an expression for a second place in the source. A call's routine isn't copied."""
    if not isinstance(node, Node) or node.kind == "fn":
        return node
    return Node(node.kind, *map(twin, node.parts))


def third():
    return Node("binary", "/", Node("literal", "1"), Node("literal", "3"))


def nudged(node):
    return Node("binary", random.choice("+-"), twin(node),
                Node("binary", "*", Node("literal", "1e-12"), third()))


class Generator:
    """Makes one routine, or the top level. Each has the numbers a, b and c, an int n and xs[]."""

    def __init__(self, routines, is_routine):
        self.routines, self.is_routine = routines, is_routine
        self.ints, self.open_loops = ["n"], 0

    def leaf(self):
        chance = random.random()
        if chance < 0.55:
            return Node("number", random.choice(NAMES))
        if chance < 0.65:
            return Node("int", random.choice(self.ints))
        return Node("literal", random.choice(LITERALS))

    def expression(self, depth):
        if depth == 0:
            return self.leaf()
        inner = self.expression(depth - 1)
        kind = random.choice([*"+++---***///", "abs", "-()", "sqrt", "root", "pole", "element",
                              "whole", "call", "min", "max"])
        if kind in "+-*/":
            return Node("binary", kind, inner, self.expression(random.randrange(depth)))
        if kind == "root":  # This one keeps its shadow.
            if random.random() < 0.3:  # A residual's bounds are on both sides of 0.
                inner = Node("binary", "-", inner, self.detour(twin(inner)))
            return Node("sqrt", Node("binary", "*", inner, twin(inner)))
        if kind == "pole":  # Only the shadow divides by 0.
            almost_one = Node("binary", "*", third(), Node("literal", "3"))
            return Node("binary", "/", inner, Node("binary", "-", almost_one, Node("literal", "1")))
        if kind in ("min", "max"):  # Rounding is likeliest to upset a close choice.
            rival = random.choice([self.leaf(), self.detour(twin(inner)), nudged(inner)])
            return Node(kind, *random.sample([inner, rival], 2))
        if kind == "element":
            return Node("element", self.index())
        if kind == "whole":
            return self.whole()
        if kind == "call":
            return self.call() if self.routines else inner
        return Node(kind, inner)

    def whole(self):
        """Returns an expression to stand where an int is needed."""
        kind = random.choice(["int", "int", "int", "len", "floor", "floor", "div", "mod", "detour",
                              "extreme"])
        if kind == "int":
            return Node("int", random.choice(self.ints))
        if kind == "len":
            return Node("len")
        if kind == "floor":
            return Node("floor", random.choice([self.expression(1), self.detour(self.whole())]))
        if kind == "extreme":
            rival = random.choice([self.whole(), Node("literal", random.choice(["2", "-2", "1235"]))])
            return Node(random.choice(["min", "max"]), *random.sample([self.whole(), rival], 2))
        if kind == "detour":
            return self.detour(self.whole())
        return Node(kind, self.whole(), Node("literal", random.choice(["3", "7", "-2"])))

    def index(self):
        return self.whole() if random.random() < 0.05 else Node("mod", self.whole(), Node("len"))

    def detour(self, start):
        """Returns an expression that only rounding can tell from `start`."""
        there, back = random.choice(["+-", "/*"])
        via = self.leaf()
        return Node("binary", back, Node("binary", there, start, via), twin(via))

    def array(self):
        if random.random() < 0.2:
            return Node("zeros", Node("literal", "3"))
        return Node("items", *(self.leaf() for _ in range(random.randint(1, 3))))

    def call(self):
        array = Node("xs") if random.random() < 0.8 else self.array()
        return Node("call", random.choice(self.routines), array, self.whole(),
                    *(self.leaf() for _ in NAMES))

    def condition(self, depth=1):
        kind = random.choice(["not", "and", "or"] + ["compare"] * 7) if depth > 0 else "compare"
        if kind != "compare":
            return Node(kind, *(self.condition(0) for _ in range(1 if kind == "not" else 2)))
        right = self.leaf()
        if random.random() < 0.15:  # These two may differ only in digits that aren't shown.
            left = nudged(right)
        else:
            left = self.detour(twin(right)) if random.random() < 0.5 else self.expression(2)
        return Node("compare", random.choice(RELATIONS), left, right)

    def block(self, depth):
        body = self.statements(depth) + self.statements(depth)
        if self.open_loops and random.random() < 0.15:
            body.append(Node("break"))
        elif self.is_routine and random.random() < 0.15:
            body.append(Node("return", self.expression(1)))
        return body

    def loop_body(self, depth, counters):
        self.ints, self.open_loops = self.ints + counters, self.open_loops + 1
        body = self.block(depth)
        self.ints, self.open_loops = self.ints[:len(self.ints) - len(counters)], self.open_loops - 1
        return body

    def statements(self, depth):
        kinds = ["set"] * 6 + ["set_element", "set_element", "set_int", "set_array"]
        kind = random.choice(kinds + ["if", "if", "if", "if", "for", "for", "while"] * (depth > 0))
        name, update = random.choice(NAMES), random.choice(["", "", "", "", *"+-*/"])
        if kind == "set":
            value = self.expression(random.randrange(3))
            return [Node(kind, name, update, value), Node("print", Node("number", name))]
        if kind == "set_element":
            return [Node(kind, self.index(), update, self.expression(1)), Node("print", Node("xs"))]
        if kind == "set_int":
            return [Node(kind, "n", self.whole()), Node("print", Node("int", "n"))]
        if kind == "set_array":
            return [Node(kind, self.array())]
        if kind == "if":
            return [Node(kind, self.condition(), self.block(depth - 1), self.block(depth - 1))]
        if kind == "for":
            counter, end = f"i{depth}", random.choice([Node("literal", "2"), Node("len")])
            return [Node(kind, counter, random.random() < 0.3, end, self.loop_body(depth - 1, [counter]))]

        # Three thirds may or may not reach 1.
        clock = f"t{depth}"
        goal = Node("compare", "<", Node("number", clock), Node("literal", "1"))
        body = [Node("set", clock, "+", third())] + self.loop_body(depth - 1, [])
        return [Node("set", clock, "", Node("literal", "0")), Node(kind, goal, body)]


def random_program(is_endless=False):
    """Returns the top level's statements, which begin with the routines."""
    routines = []
    for name in ["f", "g"][:random.randrange(3)]:
        inside = Generator(list(routines), is_routine=True)
        routines.append(Node("fn", name, inside.statements(1) + [Node("return", inside.expression(2))]))

    top = Generator(routines, is_routine=False)
    body = [Node("set", name, "", Node("literal", random.choice(LITERALS[1:12]))) for name in NAMES]
    body.append(Node("set_int", "int n", Node("literal", random.choice(["1", "3", "1234"]))))
    body.append(Node("set_array", top.array()))
    if is_endless:
        always = Node("compare", "<", Node("literal", "0"), Node("literal", "1"))
        return routines + body + [Node("while", always, top.block(1))]
    return routines + body + [each for _ in range(5) for each in top.statements(2)]


FORMS = {
    "literal": "{}", "number": "{}", "int": "{}", "xs": "xs", "len": "len(xs)", "element": "xs[{}]",
    "binary": "({1} {0} {2})", "-()": "-({})", "abs": "abs({})", "sqrt": "sqrt({})",
    "floor": "floor({})", "div": "div({}, {})", "mod": "mod({}, {})", "zeros": "zeros({})",
    "min": "min({}, {})", "max": "max({}, {})",
    "compare": "{1} {0} {2}", "not": "not {}", "and": "{} and {}", "or": "{} or {}",
    "set": "{} {}= {}", "set_element": "xs[{}] {}= {}", "set_int": "{} = {}", "set_array": "xs = {}",
    "print": "print {}", "break": "break", "return": "return {}",
    "if": "if {} {{", "while": "while {} {{", "fn": "fn {}(xs[], int n, a, b, c) {{",
}


def write(node, line):
    """Returns a node's source, up to its first block."""
    node.line = line
    if node.kind == "call":
        routine, *arguments = node.parts
        return f"{routine.parts[0]}({', '.join(write(each, line) for each in arguments)})"

    parts = [write(part, line) if isinstance(part, Node) else part for part in node.parts]
    if node.kind == "items":
        return f"[{', '.join(parts)}]"
    if node.kind == "for":
        return f"for {parts[0]} in {'reverse ' * parts[1]}0..{parts[2]} {{"
    return FORMS[node.kind].format(*parts)


def add_lines(lines, body):
    for statement in body:
        lines.append(write(statement, len(lines) + 1))
        blocks = [part for part in statement.parts if isinstance(part, list)]
        for block in blocks:
            add_lines(lines, block)
            lines.append("}" if block is blocks[-1] else "} else {")
    return lines


def source_of(program):
    return "\n".join(add_lines([], program))
