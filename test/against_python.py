#!/usr/bin/env python3
"""Runs random programs through $PROGRAM, and through Python's decimal and fractions modules.

The rounded numbers have to match those of a model in which no shadow has any say, whatever the
shadow limit. So do the shadows, the places where they're lost, and the counts of decisions.
"""
import decimal
import math
import operator
import os
import random
import re
import subprocess
from collections import Counter
from decimal import Decimal
from fractions import Fraction

RULES = ["half_even", "half_up", "half_down", "up", "down", "ceiling", "floor"]
OPERATORS = {"+": operator.add, "-": operator.sub, "*": operator.mul, "/": operator.truediv}
RELATIONS = {"<": operator.lt, "<=": operator.le, ">": operator.gt, ">=": operator.ge,
             "==": operator.eq, "!=": operator.ne}
LITERALS = ["0", "1", "3", "7", "0.1", "2.5", "-1.25", "0.995", "1.0001", "-999.5", "12345.678",
            "2.25", "1e-12", "4e700", "-3e-700"]
NAMES = ["a", "b", "c"]


class Stopped(Exception):
    pass


class Model:
    """A value is a pair of a Decimal and a Fraction, which is None once it's lost."""

    def __init__(self, limit):
        self.ceiling = 10**limit
        self.variables, self.printed, self.decisions = {}, [], Counter()

    def keep(self, exact):
        return exact if max(abs(exact.numerator), exact.denominator) < self.ceiling else None

    def literal(self, text):
        return +Decimal(text), self.keep(Fraction(text))

    def apply(self, symbol, left, right):
        (a, x), (b, y) = left, right
        if symbol == "/" and b == 0:
            raise Stopped
        is_lost = x is None or y is None or (symbol == "/" and y == 0)
        return OPERATORS[symbol](a, b), None if is_lost else self.keep(OPERATORS[symbol](x, y))

    def sqrt(self, value):
        rounded, exact = value
        if rounded < 0:
            raise Stopped
        root = None
        if exact is not None and exact >= 0:
            root = Fraction(math.isqrt(exact.numerator), math.isqrt(exact.denominator))
        # Python's sqrt ignores the rounding rule, so it's taken to far more digits first.
        precise = rounded.sqrt(decimal.Context(prec=300, Emax=10**9, Emin=-10**9))
        return +precise, root if root is not None and root * root == exact else None

    def decide(self, symbol, left, right):
        (a, x), (b, y) = left, right
        answer = RELATIONS[symbol](a, b)
        if x is None or y is None:
            self.decisions["unchecked"] += 1
        else:
            self.decisions["agreed" if RELATIONS[symbol](x, y) == answer else "disagreed"] += 1
        return answer


def expression(depth):
    """Returns source, and a function that works it out in a Model. So does `statement`."""
    if depth == 0:
        if random.random() < 0.6:
            name = random.choice(NAMES)
            return name, lambda model: model.variables[name]
        text = random.choice(LITERALS)
        return text, lambda model: model.literal(text)

    text, left = expression(depth - 1)
    kind = random.choice("++--**//ans")
    if kind == "s":
        return f"sqrt({text})", lambda model: model.sqrt(left(model))
    if kind in "an":
        change = abs if kind == "a" else operator.neg
        source = f"abs({text})" if kind == "a" else f"-({text})"
        return source, lambda model: tuple(None if x is None else change(x) for x in left(model))
    other, right = expression(random.randrange(depth))
    return f"({text} {kind} {other})", lambda model: model.apply(kind, left(model), right(model))


def statement(depth):
    kind = random.choice(["set", "set", "if", "for"]) if depth > 0 else "set"
    if kind == "set":
        name, (text, value) = random.choice(NAMES), expression(random.randrange(3))

        def run(model):
            model.variables[name] = value(model)
            model.printed.append(model.variables[name])
        return f"{name} = {text}; print {name}", run

    (first, run_first), (second, run_second) = statement(depth - 1), statement(depth - 1)
    if kind == "for":
        def run(model):
            for _ in range(2):
                run_first(model)
                run_second(model)
        return f"for i{depth} in 0..2 {{ {first}; {second} }}", run

    symbol, (a, left), (b, right) = random.choice(list(RELATIONS)), expression(2), expression(0)
    if random.random() < 0.5:
        # Only rounding can tell these two sides apart.
        detour, via = expression(0)
        a = f"{b} + {detour} - {detour}"

        def left(model):
            return model.apply("-", model.apply("+", right(model), via(model)), via(model))

    def run(model):
        (run_first if model.decide(symbol, left(model), right(model)) else run_second)(model)
    return f"if {a} {symbol} {b} {{ {first} }} else {{ {second} }}", run


def read_report(report):
    printed = []
    for rounded, shadow, correct in re.findall(r"^ +\d+  [abc] +(\S+) +(lost .*\)|\S+) +(\S+)$",
                                               report.split("\nLines that")[0], re.MULTILINE):
        exact = None if shadow.startswith("lost") else Fraction(shadow)
        assert (correct == "unknown") == (exact is None), report
        assert (correct == "exact") == (exact is not None and exact == Decimal(rounded)), report
        printed.append((Decimal(rounded), exact))

    found = re.search(r"Decisions: (\d+) agreed with the shadow, (\d+) disagreed, (\d+)", report)
    counts = map(int, found.groups()) if found else []
    return printed, +Counter(dict(zip(["agreed", "disagreed", "unchecked"], counts)))


def check_one_program(seen):
    starts = {name: random.choice(LITERALS[1:12]) for name in NAMES}
    statements = [statement(2) for _ in range(5)]
    source = "\n".join([f"{name} = {text}" for name, text in starts.items()]
                       + [text for text, _ in statements])
    digits, rule = random.choice([1, 2, 3, 4, 7, 16, 100]), random.choice(RULES)
    decimal.setcontext(decimal.Context(digits, "ROUND_" + rule.upper(), -10**9, 10**9))

    for limit in [0, 6, 1000]:
        model, exit_code = Model(limit), 0
        model.variables = {name: model.literal(text) for name, text in starts.items()}
        try:
            for _, run in statements:
                run(model)
        except Stopped:
            exit_code = 1

        options = f"-d {digits} -r {rule} --shadow-limit {limit} --fractions"
        result = subprocess.run([os.environ["PROGRAM"], "run", "-", *options.split()],
                                input=source, capture_output=True, encoding="utf-8")
        expected = (exit_code, model.printed, model.decisions)
        assert (result.returncode, *read_report(result.stdout)) == expected, \
            f"{options}\n{source}\n{result.stdout}{result.stderr}\nexpected {expected}"
        seen.update(model.decisions + Counter(stopped=exit_code, finished=1 - exit_code))


random.seed(1)
seen = Counter()
for _ in range(600):
    check_one_program(seen)
assert len(seen) == 5 and min(seen.values()) >= 20, f"the programs were too tame: {seen}"
