#!/usr/bin/env python3
"""Runs random endless loops through $PROGRAM, and through model.py, which keeps every state.

A loop is called stuck only if the model finds it so, and always if it does in the first 50 passes.
Either way it stops at the same point, whatever is kept of the shadows.
"""
import random
from collections import Counter

from against_python import RULES, section, shadow_command
from model import Run
from programs import random_program, source_of


def check_loop(program, source):
    digits, rule = random.choice([1, 2, 3]), random.choice(RULES)
    options = f"-d {digits} -r {rule}"
    outcomes = []
    for shadows in ["--shadow-limit 0 --bounds 0", "--shadow-limit 30 --bounds 4"]:
        result = shadow_command("run", source, f"{options} {shadows}", max_passes=2000)
        outcomes.append((result.stderr, [row[2] for row in section(result.stdout, "Values")]))

    error = outcomes[0][0]
    kind = "stuck" if "is stuck" in error else "moving on" if "2,000 passes" in error else "stopped"
    run = Run(program, digits, rule, 0, 0, max_passes=50 if kind == "moving on" else 2000)
    case = f"{options}\n{source}\n{error}"
    assert outcomes[0] == outcomes[1], case
    assert error.startswith(f"shadow: -:{run.stop_line}: "), case
    assert run.is_stuck == (kind == "stuck"), case
    return kind


random.seed(1)
programs = [random_program(is_endless=True) for _ in range(200)]
seen = Counter(check_loop(program, source_of(program)) for program in programs)
assert all(seen[kind] >= 10 for kind in ["stuck", "moving on", "stopped"]), f"too tame: {seen}"
