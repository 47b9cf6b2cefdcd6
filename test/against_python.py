#!/usr/bin/env python3
"""Runs random programs through $PROGRAM, and through the plain interpreter in model.py.

The rounded numbers have to match those of a model in which no shadow has any say, whatever the
shadow limit and the bounds. So does all that the report says of the shadows, and so does a sweep.
This script keeps no bounds, and bounds_against_python.py runs beside it with some.
"""
import itertools
import os
import random
import re
import subprocess
from collections import Counter
from decimal import Decimal
from fractions import Fraction

from model import (MAX_PASSES, Lost, Run, Value, Whole, context, correct_digits, error_of, first_loss,
                   outward, written)
from programs import random_program, source_of

RULES = ["half_even", "half_up", "half_down", "up", "down", "ceiling", "floor"]

DECISION_CASES = {f"{kind} {verdict}" for kind in ["compare", "floor", "int"]
                  for verdict in ["agreed", "disagreed", "unchecked"]}

# The random programs have to reach each of these, or the comparison would show little.
CASES_WITHOUT_BOUNDS = DECISION_CASES | {
    "finished", "stopped",
    "too large", "irrational", "undefined",
    "no caution", "after a disagreement", "after an unchecked decision",
    "magnified", "cancellation",
    "note with 1 numbers", "note with 2 numbers", "note with 3 numbers",
    "exact extreme from chosen", "exact extreme from other",
    "lost extreme from chosen", "lost extreme from other",
    "always survives", "later survives", "never survives",
}
LEAST_TIMES_REACHED = 20


def shadow_command(command, source, options, max_passes=MAX_PASSES):
    arguments = [os.environ["PROGRAM"], command, "-", f"--max-passes={max_passes}", *options.split()]
    return subprocess.run(arguments, input=source, capture_output=True, encoding="utf-8")


def section(report, heading):
    """Returns the lines of a section that follow its column names, each split into its cells."""
    found = [part for part in report.split("\n\n") if part.startswith(heading)]
    return [re.split(r"  +", line.strip()) for part in found for line in part.splitlines()[2:]]


def read_value(rounded, shadow=None, correct=None):
    if shadow is None:
        return int(rounded)
    if bounded := re.fullmatch(r"lost, in \[(.*), (.*)\]", shadow):
        return Value(Decimal(rounded), tuple(map(Decimal, bounded.groups()))), correct
    lost = re.fullmatch(r"lost \((.*) at line (\d+)\)", shadow)
    value = Value(Decimal(rounded), Lost(lost[1], int(lost[2])) if lost else Fraction(shadow))
    return value, correct


def read_report(result):
    report = result.stdout
    values = section(report, "Values")
    cautions = [row.pop() if row[-1].startswith("after ") else None for row in values]
    stop = re.search(r"^Stopped early at line (\d+)", report, re.MULTILINE)
    totals = re.search(r"Decisions: (\d+) agreed with the shadow, (\d+) disagreed, (\d+)", report)
    decisions = section(report, "Decisions")
    ranking = section(report, "Lines that added")
    lost = re.search(r"Lost shadows: ([\d,]+) of ([\d,]+)", report)
    bounded = re.search(r"but ([\d,]+) of those had bounds of (\d+)", report)
    return {
        "exit code": result.returncode,
        "stop": stop and int(stop[1]),
        "values": [(int(line), read_value(*cells)) for line, _, *cells in values],
        "cautions": cautions,
        "has a column of cautions": "correct digits  caution\n" in report,
        "totals": tuple(map(int, totals.groups())) if totals else (0, 0, 0),
        "decisions": sorted((*map(int, row[:4]), note[0].split(":")[0])
                            for row, note in zip(decisions[::2], decisions[1::2])),
        "gives a difference": "differ by" in report,
        "ranking": [(int(row[0]), float(row[1]), float(row[2]), note[0].split("correct digits ")[1])
                    for row, note in zip(ranking[::2], ranking[1::2])],
        "losses": sorted((Lost(why, int(line)), int(times))
                         for line, times, why, _ in section(report, "Lost shadows")),
        "share lost": lost and tuple(int(count.replace(",", "")) for count in lost.groups()),
        "share bounded": bounded and tuple(int(count.replace(",", "")) for count in bounded.groups()),
        "cancellations": {int(row[0]): int(row[1]) for row in section(report, "Cancellations")[::2]},
    }


def expected_ranking(run):
    rows = []
    for line, charges in run.charges.items():
        introduced = magnified = 0.0
        for charge in charges:
            introduced, magnified = introduced + charge.introduced, magnified + charge.magnified
        worst = max(charges, key=lambda charge: charge.introduced + charge.magnified)
        change = [correct_digits(values, run.digits) for values in [worst.inputs, [worst.result]]]
        rows.append((-(introduced + magnified), line, float(f"{introduced:.1e}"),
                     float(f"{magnified:.1e}"), " → ".join(change)))
    return [row[1:] for row in sorted(rows)]


def expected_report(run):
    def rated(item):
        if isinstance(item, Whole) and item.shadow is None:
            return item.int
        bounds = first_loss(item) and item.shadow.bounds
        return Value(item.rounded, bounds) if bounds else item, correct_digits([item], run.digits)

    def note(verdicts):
        if "disagreed" in verdicts:
            return f"first on visit {verdicts.index('disagreed') + 1}"
        return "a shadow that it needed was lost"

    return {
        "exit code": 1 if run.stop_line else 0,
        "stop": run.stop_line,
        "values": [(node.line, rated(item)) for node, item in run.printed],
        "cautions": run.cautions,
        "has a column of cautions": any(run.cautions),
        "totals": tuple(run.decisions()[verdict] for verdict in ["agreed", "disagreed", "unchecked"]),
        "decisions": sorted(
            (node.line, each.count("disagreed"), each.count("unchecked"), len(each), note(each))
            for node, each in run.verdicts.items() if set(each) != {"agreed"}),
        "gives a difference": False,
        "ranking": expected_ranking(run),
        "losses": sorted(run.losses.items()),
        "share lost": (run.without_shadow, run.operations) if run.without_shadow else None,
        "share bounded": (run.with_bounds, run.bound_digits) if run.with_bounds else None,
        "cancellations": run.cancellations,
    }


def compare(found, expected, options, source, result):
    for part in expected:
        assert found[part] == expected[part], (f"{options}\n{source}\n{result.stdout}{result.stderr}\n"
                                               f"{part}: {found[part]}\nexpected {expected[part]}")


def read_notes(report):
    """Returns the line of each disagreement, with the numbers that its note gives for the shadows."""
    def numbers(text):
        return [(Decimal(word.replace("…", "")), "…" in word)
                for word in re.findall(r"-?\d[^\s,\]]*", text)]

    rows = section(report, "Decisions")
    return sorted((int(row[0]), numbers(note[0].split(", but ")[1]))
                  for row, note in zip(rows[::2], rows[1::2]) if row[1] != "0")


def expected_notes(run):
    def side(value):
        if not first_loss(value):
            return [written(value.shadow, run.digits)]
        shown = outward(lambda: [+bound for bound in value.shadow.bounds], run.digits + 4)
        return [(bound, False) for bound in shown]

    def least_gap(shadows):
        (a_low, a_high), (b_low, b_high) = map(run.bounds_of, shadows)
        cutter = context(run.digits + 4, "floor")
        gap = max(cutter.subtract(a_low, b_high), cutter.subtract(b_low, a_high))
        return [(gap, False)] if gap > 0 else []

    def numbers(decision):
        shadows = [value.shadow for value in decision.values]
        if first_loss(*decision.values):
            shown = [number for value in decision.values for number in side(value)]
            return shown + (least_gap(shadows) if len(shadows) == 2 else [])
        shown = [written(shadow, run.digits) for shadow in shadows]
        if len(set(shadows)) == 2 and any(is_cut for _, is_cut in shown):
            shown.append(written(max(shadows) - min(shadows), run.digits))
        return shown

    firsts = {each.node: each for each in reversed(run.history) if each.verdict == "disagreed"}
    return sorted((node.line, numbers(first)) for node, first in firsts.items())


def check_notes(run, source, options, seen):
    result = shadow_command("run", source, options)
    notes = expected_notes(run)
    compare({"notes": read_notes(result.stdout)}, {"notes": notes}, options, source, result)
    seen.update({f"note with {len(numbers)} numbers" for _, numbers in notes})


def check_runs(program, source, choose_bounds, seen):
    digits, rule = random.choice([1, 2, 3, 4, 7, 16, 100]), random.choice(RULES)
    printed = []
    for limit in [0, 6, 1000]:
        bound_digits = choose_bounds()
        run = Run(program, digits, rule, limit, bound_digits)
        options = f"-d {digits} -r {rule} --shadow-limit {limit} --bounds {bound_digits} --top 1000"
        if run.decisions()["disagreed"]:
            check_notes(run, source, options, seen)

        options += " --fractions"
        result = shadow_command("run", source, options)
        report = read_report(result)
        compare(report, expected_report(run), options, source, result)
        printed.append([item for _, item in report["values"]])

        seen["stopped" if run.stop_line else "finished"] += 1
        seen.update({loss.why for loss in run.losses})
        seen.update({caution.split(" at ")[0] if caution else "no caution" for caution in run.cautions})
        seen["magnified"] += any(charge.magnified for each in run.charges.values() for charge in each)
        kinds = {"cancellation"} if run.cancellations else set()
        for verdict, node, values in run.history:
            kind = node.kind if node.kind in ("compare", "floor") else "int"
            is_bounded = first_loss(*values) and first_loss(*values).bounds
            kinds.add(f"{'bounded ' if is_bounded else ''}{kind} {verdict}")
        if any(charge.magnified and first_loss(charge.result)
               for each in run.charges.values() for charge in each):
            kinds.add("bounded and magnified")
        seen.update(kinds | run.shadow_cases)

    for items in zip(*printed):
        check_enclosure(items, source, seen)


def check_enclosure(items, source, seen):
    """Checks, with no model, that runs agree on a value's shadow, and that their bounds hold it."""
    shadows = [item[0].shadow for item in items if not isinstance(item, int)]
    assert len({each for each in shadows if isinstance(each, Fraction)}) <= 1, f"{source}\n{shadows}"
    for exact, bounds in itertools.product(shadows, shadows):
        if isinstance(exact, Fraction) and type(bounds) is tuple:
            assert bounds[0] <= exact <= bounds[1], f"{source}\n{exact} is outside {bounds}"
            seen["enclosed"] += 1


def expected_sweep(runs, keep):
    """Returns the grid's rows, and each formula's line and verdict."""
    def values(run, formula):
        return [item for node, item in run.printed if node is formula]

    def survives(run, formula):
        errors = [error_of(value) for value in values(run, formula)]
        return (not run.stop_line and set(run.decisions()) <= {"agreed"} and errors
                and all(error is not None and error * 10**keep <= 1 for error in errors)
                and (keep <= run.digits or not (any(errors) or first_loss(*values(run, formula)))))

    def cell(run, formula):
        return correct_digits(values(run, formula), run.digits) if values(run, formula) else "-"

    def verdict(formula):
        safe = list(itertools.takewhile(lambda run: survives(run, formula), reversed(runs)))
        if not safe:
            return f"not shown to survive, even at {runs[-1].digits}"
        return f"survives from {safe[-1].digits} to {runs[-1].digits} digits"

    formulas = {node for run in runs for node, item in run.printed if not isinstance(item, Whole)}
    formulas = sorted(formulas, key=lambda node: node.line)
    return {
        "exit code": 0,
        "grid": [[str(run.digits)] + [cell(run, formula) for formula in formulas] for run in runs],
        "verdicts": [(formula.line, verdict(formula)) for formula in formulas],
    }


def check_sweep(program, source, bound_digits, seen):
    lowest, keep, rule = random.randint(1, 5), random.randint(1, 4), random.choice(RULES)
    limit = random.choice([30, 1000])
    runs = [Run(program, digits, rule, limit, bound_digits) for digits in range(lowest, lowest + 6)]
    options = f"--from {lowest} --to {lowest + 5} -k {keep} -r {rule} --shadow-limit {limit}"
    options += f" --bounds {bound_digits}"
    result = shadow_command("sweep", source, options)

    verdicts = [(int(line), verdict) for line, _, verdict in section(result.stdout, "To keep")]
    grid = [row[:1 + len(verdicts)] for row in section(result.stdout, "Fewest correct digits")]
    found = {"exit code": result.returncode, "grid": grid, "verdicts": verdicts}
    compare(found, expected_sweep(runs, keep), options, source, result)

    seen.update({"always survives" if f"from {lowest} " in verdict
                 else "later survives" if "from" in verdict else "never survives"
                 for _, verdict in verdicts})


def check_programs(choose_bounds, expected_cases):
    random.seed(1)
    seen = Counter()
    for _ in range(1000):
        program = random_program()
        source = source_of(program)
        check_runs(program, source, choose_bounds, seen)
        check_sweep(program, source, choose_bounds(), seen)
    assert set(seen) <= expected_cases, f"these cases weren't expected: {set(seen) - expected_cases}"
    rare = {case: seen[case] for case in expected_cases if seen[case] < LEAST_TIMES_REACHED}
    assert not rare, f"the programs were too tame: {rare}"


if __name__ == "__main__":
    check_programs(lambda: 0, CASES_WITHOUT_BOUNDS)
