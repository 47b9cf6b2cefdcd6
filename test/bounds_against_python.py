#!/usr/bin/env python3
"""Makes the comparison of against_python.py with bounds, from very loose ones to the usual."""
import random

from against_python import CASES_WITHOUT_BOUNDS, DECISION_CASES, check_programs

CASES_ONLY_WITH_BOUNDS = {f"bounded {case}" for case in DECISION_CASES} | {
    "unbounded", "enclosed", "bounded and magnified", "square raised to 0",
    "note with 4 numbers", "note with 5 numbers",
    "bounded extreme from chosen", "bounded extreme from other", "bounded extreme from both",
}

check_programs(lambda: random.choice([1, 2, 4, 8, 20, 100]),
               CASES_WITHOUT_BOUNDS | CASES_ONLY_WITH_BOUNDS)
