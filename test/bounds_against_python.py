#!/usr/bin/env python3
"""Makes the comparison of against_python.py with bounds, from very loose ones to the usual."""
import random

from against_python import check_programs

check_programs(lambda: random.choice([1, 2, 4, 8, 20, 100]), kinds_of_case=47)
