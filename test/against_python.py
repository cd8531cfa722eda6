#!/usr/bin/env python3
"""Has Python run random loops, and checks what the built program printed."""
from collections import Counter

from drawing import any_loop, dividing_loop, printing_loop, shifting_loop, tangled_loop, turning_loop
from loops import FEATURES, HAZARDS, UNDER_IF, Loop
from reports import check_report

seen = Counter()
for draw, count, is_scrambled in [
    (any_loop, 500, False),
    (turning_loop, 100, False),
    (tangled_loop, 600, True),
    (dividing_loop, 800, True),
    (printing_loop, 600, True),
    (shifting_loop, 1200, True),
]:
    for _ in range(count):
        seen.update(check_report(Loop(draw(), is_scrambled)))

print(seen)
endings = ["stops", "level", "apart", "one skip", "several skips", "unsolved"]
endings += ["never runs, with no formula", *HAZARDS]
features = [*FEATURES.values(), UNDER_IF, "calls a function", "uses a number with a decimal point"]
reasons = ["depends", "cycle", "multiplied", "replaced"]
assert all(seen[kind] >= 10 for kind in endings + features + reasons)
