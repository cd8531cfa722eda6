#!/usr/bin/env python3
"""Adds a huge power to random loops, in ways that keep it out of every formula.

Each report has to come within a second of processor time. It also has to be the same as the report
for a small power, which Python checks.
"""
import re

from asking import report_of
from drawing import any_loop, rng, tangled_loop
from loops import Loop
from reports import check_report

SQUARING, NO_CHANGE = "t = t * t", "t = t * 1"

# i counts the passes, and u is unsolved.
BASES = ["i", "3", "2 * i - 7", "i * i + a", "t - t + i", "0 * t + i", "v + i"]
ENDS = ["t %= 7", "t = 7", "t = i", "t += u", "t = -t * i + 0.5", "t = u * t", "if a > 0: t = 1"]
USES = ["v = t % 7", "v += t // 2", "v = t + u", "v *= t", "v = v * v + t", "v = t * v * v"]
USES += ["v = t\nv = i", "v += t * t\nv = f(v)", "v += i", "v = t * (v - v) + u", "print(t)"]


def wasteful_loop():
    lines = rng.choice([any_loop, tangled_loop])().splitlines()
    added = [f"t = {rng.choice(BASES)}", *[SQUARING] * 30, *rng.choice(USES).splitlines()]
    added += [rng.choice(ENDS), "u *= 2"]
    added.insert(rng.choice([0, len(added)]), "i++")
    places = [at for at, line in enumerate(lines) if re.match(r"  (?!el)\w", line)]
    at = rng.choice([*places, len(lines)])
    lines[at:at] = [f"  {line}" for line in added]
    return "\n".join([*rng.sample(["i = 0", "t = 0", "u = 1", "v = 2"], 4), *lines]) + "\n"


for _ in range(300):
    huge = wasteful_loop()
    small = huge.replace(SQUARING, NO_CHANGE, 29)
    check_report(Loop(small, is_scrambled=True))
    expected = report_of(small, cpu_seconds=1).replace(NO_CHANGE, SQUARING)
    assert report_of(huge, cpu_seconds=1) == expected, huge
