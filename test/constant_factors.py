#!/usr/bin/env python3
"""Checks that a minus sign or a constant factor doesn't make a loop far slower to solve.

It compares processor times with a plain loop's, so the machine's speed doesn't matter.
"""
import resource

from asking import report_of

TOTALS = 150
SLOWEST = 10  # A form can take this many times as long as the plain one.
PLAIN = "{x} += {y}"
FORMS = [
    "{x} -= {y}",
    "{x} = {x} + -{y}",
    "{x} += 2 * {y}",
    "{x} += {y} * 2",
    "{x} += rate * {y}",
    "{x} = 1 * ({x} + {y})",
    "{x} = ({x} + {y}) * 1",
]


def seconds_for(form):
    """Each total is fed by the one before, so the last formula's degree is their number."""
    starts = ["rate = 3", *(f"v{i} = 0" for i in range(TOTALS))]
    updates = [" " + form.format(x=f"v{i}", y=f"v{i - 1}") for i in range(1, TOTALS)]
    source = "\n".join([*starts, "until v0 == 5:", " v0++", *updates])
    before = resource.getrusage(resource.RUSAGE_CHILDREN)
    report = report_of(source)
    after = resource.getrusage(resource.RUSAGE_CHILDREN)
    assert f"n^{TOTALS} " in report and "unsolved" not in report
    return after.ru_utime + after.ru_stime - before.ru_utime - before.ru_stime


plain = seconds_for(PLAIN)
ratios = {form: round(seconds_for(form) / plain, 1) for form in FORMS}
assert max(ratios.values()) <= SLOWEST, ratios
print(ratios)
