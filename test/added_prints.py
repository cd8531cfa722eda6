#!/usr/bin/env python3
"""Adds prints that can't fail to random loops, and checks that only the line numbers change."""
import re

from asking import ask
from drawing import NAMES, any_loop, rng, tangled_loop, turning_loop, whole_loop, with_prints


def answer(source, options):
    run = ask(source, *options)
    return run.returncode, run.stdout + run.stderr


for draw, count, options in [
    (any_loop, 300, []),
    (turning_loop, 50, []),
    (tangled_loop, 300, []),
    (whole_loop, 150, ["--run"]),
]:
    for _ in range(count):
        plain = draw()
        printing, numbers = with_prints(plain, lambda: rng.choice([*NAMES, "7"]))
        code, said = answer(plain, options)
        renumbered = re.sub(r"(?<=[Ll]ine )\d+", lambda old: str(numbers[int(old[0]) - 1]), said)
        assert answer(printing, options) == (code, renumbered), f"{printing}\n{renumbered}"
