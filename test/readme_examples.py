#!/usr/bin/env python3
"""Checks that each example in README.md shows its file, and the whole of that file's report."""
import re
from pathlib import Path

from asking import ask

TOP = Path(__file__).resolve().parent.parent
EXAMPLE = r"\$ cat (\S+)\n(.*)\$ out/loopcalc ((?:--run )?)\1\n(.*)"

examples = (TOP / "README.md").read_text(encoding="utf-8").split("```\n")[1::2]
assert examples
for example in examples:
    path, source, options, report = re.fullmatch(EXAMPLE, example, re.DOTALL).groups()
    assert (TOP / path).read_text(encoding="utf-8") == source, path
    assert ask(source, *options.split()).stdout == report, path
