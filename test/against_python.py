#!/usr/bin/env python3
"""Has Python run random loops as they're written, and checks what the built program printed."""
import os
import random
import re
import subprocess
from collections import Counter
from fractions import Fraction

NAMES = "abcd"
PASSES = 150
rng = random.Random(1)


def expression(names, depth):
    if depth == 0 or rng.random() < 0.4:
        return rng.choice(names) if names and rng.random() < 0.7 else str(rng.randint(-9, 9))
    form = rng.choice(["{} + {}", "{} - {}", "{} * {}", "{} - ({})", "-({}) * ({})"])
    return form.format(expression(names, depth - 1), expression(names, depth - 1))


def update():
    index = rng.randrange(len(NAMES))
    name, value = NAMES[index], expression(NAMES[:index], 2)
    if rng.random() < 0.1:
        forms = ["{0} //= 2", "{0} *= 2", "{0} += d % 5", "if a > 0: {0} += 1", "{0} = d"]
    else:
        forms = ["{0} += {1}", "{0} -= {1}", "{0} = {0} + {1}", "{0} = {1}"]
    return rng.choice(forms).format(name, value)


def evaluate(formula, n):
    later, _, exception = formula.partition("  (for n >= ")
    early = exception.partition("before that it's ")[2].rstrip(")").split(", ") if exception else []
    if n < len(early):
        return int(early[n])
    top, _, bottom = later.partition(" / ")
    return Fraction(eval(top.replace("^", "**"), {"n": n}), int(bottom or 1))


def whole(text):
    return int(text.replace(",", ""))


def run_in_python(starts, updates):
    state, states = {}, []
    exec(starts, {}, state)
    body = compile("\n".join(updates), "loop", "exec")
    # A cycle can square its values on every pass, and then even Python can only follow a few.
    while len(states) <= PASSES and all(value.bit_length() < 20_000 for value in state.values()):
        states.append(dict(state))
        exec(body, {}, state)
    return states


def check_values(sections, states):
    formulas = dict(line.split(" = ", 1) for line in sections.get("Formulas", []))
    unsolved = [line.split()[0] for line in sections.get("Left", []) if " is unsolved" in line]
    assert sorted([*formulas, *unsolved]) == list(NAMES)
    for name, formula in formulas.items():
        assert [evaluate(formula, n) for n in range(len(states))] == [s[name] for s in states]

    trace = sections.get("Trace", [""])
    for row in trace[1:]:
        if row != "...":
            n, *values = map(whole, row.partition("<-")[0].split())
            assert values == [evaluate(formulas[name], n) for name in trace[0].split()[1:]]
    return formulas


def check_ending(sections, states, formulas, keyword, left, symbol, right):
    verdict = sections["When"][0]
    if "is unsolved" in verdict:
        assert any(name not in formulas for name in re.findall("[a-d]", left + right))
        return "unsolved"

    reach = len(states) - 1
    stops = [eval(f"{left} {symbol} {right}", {}, s) == (keyword == "until") for s in states]
    stop = stops.index(True) if True in stops else None
    gaps = [eval(f"({left}) - ({right})", {}, s) for s in states]
    last = reach if stop is None else stop
    skips = [whole(line.split()[1]) for line in sections.get("Skipped", [])[:-1]]
    assert [n for n in skips if n <= reach] == [
        n for n in range(1, last + 1) if gaps[n - 1] * gaps[n] < 0 and symbol in ("==", "!=")
    ]

    if "never stops" in verdict:
        assert stop is None and "Final" not in sections
        *stretches, gap, _ = sections["When"][1:]
        assert [evaluate(gap.partition(" is ")[2][:-1], n) for n in range(len(states))] == gaps
        covered = []
        for line in stretches:
            passes, _, fact = line.partition(":")
            ends = [whole(end) for end in re.findall(r"\d[\d,]*", passes)]
            for n in range(ends[0], min(reach if ">=" in passes else ends[-1], reach) + 1):
                assert eval(fact.strip(), {}, states[n])
                covered.append(n)
        assert covered == list(range(len(states)))
        return "skips" if skips else "never"

    printed = 0 if "before its first" in verdict else whole(verdict.split()[4])
    assert printed == stop if stop is not None else printed > reach
    for line in sections["Final"]:
        name, _, value = line.partition(" = ")
        if value:
            assert whole(value) == evaluate(formulas[name], printed)
    return "stops"


def check_one_loop():
    starts = "".join(f"{name} = {rng.randint(-20, 20)}\n" for name in NAMES)
    updates = [update() for _ in range(rng.randint(1, 6))]
    keyword = rng.choice(["while", "until"])
    symbol = rng.choice(["==", "!=", "==", "!=", "<", "<=", ">", ">="])
    left, right = expression(NAMES, 1), expression(NAMES, 1)
    source = f"{starts}{keyword} {left} {symbol} {right}:\n" + "".join(f"  {u}\n" for u in updates)
    report = subprocess.run(
        [os.environ["PROGRAM"]], input=source, stdout=subprocess.PIPE, text=True, check=True
    ).stdout

    sections = {}
    for text in report.split("\n\n"):
        title, *lines = text.splitlines()
        sections[re.match(r"\w+", title)[0]] = [line.strip() for line in lines]
    try:
        states = run_in_python(starts, updates)
        formulas = check_values(sections, states)
        return check_ending(sections, states, formulas, keyword, left, symbol, right)
    except Exception:
        print(source, report, sep="\n")
        raise


seen = Counter(check_one_loop() for _ in range(500))
print(seen)
assert all(seen[kind] >= 10 for kind in ["stops", "never", "skips", "unsolved"])
