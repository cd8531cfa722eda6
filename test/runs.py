#!/usr/bin/env python3
"""Has Python run random loops, and checks every line that --run prints for them.

What the program says without the option is taken as given, since against_python.py checks that.
"""
import ast
import operator
import re
from collections import Counter
from functools import lru_cache

import asking
from drawing import any_loop, averaging_loop, solved_printing_loop, tangled_loop, whole_loop
from drawing import whole_printing_loop
from loops import in_python, parse
from reports import OPPOSITES, evaluate

HINT = "\nTo run this loop pass by pass, add --run.\n"
MILLION, LARGEST = 1_000_000, 10**1000 - 1
ZERO_DIVISOR, NEGATIVE_EXPONENT = "divides by zero", "has a negative exponent"
TOO_LONG = "makes a number of more than 1,000 digits"
# The first kind of step can only make a number that's too long. The second can fail in other ways.
PLAIN_STEPS = {ast.Add, ast.Sub, ast.Mult, ast.USub}
RISKY_STEPS = {ast.FloorDiv: "floordiv", ast.Mod: "mod", ast.Pow: "pow", ast.Div: "truediv"}
STEPS = {*PLAIN_STEPS, *RISKY_STEPS}
ADVICE = {"<": ("<", ">="), ">": (">", "<=")}

# The drawn loops have to show all of these. The first list has words that a run's report can have.
PHRASES = ["stops after", "stops before", "never stops", ZERO_DIVISOR, NEGATIVE_EXPONENT, TOO_LONG]
PHRASES += ["such jumps", "To stop"]
CASES = ["usual", "refused", "too slow for Python", "formulas take over", "a solved loop crashes"]
OUT_OF_PASSES = "gave up after"  # Python is slow to get there, so it only goes on until two have.


class Fault(Exception):
    """It has a line and a problem."""


def limited(line, value):
    if abs(value) > LARGEST:
        raise Fault(line, TOO_LONG)
    return value


def risky(line, name, left, right):
    if name == "truediv":
        left, right = 0, min(abs(right), 1)  # It only matters whether the divisor is zero.
    if name == "pow" and right < 0:
        raise Fault(line, NEGATIVE_EXPONENT)
    if name == "pow" and abs(left) > 1 and right > 4000:
        raise Fault(line, TOO_LONG)
    try:
        return limited(line, getattr(operator, name)(left, right))
    except ZeroDivisionError:
        raise Fault(line, ZERO_DIVISOR)


class Stepper(ast.NodeTransformer):
    """Has each step checked, and leaves the order and the conditions to Python."""

    def call(self, name, node, *arguments):
        return ast.Call(ast.Name(name, ast.Load()), [ast.Constant(node.lineno), *arguments], [])

    def visit_BinOp(self, node):
        self.generic_visit(node)
        if type(node.op) in PLAIN_STEPS:
            return self.call("limited", node, node)
        name = ast.Constant(RISKY_STEPS[type(node.op)])
        return self.call("risky", node, name, node.left, node.right)

    def visit_UnaryOp(self, node):
        self.generic_visit(node)
        return self.call("limited", node, node) if type(node.op) in PLAIN_STEPS else node

    def visit_AugAssign(self, node):
        value = ast.BinOp(ast.Name(node.target.id, ast.Load()), node.op, node.value)
        return ast.Assign([node.target], self.visit(ast.copy_location(value, node)))


def compiled(node, mode):
    return compile(ast.fix_missing_locations(Stepper().visit(node)), "loop", mode)


def is_number(node):
    match node:
        case ast.BinOp(_, sign, _) | ast.UnaryOp(sign, _):
            return type(sign) in STEPS
    return isinstance(node, ast.Name) or isinstance(node, ast.Constant) and type(node.value) is int


def is_refused(node, printed):
    """`printed` has each print's arguments, and only one of those can be a quotient."""
    match node:
        case ast.BinOp(_, ast.Div(), _) | ast.AugAssign(_, ast.Div(), _) if node not in printed:
            return True
        case ast.BinOp(left, _, right) | ast.AugAssign(left, _, right):
            return type(node.op) not in STEPS or not (is_number(left) and is_number(right))
        case ast.UnaryOp(ast.USub() | ast.Invert(), operand):
            return not (is_number(node) and is_number(operand))
        case ast.Compare(left, _, others):
            return not all(map(is_number, [left, *others]))
    return isinstance(node, ast.Call) or isinstance(node, ast.Constant) and type(node.value) is float


class Run:
    def __init__(self, source):
        lines = source.splitlines()
        *starts, self.loop = parse("\n".join(map(in_python, lines))).body
        self.starts = {start.targets[0].id: ast.literal_eval(start.value) for start in starts}
        nodes = list(ast.walk(self.loop))
        printed = [each for node in nodes if isinstance(node, ast.Tuple) for each in node.elts]
        self.refused = [node.lineno for node in nodes if is_refused(node, printed)]
        self.refused += [at + 1 for at, line in enumerate(lines) if re.search("!(?!=)", line)]
        header = re.fullmatch(r"(\w+) (.*) ([=!<>]=|[<>]) (.*):", lines[len(starts)])
        keyword, self.left, symbol, self.right = header.groups()
        self.symbol = symbol if keyword == "until" else OPPOSITES[symbol]
        self.source, self.passes = source, self.run()

    def goes_past(self, limit):
        """Runs it on from where it had got to, so each limit has to be above the last."""
        return any(n > limit for n in self.passes)

    def test(self, symbol):
        return f"{self.left} {symbol} {self.right}"

    def run(self):
        """Yields after each pass, and leaves its sentence in `end`."""
        pair = ast.Tuple([self.loop.test.left, *self.loop.test.comparators], ast.Load())
        sides = compiled(ast.Expression(pair), "eval")
        body = compiled(ast.Module(self.loop.body, []), "exec")
        scope = {"limited": limited, "risky": risky}
        is_met = eval(f"lambda left, right: left {self.symbol} right")
        state, self.states, self.skips, before = dict(self.starts), [], {}, (0, 0)
        try:
            for n in range(MILLION + 1):
                self.states.append(tuple(state.values()))
                now = eval(sides, scope, state)
                if self.symbol == "==" and (before[0] - before[1]) * (now[0] - now[1]) < 0:
                    self.skips[n] = before, now
                before = now
                if is_met(*now):
                    passes = "1 pass" if n == 1 else f"{n:,} passes"
                    when = f"after {passes}, the first time that {self.test(self.symbol)}."
                    at_once = f"before its first pass, because {self.test(self.symbol)} already."
                    self.end = f"The loop stops {when if n else at_once}"
                    return
                if n > 0 and self.states[n - 1] == self.states[n]:
                    why = f"pass {n:,} leaves every variable as it was"
                    self.end = f"The loop never stops, because {why}."
                    return
                if n < MILLION:
                    exec(body, scope, state)
                    yield n
            self.end = "The run gave up after 1,000,000 passes."
        except Fault as fault:
            what = "The loop crashes" if fault.args[1] == ZERO_DIVISOR else "The run gave up"
            self.end = "{} on pass {:,}, because line {} {}.".format(what, n + 1, *fault.args)

    def later_sections(self):
        has_stopped, last = self.end.startswith("The loop stops"), len(self.states) - 1
        listed, jumps = list(self.skips)[:5], []
        for n in listed:
            before, now = (f"{x:,} {'<' if x < y else '>'} {y:,}" for x, y in self.skips[n])
            jumps.append(f"Pass {n:,} jumps over {self.test('==')}: it goes from {before} to {now}.")
        if len(self.skips) > 5:
            jumps.append(f"The run made {len(self.skips):,} such jumps in all.")
        if listed and not has_stopped:
            left, right = self.skips[listed[0]][0]
            go_on, stop = map(self.test, ADVICE["<" if left < right else ">"])
            jumps.append(f"To stop after pass {listed[0]:,}, write `while {go_on}` or `until {stop}`.")

        shown = {*range(6), *listed, *(n - 1 for n in listed)}
        shown |= set() if TOO_LONG in self.end else {last - 1, last}
        rows = [" ".join(["n", *self.starts])]
        for n in sorted(n for n in shown if 0 <= n <= last):
            rows += ["..."] if n > 0 and n - 1 not in shown else []
            mark = " <- stops" if has_stopped and n == last else " <- skips the test" * (n in self.skips)
            rows.append(" ".join(f"{value:,}" for value in [n, *self.states[n]]) + mark)

        final = [f"{name} = {value:,}" for name, value in zip(self.starts, self.states[last])]
        sections = [["Skipped equality test", *jumps], ["Trace", *rows]]
        sections += [["Final values", *final]] if has_stopped else []
        return [section for section in sections if section[1:]]


def sections_in(report):
    texts = report.removesuffix(HINT).split("\n\n")
    return [[" ".join(line.split()) for line in text.splitlines()] for text in texts]


ask = lru_cache(maxsize=2)(asking.ask)  # Both checks ask about the same loop.


def check(run, may_be_long):
    """Returns the kinds of thing that it saw."""
    source, plain = run.source, ask(run.source).stdout
    has_runnable_warning = "Warning" in plain and not run.refused
    if not ("unsolved" in plain or has_runnable_warning) or "stops before its first pass" in plain:
        assert HINT not in plain and ask(source, "--run").stdout == plain
        return ["usual"]
    if run.refused:
        refusal = ask(source, "--run")
        assert HINT not in plain and (refusal.returncode, refusal.stdout) == (1, "")
        assert refusal.stderr.startswith(f"loopcalc: line {min(run.refused)}: --run can't run ")
        return ["refused"]

    assert plain.endswith(HINT)
    if run.goes_past(MILLION if may_be_long else 4000):
        return ["too slow for Python"]
    usual = sections_in(plain)
    at = [section[0] for section in usual].index("When it stops")
    gave_up, is_solved = run.end.startswith("The run gave"), "may or may not" not in plain
    verdict = ["When it stops", run.end, *(usual[at][1:] if gave_up else [])]
    later = usual[at + 1 :] if gave_up and is_solved else run.later_sections()
    found = ask(source, "--run")
    assert found.returncode == 0 and sections_in(found.stdout) == [*usual[:at], verdict, *later]

    for line in usual[0][1:] if usual[0][0].startswith("Formulas") else []:
        name, formula = line.replace(" (for n", "  (for n").split(" = ", 1)
        for n in {0, len(run.states) // 2, len(run.states) - 1}:
            assert evaluate(formula, n) == run.states[n][list(run.starts).index(name)]
    said = run.end + str(run.later_sections())
    kinds = [phrase for phrase in [*PHRASES, OUT_OF_PASSES] if phrase in said]
    return kinds + ["formulas take over"] * (gave_up and is_solved)


def check_crash(run):
    """Whatever the usual report says, --run finds a division by zero that ends the loop early."""
    if run.refused or run.goes_past(200) or ZERO_DIVISOR not in run.end:
        return []
    report = ask(run.source, "--run").stdout
    assert f"\n  {run.end}\n" in report
    return [] if "unsolved" in report else ["a solved loop crashes"]


seen = Counter()
draws = [(whole_loop, 3000), (tangled_loop, 600), (any_loop, 400), (whole_printing_loop, 600)]
draws += [(solved_printing_loop, 400), (averaging_loop, 600)]
for draw, count in draws:
    for _ in range(count):
        source = draw()
        try:
            run = Run(source)
            seen.update(check_crash(run))
            seen.update(check(run, may_be_long=seen[OUT_OF_PASSES] < 2))
        except Exception:
            print(source, ask(source, "--run"), sep="\n")
            raise

print(seen)
assert set(seen) == {*PHRASES, *CASES, OUT_OF_PASSES}
assert all(seen[kind] >= 10 for kind in PHRASES + CASES)
