#!/usr/bin/env python3
"""Damages one line of a drawn loop, and checks that no part of it is ignored.

Python's own parser says whether the loop is still in the forms that README.md gives. If it is, the
report has to be right for the damaged loop. If it isn't, the first bad line has to be refused.
"""
import ast
import re
import warnings
from collections import Counter

from asking import ask
from drawing import any_loop, printing_loop, rng, tangled_loop
from loops import FEATURES, SOLVED, Loop, in_python, is_print
from reports import check_report

TEXT = r""""(?:\\.|[^"\\])*"|'(?:\\.|[^'\\])*'"""
TOKEN = TEXT + r"|[\w.]+|\+\+|--|&&|\|\||(?:\*\*|//|<<|>>|[-+*/%^&|<>=!])=?|\S"
PIECES = """a b z 2 0.5 + - * / ** % << & ++ -- = += //= := == != < >= ( ) , : ; $ ! && || and or
not if elif else while until break True""".split() + ["a ++", "b += 1", "( c )", "if a :", "else :"]
PIECES += [".", ".5", "2.", "~", "z .", "z.f"]
PIECES += ["0", "00", "010", "0_9", "010.5", "0.0"]
PRINT_PIECES = ['"', "'", '"a"', "'#'", 'f"a"', "\\", "end =", 'sep = ""', "flush =", ",", "(", ")"]
ARITHMETIC = (*SOLVED, *FEATURES)
COMPARISONS = (ast.Eq, ast.NotEq, ast.Lt, ast.LtE, ast.Gt, ast.GtE)
ONLY_IN_PYTHON = [
    r";",  # two updates on a line
    r"-- *[a-zT]",  # `x --i` as two minus signs
    r"\) [(.]",  # a function's name, or a part of it, in brackets
    r"\) ([-+*/%^&|]*|<<|>>)= ",  # an updated variable in brackets
    r" until\b|^until =",  # `until` as a name
    r"(?<!print )(?<!print)\( *TEXT *\)",  # a text in brackets
]


def damage(line):
    indent, tokens = len(line) - len(line.lstrip()), re.findall(TOKEN, line)
    at, how = rng.randrange(len(tokens)), rng.random()
    pieces = rng.choice([PIECES, PRINT_PIECES]) if "print" in tokens else PIECES
    if how < 0.1 and indent > 0:
        indent += rng.choice([-2, -1, 1, 2])
    elif how < 0.6:
        tokens.insert(rng.randint(0, len(tokens)), rng.choice(pieces))
    elif how < 0.8:
        tokens[at] = rng.choice(pieces)
    else:
        del tokens[at : min(at + rng.randint(1, 3), at + len(tokens) - 1)]
    return " " * indent + " ".join(tokens)


def without_texts(line):
    """Each text becomes the name TEXT, so that Python refuses `f"a"` and `"a" "b"` too."""
    return re.sub(f"{TEXT}|#.*", lambda found: "" if found[0][0] == "#" else " TEXT ", line).rstrip()


def is_text(node):
    return isinstance(node, ast.Name) and node.id == "TEXT"


def is_dotted_name(node):
    if isinstance(node, ast.Attribute):
        return is_dotted_name(node.value)
    return isinstance(node, ast.Name)


class Forms:
    """Tests a syntax tree against README.md's "Writing a loop"."""

    def __init__(self, python):
        self.python, self.names = python, set()

    def is_value(self, node, is_condition=False):
        match node:
            case ast.Constant(value):
                return type(value) in (int, float) or (is_condition and type(value) is bool)
            case ast.Name(name):
                return name in self.names
            case ast.Call(function, arguments, []) if is_dotted_name(function):
                return all(map(self.is_value, arguments))
            case ast.UnaryOp(ast.USub(), operand):
                is_doubled = re.match(r"- *-", ast.get_source_segment(self.python, node))
                parts = None if is_doubled else [operand]
            case ast.UnaryOp(operator, operand) if isinstance(operator, ARITHMETIC):
                parts = [operand]
            case ast.BinOp(left, operator, right) if isinstance(operator, ARITHMETIC):
                parts = [left, right]
            case ast.UnaryOp(ast.Not(), operand) if is_condition:
                parts = [operand]
            case ast.BoolOp(_, operands) if is_condition:
                parts = operands
            case ast.Compare(left, operators, rest) if is_condition:
                parts = all(isinstance(each, COMPARISONS) for each in operators) and [left, *rest]
            case _:
                return False
        return bool(parts) and all(self.is_value(part, is_condition) for part in parts)

    def is_update(self, node):
        match node:
            case ast.If(test, body, others):
                return self.is_value(test, True) and all(map(self.is_update, body + others))
            case ast.Assign([ast.Name(name)], value):
                return name in self.names and self.is_value(value)
            case ast.AugAssign(ast.Name(name), operator, value):
                is_arithmetic = isinstance(operator, ARITHMETIC)
                return is_arithmetic and name in self.names and self.is_value(value)
            case ast.Expr(ast.Call(_, arguments, options)) if is_print(node):
                names = sorted(str(option.arg) for option in options if is_text(option.value))
                has_options = names in ([], ["end"], ["sep"], ["end", "sep"])
                has_arguments = all(is_text(each) or self.is_value(each) for each in arguments)
                return has_arguments and has_options and len(names) == len(options)
        return isinstance(node, ast.Pass)

    def is_loop(self):
        try:
            statements, after = ast.parse(self.python).body, []
        except SyntaxError:
            return False
        while len(statements) > 1 and is_print(statements[-1]):
            after.append(statements.pop())
        *starts, loop = statements
        for start in starts:
            found = re.fullmatch(r"(\w+) = -? ?[\d_]+", ast.get_source_segment(self.python, start))
            if not found or found[1] in self.names:
                return False
            self.names.add(found[1])
        match loop:
            case ast.While(ast.Compare(left, [symbol], [right]), body, []):
                is_test = isinstance(symbol, COMPARISONS) and all(map(self.is_value, [left, right]))
                is_below = body[0].lineno > loop.lineno
                return is_test and is_below and all(map(self.is_update, body + after))
        return False


def begins_a_loop(lines, is_whole):
    lines = list(map(without_texts, lines))
    if any(re.search(pattern, lines[-1]) for pattern in ONLY_IN_PYTHON):
        return False
    python = list(map(in_python, lines))
    if not any(line.startswith("while") for line in python):
        python.append("while 0 < 0:")
    if python[-1].endswith(":") and not is_whole:
        python.append(" " * 20 + "pass")
    # Unlike in Python, a loop can have nothing in it, so a print can come straight after it.
    return Forms(re.sub(r"(?m)^(while.*\n)(?=print\b)", r"\1 pass\n", "\n".join(python))).is_loop()


def check_damaged(source):
    lines = source.splitlines()
    # The first four lines are starting values, which are all alike, so they're picked less often.
    at = rng.randrange(0 if rng.random() < 0.2 else 4, len(lines))
    lines[at] = damage(lines[at])
    source = "\n".join(lines) + "\n"
    ends = range(at + 1, len(lines) + 1)
    bad = next((end for end in ends if not begins_a_loop(lines[:end], end == len(lines))), None)

    run = ask(source)
    if bad is None:
        assert run.returncode == 0, f"{source}\n{run.stderr}"
        check_report(Loop(source, is_scrambled=True))
        return "accepted"
    is_refused = (run.returncode, run.stdout) == (1, "")
    is_numbered = run.stderr.startswith(f"loopcalc: line {bad}: ")
    assert is_refused and is_numbered, f"line {bad} is bad in:\n{source}\n{run.stderr}"
    return "refused there" if bad == at + 1 else "refused later"


warnings.simplefilter("ignore", SyntaxWarning)
for draws, count in [([any_loop, *[tangled_loop] * 3], 4000), ([printing_loop], 1500)]:
    seen = Counter(check_damaged(rng.choice(draws)()) for _ in range(count))
    print(seen)
    assert all(seen[kind] >= 20 for kind in ["accepted", "refused there", "refused later"])
