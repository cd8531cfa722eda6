"""A loop as Python reads and runs it. This shares nothing with the program's reader or solver."""
import ast
import operator
import random
import re
import traceback

PASSES = 150
FEATURES = {
    ast.Div: "uses division",
    ast.FloorDiv: "uses division",
    ast.Mod: "uses a remainder",
    **dict.fromkeys([ast.Pow, ast.BitXor], "uses a power (write a square as i * i)"),
    **dict.fromkeys([ast.LShift, ast.RShift, ast.BitAnd, ast.BitOr], "uses a bit operation"),
    ast.Invert: "uses a bit operation",
}
# Every operator in Python's grammar is solved, named, or known to be refused in an update.
SOLVED, REFUSED = {ast.Add, ast.Sub, ast.Mult, ast.USub}, {ast.MatMult, ast.UAdd, ast.Not}
assert {*SOLVED, *FEATURES, *REFUSED} == {
    *ast.operator.__subclasses__(),
    *ast.unaryop.__subclasses__(),
}
UNDER_IF = "depends on an `if`"
DIVISIONS = (ast.Div, ast.FloorDiv, ast.Mod)
BY_ZERO, IN_A_CALL = "it divides by zero", "a function it calls fails or exits"
BY_SHIFT, BY_POWER = "it shifts by a negative amount", "it raises zero to a negative power"
HAZARDS = [BY_ZERO, IN_A_CALL, BY_SHIFT, BY_POWER]
SPELLINGS = [
    (r"^until\b", "while"),
    (r"^(while\b.*[^:])$", r"\1:"),
    (r"^( *)else if\b", r"\1elif"),
    (r"^( +|.*: *)([a-z]) *([+-])\3$", r"\1\2 \3= 1"),
    (r"&&", " and "),
    (r"\|\|", " or "),
    (r"!(?!=)", " not "),
]


def in_python(line):
    for pattern, replacement in SPELLINGS:
        line = re.sub(pattern, replacement, line)
    return line


def is_print(statement):
    match statement:
        case ast.Expr(ast.Call(ast.Name("print"))):
            return True
    return False


class Silencer(ast.NodeTransformer):
    """Has each print work out its arguments, and call nothing."""

    def visit_Expr(self, node):
        assert is_print(node)
        return ast.copy_location(ast.Expr(ast.Tuple(node.value.args, ast.Load())), node)


def parse(python):
    """The starting values and the loop, without any prints that follow it."""
    tree = ast.parse(python)
    while is_print(tree.body[-1]):
        tree.body.pop()
    return ast.fix_missing_locations(Silencer().visit(tree))


def feature_of(node):
    """What makes this node unsupported, if anything does."""
    if isinstance(node, ast.Call):
        return "calls a function"
    if isinstance(node, ast.Constant) and isinstance(node.value, float):
        return "uses a number with a decimal point"
    return FEATURES.get(type(node.op)) if isinstance(node, (ast.BinOp, ast.UnaryOp)) else None


def parts_of(node):
    """The node and all that's in it, apart from a call's name and arguments."""
    yield node
    for child in [] if isinstance(node, ast.Call) else ast.iter_child_nodes(node):
        yield from parts_of(child)


class Update:
    def __init__(self, statement, is_under_if):
        self.line, self.is_under_if = statement.lineno, is_under_if
        if isinstance(statement, ast.AugAssign):
            self.target = statement.target.id
            self.value = ast.BinOp(ast.Name(self.target), statement.op, statement.value)
        else:
            self.target, self.value = statement.targets[0].id, statement.value
        found = set(filter(None, map(feature_of, parts_of(self.value))))
        self.features = {UNDER_IF} if is_under_if else found


def updates_in(block, is_under_if=False):
    for statement in block:
        if isinstance(statement, ast.If):
            yield from updates_in(statement.body + statement.orelse, True)
        elif not isinstance(statement, ast.Expr):
            yield Update(statement, is_under_if)


def names_in(expression):
    return {part.id for part in parts_of(expression) if isinstance(part, ast.Name)}


def degree(node, degrees):
    """The highest power that the expression has as it's written, given each variable's."""
    if isinstance(node, ast.Name):
        return degrees.get(node.id, 0)
    if isinstance(node, ast.UnaryOp):
        return degree(node.operand, degrees)
    if not isinstance(node, ast.BinOp):
        return 0
    combine = sum if isinstance(node.op, ast.Mult) else max
    return combine([degree(node.left, degrees), degree(node.right, degrees)])


def written_number(node):
    """Its value, or None if it's anything but a number with minus signs and brackets around it."""
    match node:
        case ast.UnaryOp(ast.USub(), operand) if written_number(operand) is not None:
            return -written_number(operand)
        case ast.Constant(value) if type(value) in (int, float):
            return value


def hazard_of(node):
    match node:
        case ast.Call():
            return IN_A_CALL
        case ast.BinOp(_, ast.Pow(), ast.UnaryOp(ast.UAdd())):
            return None  # It stands for `^`.
        case ast.BinOp(left, sign, right) | ast.AugAssign(left, sign, right):
            left, right = written_number(left), written_number(right)
            may_be_negative = right is None or right < 0
            if isinstance(sign, DIVISIONS) and not right:
                return BY_ZERO
            if isinstance(sign, (ast.LShift, ast.RShift)) and may_be_negative:
                return BY_SHIFT
            if isinstance(sign, ast.Pow) and not left and may_be_negative:
                return BY_POWER


class Crash(Exception):
    """It has the hazard that ended the loop."""


def tamely(name, left, right):
    """Shifts or raises as Python does, but by no more than 3, so that the numbers stay small."""
    try:
        return getattr(operator, name)(left, max(-3, min(right, 3)))
    except (ValueError, ZeroDivisionError):
        raise Crash(BY_POWER if name == "pow" else BY_SHIFT)


class Tamer(ast.NodeTransformer):
    """Keeps every operator, but sends calls through `call`, and shifts and powers through `tamely`."""

    NAMES = {ast.LShift: "lshift", ast.RShift: "rshift", ast.Pow: "pow"}

    def visit_Call(self, node):
        node.func = ast.Name("call", ast.Load())
        return self.generic_visit(node)

    def visit_BinOp(self, node):
        self.generic_visit(node)
        if type(node.op) not in self.NAMES:
            return node
        arguments = [ast.Constant(self.NAMES[type(node.op)]), node.left, node.right]
        return ast.copy_location(ast.Call(ast.Name("tamely", ast.Load()), arguments, []), node)

    def visit_AugAssign(self, node):
        value = ast.BinOp(ast.Name(node.target.id, ast.Load()), node.op, node.value)
        update = ast.Assign([node.target], self.visit(ast.copy_location(value, node)))
        return ast.copy_location(update, node)


class Scrambler(ast.NodeTransformer):
    """Has each unsupported part give any number, and each `if` go either way."""

    def visit(self, node):
        anything = ast.parse("anything()", mode="eval").body
        if isinstance(node, ast.If):
            node.test = ast.parse("anything() > 0", mode="eval").body
        if isinstance(node, ast.AugAssign) and type(node.op) in FEATURES:
            return ast.Assign([node.target], anything)
        return anything if feature_of(node) else self.generic_visit(node)


class Loop:
    """If it's scrambled it can't crash, and a formula has to be right whatever the rest does."""

    def __init__(self, source, is_scrambled):
        self.source, self.lines = source, source.splitlines()
        self.python = python = "\n".join(map(in_python, self.lines))
        *starts, loop = parse(python).body
        self.updates = list(updates_in(loop.body))
        self.line, self.test = loop.lineno, loop.test
        self.is_until = self.lines[self.line - 1].startswith("until")

        body = ast.Module(parse(python).body[-1].body, [])
        if is_scrambled:
            body = ast.fix_missing_locations(Scrambler().visit(body))
        self.body, self.rng = compile(body, "loop", "exec"), random.Random(source)

        state, self.states = {}, []
        exec(compile(ast.Module(starts, []), "starts", "exec"), {}, state)
        # A cycle can square its values on every pass, and then even Python can only follow a few.
        while len(self.states) <= PASSES and all(v.bit_length() < 20_000 for v in state.values()):
            self.states.append(state)
            state = self.after_a_pass(state)

    def after_a_pass(self, state):
        state = dict(state)
        exec(self.body, {"anything": lambda: self.rng.randint(-99, 99)}, state)
        return state

    def hazards(self):
        """(line, hazard) pairs in order, by README.md's rule. There `^` binds as a power does."""
        nodes = ast.walk(parse(self.python.replace("^=", "&=").replace("^", "** +")))
        found = {(node.lineno, hazard_of(node)) for node in nodes if hazard_of(node)}
        return sorted(found, key=lambda pair: (pair[0], HAZARDS.index(pair[1])))

    def crashes(self, passes):
        """The (line, hazard) pairs that do end one of the first passes, if calls sometimes exit."""
        body = Tamer().visit(ast.Module(parse(self.python).body[-1].body, []))
        code = compile(ast.fix_missing_locations(body), "loop", "exec")

        def call(*_):
            if self.rng.random() < 0.2:
                raise Crash(IN_A_CALL)
            return self.rng.randint(-1, 1)

        for state in self.states[:passes]:
            try:
                exec(code, {"call": call, "tamely": tamely}, dict(state))
            except (ZeroDivisionError, Crash) as error:
                line = traceback.extract_tb(error.__traceback__)[1].lineno
                yield line, error.args[0] if isinstance(error, Crash) else BY_ZERO
            except (OverflowError, TypeError):
                pass  # Neither overflow nor a bit operation on a decimal is looked for.

    def causes(self):
        """What goes into each variable in a pass: old values by name, and (line, feature) pairs."""
        causes = {name: {name} for name in self.states[0]}
        for update in self.updates:
            read = [] if update.is_under_if else names_in(update.value)
            own = {(update.line, feature) for feature in update.features}
            causes[update.target] = own.union(*(causes[name] for name in read))
        return causes

    def cycle_of(self, name):
        """The variables that this one depends on, however indirectly, and that depend on it."""
        reach = self.causes()
        for _ in reach:
            reach = {a: reach[a].union(*(reach.get(b, ()) for b in reach[a])) for a in reach}
        return [other for other in reach if other in reach[name] and name in reach[other]]

    def is_multiplied(self, name):
        """Its old value is raised to a power, or isn't always kept whole or always dropped."""
        degrees = {name: 1}
        for update in self.updates:
            degrees[update.target] = 0 if update.is_under_if else degree(update.value, degrees)
        factors = set()
        for state in self.states:
            from_zero, from_one = (self.after_a_pass({**state, name: x})[name] for x in [0, 1])
            factors.add(from_one - from_zero)
        return degrees[name] > 1 or (degrees[name] == 1 and factors not in [{0}, {1}])
