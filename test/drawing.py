"""Draws the text of random loops, the same ones on every run."""
import random
import re

NAMES = "abcd"
UNSUPPORTED = ["/", "//", "%", "**", "^", "<<", ">>", "&", "|"]
DECIMALS = [f"{whole}.{part}" for whole in ["", "0", "1_0"] for part in ["", "5"] if whole or part]
FUNCTIONS = ["max", "math.gcd", "np.random.randint", "a.method"]
PREFIXES = ["~", "-~", "~-", "~~", "-~-"]
rng = random.Random(1)


def expression(names, depth):
    if depth == 0 or rng.random() < 0.4:
        return rng.choice(names) if names and rng.random() < 0.7 else str(rng.randint(-9, 9))
    form = rng.choice(["{} + {}", "{} - {}", "{} * {}", "{} - ({})", "-({}) * ({})"])
    return form.format(expression(names, depth - 1), expression(names, depth - 1))


def update():
    index = rng.randrange(len(NAMES))
    name, value = NAMES[index], expression(NAMES[:index], 2)
    if rng.random() < 0.1:
        forms = ["{0} //= 2", "{0} *= 2", "{0} += d % 5", "if a > 0: {0} += 1", "{0} = d"]
    else:
        forms = ["{0} += {1}", "{0} -= {1}", "{0} = {0} + {1}", "{0} = {1}"]
    return rng.choice(forms).format(name, value)


def source_of(values, updates, header):
    starts = "".join(f"{name} = {value}\n" for name, value in zip(NAMES, values))
    return f"{starts}{' '.join(header)}:\n" + "".join(f"  {line}\n" for line in updates)


def any_loop():
    starts = [rng.randint(-20, 20) for _ in NAMES]
    updates = [update() for _ in range(rng.randint(1, 6))]
    keyword = rng.choice(["while", "until"])
    symbol = rng.choice(["==", "!=", "==", "!=", "<", "<=", ">", ">="])
    return source_of(starts, updates, (keyword, expression(NAMES, 1), symbol, expression(NAMES, 1)))


def turning_loop():
    """d turns around, so it can skip its target more than once, and late, or meet it afterward."""
    sign = rng.choice([1, -1])
    starts = [sign * rng.randint(low, high) for low, high in [(-1, 1), (-6, 0), (5, 60), (-9, 9)]]
    updates = rng.sample(["b += a", "c += b", "d += c"], 3)
    sides = rng.sample(["d", rng.choice(["{}", "{} + b"]).format(sign * rng.randint(0, 200))], 2)
    keyword, symbol = rng.choice([("while", "!="), ("until", "==")])
    return source_of(starts, updates, (keyword, sides[0], symbol, sides[1]))


def tangled_expression():
    """It may read any variable, and may have something unsupported."""
    forms = [
        "{} ? {}",
        "{} + 2 * -({} ? 3)",
        rng.choice(FUNCTIONS) + "({}, {})",
        "{} * " + rng.choice(DECIMALS),
        "{} - " + rng.choice(PREFIXES) + "({})",
    ]
    form = rng.choice(forms).replace("?", rng.choice(UNSUPPORTED)) if rng.random() < 0.2 else "{}"
    return form.format(expression(NAMES, 1), expression(NAMES, 0))


def tangled_update():
    name = rng.choice(NAMES)
    if rng.random() < 0.3:
        return name + rng.choice(["++", "--", " = 7"])
    operator = rng.choice(UNSUPPORTED if rng.random() < 0.1 else ["", "+", "+", "-", "*"])
    return f"{name} {operator}= {tangled_expression()}"


def condition():
    forms = ["{} > {}", "{} == 0 and not {}", "({} < 3 or {} >= 0)", "!({}) && {} != 1"]
    return rng.choice(forms).format(tangled_expression(), expression(NAMES, 0))


def block(size, depth, update=tangled_update, condition=condition):
    lines = []
    for _ in range(size):
        if depth == 0 or rng.random() < 0.8:
            lines.append(update())
            continue
        alternative = rng.choice(["elif", "else if"])
        headers = [f"if {condition()}:", f"{alternative} {condition()}:", "else:"]
        for header in [headers[0], *(header for header in headers[1:] if rng.random() < 0.4)]:
            if rng.random() < 0.5:
                lines.append(f"{header} {update()}")
            else:
                inner = block(rng.randint(1, 2), depth - 1, update, condition)
                lines += [header, *(f"  {line}" for line in inner)]
    return lines


def tangled_loop():
    """It has branches, cycles and every kind of unsupported update."""
    starts = [rng.randint(-20, 20) for _ in NAMES]
    symbol = rng.choice(["==", "!=", "<", "<=", ">", ">="])
    header = (rng.choice(["while", "until"]), tangled_expression(), symbol, expression(NAMES, 0))
    return source_of(starts, block(rng.randint(1, 5), 2), header)


def divisor():
    """It's a written number, or is easily taken for one."""
    forms = ["{0}", "{0}", "-{0}", "({0})", "-((-{0}))", "~{0}", "{1}", "f({0})", "({0} - {1})"]
    forms += ["{0} ? {1}", "({0}) ? {1}"]
    form = rng.choice(forms).replace("?", rng.choice(["+", "*", *UNSUPPORTED]))
    number = rng.choice(["0", "00", "0.0", "1", "2", "1_0", "0.05", *DECIMALS])
    return form.format(number, expression(NAMES, 0))


def dividing_loop():
    """It divides in every place that a loop can, and its comparison is mostly solved."""
    places = [
        "b ?= {}",
        "b = c ? {}",
        "b += (c ? {}) ** 2",
        "b = c ? {}\nb = a",
        "c -= max(1, math.gcd(b ? {}))",
        "if (c ? {} > 0): b++",
        "if not (a > 0): b ?= {}",
        "if c ? ({} < a) or (b ? 2): b++",
        "if a > 0:\n  b++\nelif f(c ? {}):\n  c ?= 2\nelse:\n  d = a ? 3",
    ]
    lines = ["a++"]
    for place in rng.sample(places, rng.randint(1, 3)):
        lines += place.replace("?", rng.choice(["/", "//", "%"])).format(divisor()).splitlines()
    header = ("while", rng.choice("aaab"), rng.choice(["<", "!=", ">"]), str(rng.randint(-5, 9)))
    return source_of([rng.randint(-2, 2) for _ in NAMES], lines, header)


def shifting_loop():
    """It shifts and raises in every place that a loop can, with any operand on either side."""
    places = [
        "b ?= {1}",
        "b = {0} ? {1}",
        "b = a - {0} ? {1}",
        "b += ({0} ? {1}) * 2",
        "b = {0} ? {1} ? {2}\nb = a",
        "c -= max(1, math.gcd({0}) ? {1})",
        "if ({0} ? {1} > 0) && a: b++",
        "if not ({0}) ? {1} || a: b ?= {2}",
        "if c ? ({1} < a) or ({0} < a) ? b: b++",
        "if a > 0:\n  b++\nelif {0} ? {1} && a:\n  c ?= 2\nelse:\n  d = 2 ? {2}",
        "print({0} ? {1}, '0 ? -1')",
    ]
    lines = ["a++"]
    for place in rng.sample(places, rng.randint(1, 3)):
        form = re.sub(r"\?", lambda _: rng.choice(["<<", ">>", "**", "**"]), place)
        lines += form.format(divisor(), divisor(), divisor()).splitlines()
    header = ("while", "a", rng.choice(["<", "!="]), str(rng.randint(0, 9)))
    return source_of([rng.randint(-2, 2) for _ in NAMES], lines, header)


def whole_arithmetic(depth):
    """It has few brackets, so that the operators' ranks decide what it means."""
    if depth == 0 or rng.random() < 0.25:
        return rng.choice([*NAMES, "-" + rng.choice(NAMES), *map(str, rng.sample(range(-4, 12), 4))])
    form = rng.choice(["{} ? {}"] * 6 + ["({} ? {})", "-({}) ? {}", "{} ** 2 ? {}"])
    operator = rng.choice(["+", "-", "*", "//", "%"] * 3 + ["**"])
    return form.replace("?", operator).format(*(whole_arithmetic(depth - 1) for _ in range(2)))


def whole_condition(depth):
    """Now and then it uses a truth value as a number."""
    if depth == 0 or rng.random() < 0.3:
        text = whole_arithmetic(1)
        for _ in range(rng.choice([0, 1, 1, 1, 2, 3])):
            text += f" {rng.choice(['==', '!=', '<', '<=', '>', '>='])} {whole_arithmetic(1)}"
        return rng.choice([text] * 20 + ["True", "False", f"({text})"])
    forms = ["{} and {}", "{} or {}", "{} && {}", "{} || {}", "not {}", "not ({})", "({}) and {}"]
    form = rng.choice(["({}) + 1", "a < ({})", "!({})"] if rng.random() < 0.03 else forms)
    return form.format(whole_condition(depth - 1), whole_condition(depth - 1))


def whole_update():
    operator = rng.choice(["", "", "+", "+", "-", "-", "*", "//", "%"] * 2 + ["**"])
    return f"{rng.choice(NAMES)} {operator}= {whole_arithmetic(rng.randint(0, 2))}"


def whole_loop():
    """It's for --run. Often a counter ends it, or decides which side of the test it's on."""
    lines = block(rng.randint(1, 4), 3, whole_update, lambda: whole_condition(2))
    symbol = rng.choice(["!=", "!=", "!=", "==", "<", "<=", ">", ">="])
    header = ("while", whole_arithmetic(1), symbol, whole_arithmetic(1))
    if rng.random() < 0.6:
        lines = [re.sub(r"\ba( [-+*/%]*= )", r"b\1", line) for line in lines] + ["a++"]
        left = rng.choice(["a", "a + a", "(a - ?) * (-1) ** (a // 3)", "a + 1 // (30 - a)"])
        header = ("until", left.replace("?", str(rng.randint(9, 60))), "==", str(rng.randint(0, 40)))
    return source_of([rng.randint(-9, 9) for _ in NAMES], lines, header)


def text():
    pieces = ["a", " ", "#", ", ", "(", ")", ": ", "1 / b", "f(", "end=", "é", "\\\\", "\\n", "\\?", "~"]
    quote, other = rng.sample("'\"", 2)
    inside = "".join(rng.choices(pieces, k=rng.randint(0, 4)))
    return quote + inside.replace("?", quote).replace("~", other) + quote


def print_line(arithmetic):
    arguments = [rng.choice([text, arithmetic])() for _ in range(rng.randint(0, 3))]
    arguments += [f"{name}={text()}" for name in rng.sample(["end", "sep"], rng.choice([0, 0, 1, 2]))]
    return f"print({', '.join(arguments)})" + rng.choice(["", "", "", "  # it's (1 / a)"])


def with_prints(source, arithmetic):
    """Adds lines that only print. Returns the loop, and the new numbers of its own lines."""
    lines, numbers = [], []
    for line in source.splitlines():
        indent = re.match(" *", line)[0]
        if indent and not line.lstrip().startswith("el") and rng.random() < 0.4:
            added = block(1, 1, lambda: print_line(arithmetic), lambda: f"{arithmetic()} > 0")
            lines += [indent + each for each in added]
        lines.append(line)
        numbers.append(len(lines))
    lines += ["  " + print_line(arithmetic) for _ in range(rng.randint(0, 1))]
    lines += [print_line(tangled_expression) for _ in range(rng.randint(0, 2))]
    return "\n".join(lines) + "\n", numbers


def printing_loop():
    source = rng.choice([any_loop, tangled_loop, dividing_loop])()
    return with_prints(source, rng.choice([tangled_expression, lambda: f"b // {divisor()}"]))[0]


def whole_printing_loop():
    """It's for --run, which now and then has to refuse a print."""
    arithmetic = tangled_expression if rng.random() < 0.2 else lambda: whole_arithmetic(1)
    return with_prints(rng.choice([whole_loop, whole_loop, any_loop])(), arithmetic)[0]


def solved_printing_loop():
    """Its updates are mostly solved, so that just its prints and their conditions can end it."""
    return with_prints(rng.choice([any_loop, turning_loop])(), lambda: whole_arithmetic(1))[0]


def quotient():
    """It has a `/`, which is often its last step, and is sometimes easily taken for that."""
    forms = ["{} / ({})", "(({}) / ({}))", "({}) / -({}) ** 2", "7 * ({}) // 2 / ({})", "{} / {}"] * 4
    forms += ["-({} / {})", "({} / {}) * 2", "{} / 2 / {}", "{} / (2 / {})", "({} / {}) ** 2"]
    return rng.choice(forms).format(whole_arithmetic(rng.randint(0, 1)), whole_arithmetic(0))


def averaging_loop():
    """It's for --run, and has one print of quotients among its updates."""
    lines = rng.choice([whole_loop, any_loop])().splitlines()
    places = [at for at, line in enumerate(lines) if re.match(r"  (?!el)\w", line)]
    lines.insert(rng.choice([*places, len(lines)]), "  " + print_line(quotient))
    return "\n".join(lines) + "\n"
