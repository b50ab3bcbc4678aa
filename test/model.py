#!/usr/bin/env python3
"""Checks the built program, $PROGRAM, against a model that's written from README.md.

For each random formula file, `whole` and `run` have to print the model's answer. So do the loops
that `plan` prints, which are run here with buffers that refuse a read of a cell that wasn't
computed, a write past their size, and any more memory than the estimate. They may store each chunk of
the output only once. `plan` and `run` have to warn of just the borders that call for it.
"""
import ast
import keyword
import math
import operator
import os
import random
import re
import subprocess
from dataclasses import dataclass
from enum import Enum
from fractions import Fraction
from functools import partial

LIMIT = 2_147_483_646
MISSING, OVERFLOW = "missing", "overflow"


def checked(number):
    return number if abs(number) <= LIMIT else OVERFLOW


def strict(function):
    def apply(*cells):
        for special in (MISSING, OVERFLOW):
            if special in cells:
                return special
        result = function(*cells)
        return result if result == MISSING else checked(int(result))

    return apply


def reducer(function, if_empty=MISSING):
    def apply(window):
        cells = [cell for cell in window if cell != MISSING]
        if OVERFLOW in cells:
            return OVERFLOW
        return checked(function(cells)) if cells else if_empty

    return apply


def rounded(exact):
    return int(exact + Fraction(1 if exact > 0 else -1, 2))


def mean(cells):
    return rounded(Fraction(sum(cells), len(cells)))


def weight(fine, coarse, side):
    """This is scaled up to a whole number, since fractions are slow."""
    return int(10 * (side - abs(fine + 0.5 - (coarse + 0.5) * side)))


def weights_of(x, y, width, height, places):
    """The weights of those of the coarse cells that a blend reads."""
    both = {(u, v): (weight(x, u, width), weight(y, v, height)) for u, v in places}
    return {place: a * b for place, (a, b) in both.items() if a > 0 and b > 0}


def blend(x, y, width, height, coarse):
    if coarse[x // width, y // height] == MISSING:
        return MISSING
    read = [(coarse[at], w) for at, w in weights_of(x, y, width, height, coarse).items() if coarse[at] != MISSING]
    if any(cell == OVERFLOW for cell, _ in read):
        return OVERFLOW
    return rounded(Fraction(sum(cell * w for cell, w in read), sum(w for _, w in read)))


# Each operator's symbol, the name of its node in Python's syntax tree, and its meaning.
INFIX = [
    ("+", "Add", operator.add),
    ("-", "Sub", operator.sub),
    ("*", "Mult", operator.mul),
    ("/", "Div", lambda a, b: Fraction(a, b) if b else MISSING),
    ("==", "Eq", operator.eq),
    ("!=", "NotEq", operator.ne),
    ("<", "Lt", operator.lt),
    ("<=", "LtE", operator.le),
    (">", "Gt", operator.gt),
    (">=", "GtE", operator.ge),
    ("and", "And", lambda a, b: a != 0 and b != 0),
    ("or", "Or", lambda a, b: a != 0 or b != 0),
]
REDUCERS = {
    "mean": reducer(mean),
    "sum": reducer(sum),
    "min": reducer(min),
    "max": reducer(max),
    "count": reducer(len, if_empty=0),
}
FUNCTIONS = {name: strict(function) for _, name, function in INFIX} | {
    "FloorDiv": operator.floordiv,  # The loops only use this on coordinates.
    "USub": strict(operator.neg),
    "Not": strict(operator.not_),
    "abs": strict(abs),
    "least": strict(min),
    "greatest": strict(max),
    "is_missing": lambda cell: OVERFLOW if cell == OVERFLOW else int(cell == MISSING),
    "fill": lambda cell, fallback: fallback if cell == MISSING else cell,
    "choose": lambda test, yes, no: test if test in (MISSING, OVERFLOW) else (yes if test else no)(),
}
# Each form has how tightly it binds, and how tightly each of its operands has to.
IF, OR, AND, NOT, COMPARISON, SUM, PRODUCT, MINUS, CALL = range(9)
LEVELS = {"or": OR, "and": AND, "+": SUM, "-": SUM, "*": PRODUCT, "/": PRODUCT}
FORMS = [
    (f"{{}} {symbol} {{}}", name, level, [level + (level == COMPARISON), level + 1])
    for symbol, name, _ in INFIX + INFIX[:4] * 2
    for level in [LEVELS.get(symbol, COMPARISON)]
] + [
    ("-{}", "USub", MINUS, [MINUS]),
    ("not {}", "Not", NOT, [NOT]),
    ("abs({})", "abs", CALL, [IF]),
    ("is_missing({})", "is_missing", CALL, [IF]),
    ("least({}, {})", "least", CALL, [IF, IF]),
    ("greatest({}, {})", "greatest", CALL, [IF, IF]),
    ("fill({}, {})", "fill", CALL, [IF, IF]),
]
NAMES = ["a", "b", "c", "d", "u", "x", "x_", "y1", "mean", "by", "range", "lambda", "None", "iffy", "order"]
NAMES += ["spread", "blend"]


def nearest(at, side):
    return min(max(at, 0), side - 1)


def shape_of(grid):
    return len(grid[0]), len(grid)


def cell_of(grid, x, y, is_nearest=False):
    if is_nearest:
        return grid[nearest(y, len(grid))][nearest(x, len(grid[0]))]
    return grid[y][x] if 0 <= y < len(grid) and 0 <= x < len(grid[0]) else MISSING


# These return a formula's text, and a function that gives its value at a cell.
def any_read(grids):
    name, grid = random.choice(list(grids.items()))
    if random.random() < 0.3:
        return name, lambda x, y: grid[y][x]
    left, top = (random.choice([-9, -2, -1, -1, -1, 0, 0, 0, 0, 1, 1, 2, 7]) for _ in "xy")
    edge = random.choice(["", ", nearest"])
    if random.random() < 0.4:
        return f"{name}[{left}, {top}{edge}]", lambda x, y: cell_of(grid, x + left, y + top, edge)
    right, bottom = left + random.randrange(4), top + random.randrange(3)
    offsets = [(u, v) for u in range(left, right + 1) for v in range(top, bottom + 1)]
    function = random.choice(list(REDUCERS))
    text = f"{function}({name}[{left}..{right}, {top}..{bottom}{edge}])"
    return text, lambda x, y: REDUCERS[function](cell_of(grid, x + u, y + v, edge) for u, v in offsets)


def any_block(grids, width, height):
    name, grid = random.choice(list(grids.items()))
    function = random.choice(list(REDUCERS))
    offsets = [(u, v) for u in range(width) for v in range(height)]
    return f"{function}({name} by {width}x{height})", lambda x, y: REDUCERS[function](
        cell_of(grid, x * width + u, y * height + v) for u, v in offsets
    )


def any_refinement(grids, width, height):
    name, grid = random.choice(list(grids.items()))
    if random.random() < 0.4:
        return f"spread({name} by {width}x{height})", lambda x, y: grid[y // height][x // width]

    def value(x, y):
        near = [(x // width + u, y // height + v) for u in range(-2, 3) for v in range(-2, 3)]
        return blend(x, y, width, height, {place: cell_of(grid, *place) for place in near})

    return f"blend({name} by {width}x{height})", value


def any_divisor(number):
    return random.choice([each for each in range(1, number + 1) if number % each == 0] + [number])


def divides(fine, coarse):
    return coarse[0] % fine[0] == coarse[1] % fine[1] == 0


def any_formula(read, depth, level=IF, may_be_constant=False):
    """The text has parentheses where it binds less tightly than `level`, and seldom elsewhere."""
    if may_be_constant and random.random() < 0.3:
        constant = random.choice([0, 1, -3, 40, 30_000_000, MISSING])
        return str(constant), lambda x, y: constant
    if depth == 0 or random.random() < 0.25:
        return read()
    form, name, own_level, levels = random.choice(FORMS)
    if random.random() < 0.15:
        form, name, own_level, levels = "if {} then {} else {}", "choose", IF, [IF] * 3
    texts, values = zip(*(any_formula(read, depth - 1, each, i > 0) for i, each in enumerate(levels)))
    text = form.format(*texts)
    if own_level < level or random.random() < 0.1:
        text = f"({text})"
    if name == "choose":
        return text, lambda x, y: FUNCTIONS[name](values[0](x, y), *(partial(f, x, y) for f in values[1:]))
    return text, lambda x, y: FUNCTIONS[name](*(f(x, y) for f in values))


# How a stage's scale is drawn from an earlier one's.
Move = Enum("Move", "STAY COARSEN REFINE")


class Plain:
    """A kind of program, which has no `spread` or `blend`."""

    max_grid_side = 12
    min_stages = 1
    block_odds = 0.25
    max_block_side = 3

    def any_move(self, scale, is_output):
        """Returns a move from this scale, and the scale that it leads to."""
        if random.random() < self.block_odds:
            return Move.COARSEN, tuple(side * random.randint(1, self.max_block_side) for side in scale)
        return Move.STAY, scale

    def any_operand(self, grids_by_scale, move, scale):
        if move is Move.STAY:
            return any_read(dict(list(grids_by_scale[scale].items())[-3:]))
        # Blocks of different sizes may lead to the same scale.
        finer = random.choice([each for each in grids_by_scale if divides(each, scale)])
        return any_block(grids_by_scale[finer], scale[0] // finer[0], scale[1] // finer[1])


class Refining(Plain):
    """The kind that has those too. It has more and larger blocks, so that there's something to refine."""

    max_grid_side = 20
    min_stages = 2
    block_odds = 0.7
    max_block_side = 4

    def any_move(self, scale, is_output):
        if scale != (1, 1) and (is_output or random.random() < 0.5):
            return Move.REFINE, tuple(side // any_divisor(side) for side in scale)
        return super().any_move(scale, is_output)

    def any_operand(self, grids_by_scale, move, scale):
        coarser = [each for each in grids_by_scale if divides(scale, each)]
        if coarser and random.random() < (0.7 if move is Move.REFINE else 0.2):
            coarse = random.choice(coarser)
            return any_refinement(grids_by_scale[coarse], coarse[0] // scale[0], coarse[1] // scale[1])
        if move is Move.REFINE and scale in grids_by_scale:
            return any_read(grids_by_scale[scale])
        return super().any_operand(grids_by_scale, move, scale)


def any_program(kind, inputs, names):
    """Returns the file's text, its output, and the scale of each of its grids."""
    # Each of these has the grids that one formula may read together, the newest last.
    grids_by_scale, undeclared = {(1, 1): {}}, list(inputs)
    lines, scale = [], (1, 1)
    input_width, input_height = shape_of(next(iter(inputs.values())))
    for name in names:
        if not lines or (undeclared and random.random() < 0.7):
            count = random.randint(1, len(undeclared))
            declared, undeclared = undeclared[:count], undeclared[count:]
            lines.append("input " + ", ".join(declared))
            grids_by_scale[1, 1] |= {each: inputs[each] for each in declared}
        if name != names[-1] and random.random() < 0.15:
            scale = random.choice(list(grids_by_scale))
        move, scale = kind.any_move(scale, is_output=name == names[-1])
        width, height = -(-input_width // scale[0]), -(-input_height // scale[1])
        read = partial(kind.any_operand, grids_by_scale, move, scale)

        # A stage whose cells are all alike would hide a read of the wrong one, so try for variety.
        for _ in range(10):
            text, value = any_formula(read, random.choice([2, 2, 3]))
            output = [[value(x, y) for x in range(width)] for y in range(height)]
            if len({cell for row in output for cell in row}) > 3:
                break
        lines.append(f"{name} = {text}")
        grids_by_scale.setdefault(scale, {})[name] = output
    lines[-1:-1] = [f"input {name}" for name in undeclared]
    return "\n".join(lines), output, {name: scale for scale, grids in grids_by_scale.items() for name in grids}


class CellArithmetic(ast.NodeTransformer):
    """Turns the operators of the printed loops into calls of FUNCTIONS."""

    def call(self, name, *operands):
        # No stage's name has a space, so none can hide these.
        return ast.Call(ast.Name(f"cell {name}", ast.Load()), list(operands), [])

    def visit(self, node):
        self.generic_visit(node)
        if isinstance(node, ast.BinOp):
            return self.call(type(node.op).__name__, node.left, node.right)
        if isinstance(node, ast.UnaryOp):
            return self.call(type(node.op).__name__, node.operand)
        if isinstance(node, ast.Compare):
            return self.call(type(node.ops[0]).__name__, node.left, *node.comparators)
        if isinstance(node, ast.BoolOp):
            result = node.values[0]
            for operand in node.values[1:]:
                result = self.call(type(node.op).__name__, result, operand)
            return result
        if isinstance(node, ast.IfExp):
            no_arguments = ast.arguments([], [], None, [], [], None, [])
            branches = (ast.Lambda(no_arguments, branch) for branch in (node.body, node.orelse))
            return self.call("choose", node.test, *branches)
        return node


class Buffer(dict):
    def __init__(self, width, height):
        self.width, self.height = width, height

    def __setitem__(self, place, cell):
        left, top = next(iter(self), place)
        assert 0 <= place[0] - left < self.width and 0 <= place[1] - top < self.height
        super().__setitem__(place, cell)


def loops_in(plan):
    return plan.split("\n\n", 3)[3]


def stage_rows(plan):
    return [line.split() for line in plan.split("\n\n")[1].splitlines()[1:]]


def estimate_in(plan):
    return int(re.search(r"at most ([\d,]+) bytes", plan)[1].replace(",", ""))


def run_printed_loops(plan, inputs, chunk=(1, 1)):
    """Returns the output, and the most bytes that were held at once."""
    stored, stored_chunks, peaks = {}, set(), []

    def store(tile):
        chunks = {(x // chunk[0], y // chunk[1]) for x, y in tile}
        assert stored_chunks.isdisjoint(chunks), plan
        stored_chunks.update(chunks)
        stored.update(tile)

    def buffer(width, height):
        held = [b.width * b.height for b in names.values() if isinstance(b, Buffer)]
        peaks.append(4 * (sum(held) + width * height))
        return Buffer(width, height)

    def blend_of_just_what_is_read(x, y, width, height, coarse):
        assert weights_of(x, y, width, height, coarse).keys() == coarse.keys()
        return blend(x, y, width, height, coarse)

    names = {f"cell {name}": function for name, function in FUNCTIONS.items()}
    names |= {name: FUNCTIONS[name] for name in ["abs", "is_missing", "fill", "least", "greatest"]}
    names |= REDUCERS | {
        "missing": MISSING,
        "nearest": nearest,
        "blend": blend_of_just_what_is_read,
        "buffer": buffer,
        "tiles": lambda side, step: [(at, min(at + step, side)) for at in range(0, side, step)],
        "clip": lambda start, end, side: range(max(start, 0), min(end, side)),
        "load": lambda name, x, y: inputs[name][y][x],
        "store": store,
    }
    tree = ast.fix_missing_locations(CellArithmetic().visit(ast.parse(loops_in(plan))))
    exec(compile(tree, "loops", "exec"), names)
    width, height = (side + 1 for side in max(stored))
    return [[stored[x, y] for x in range(width)] for y in range(height)], max(peaks)


def tiles(*arguments):
    return subprocess.run([os.environ["PROGRAM"], *arguments], capture_output=True, text=True)


def write(name, text):
    with open(name, "w") as file:
        file.write(text)


def grid_text(grid):
    return "".join(" ".join(map(str, row)) + "\n" for row in grid).replace(MISSING, ".")


def grain_of(plan, scales):
    """The grain of the stages that a plan lists, the last of which is the output."""
    used = [scales[name] for name, *_ in stage_rows(plan)]
    return tuple(math.lcm(*sides) // sides[-1] for sides in zip(*used))


def border_warnings(plan, scales):
    """The warnings that a plan calls for. With no borders, a buffer has just what's under the tile."""
    tile = sides_of(re.search(r" of (\d+x\d+)\.\n", plan)[1])
    rows = stage_rows(plan)
    for name, grid, _, _, _, _, buffer, *_ in reversed(rows):
        if buffer == "inlined":
            continue
        axes = zip(tile, scales[rows[-1][0]], scales[name], sides_of(grid))
        under = math.prod(min(math.ceil(Fraction(side * out, own)), limit) for side, out, own, limit in axes)
        ratio = Fraction(math.prod(sides_of(buffer)), under)
        if ratio > 10:
            advice = "a larger tile or --inline may be faster"
            return [f"borders make the buffer of `{name}` {int(ratio):,} times as large; {advice}"]
    return []


def border_warnings_in(result):
    return re.findall(r"^tiles: warning: (borders .*)", result.stderr, re.MULTILINE)


def sides_of(shape):
    return [int(side) for side in shape.split("x")]


def shape_text(sides):
    return "{}x{}".format(*sides)


@dataclass
class Case:
    """A job, with the model's output for it."""

    seed: int
    inputs: dict
    formulas: str
    output: list
    scales: dict
    tile: tuple
    chunk: tuple
    options: list  # These are all but the budget.

    def write_files(self):
        write("formulas", self.formulas)
        for name, grid in self.inputs.items():
            write(name, grid_text(grid))

    def plan(self):
        size = shape_text(shape_of(next(iter(self.inputs.values()))))
        return tiles("plan", "formulas", size, "--budget", "1MB", *self.options)

    def run(self, budget):
        return tiles("run", "formulas", *self.inputs, "--budget", str(budget), *self.options)

    def whole(self):
        return tiles("whole", "formulas", *self.inputs)

    def overflows(self):
        return [(x, y) for y, row in enumerate(self.output) for x, cell in enumerate(row) if cell == OVERFLOW]


def any_shape(max_side):
    return random.randint(1, max_side), random.randint(1, max_side)


def any_case(seed, kind, is_aligned=False):
    """Draws a case, and writes its files over those of the last one."""
    random.seed(seed)
    width, height = any_shape(kind.max_grid_side)
    choices = [MISSING] * 20 + list(range(-99, 100))
    if seed % 4 == 0:
        choices += [LIMIT, -LIMIT, LIMIT - 1, LIMIT // 2, 46_341] * 4
    names = random.sample(NAMES, 8)
    inputs = {name: [random.choices(choices, k=width) for _ in range(height)] for name in names[:3]}
    stage_names = names[3:][: random.randint(kind.min_stages, 5)]
    formulas, output, scales = any_program(kind, inputs, stage_names)

    tile, chunk = any_shape(5), (1, 1)
    options = ["--tile", shape_text(tile)]
    if is_aligned:
        chunk = any_shape(5)
        options += ["--align", shape_text(chunk)]
    case = Case(seed, inputs, formulas, output, scales, tile, chunk, options)
    case.write_files()

    # Only a stage that the output uses may be placed, and a plan lists those.
    for name, *_ in stage_rows(case.plan().stdout)[:-1]:
        if name not in inputs:
            case.options += random.choices([[], ["--inline", name], ["--buffer", name]], [4, 1, 1])[0]
    return case


def check_answer(case, result):
    if overflows := case.overflows():
        assert (result.returncode, result.stdout) == (1, "")
        assert "the output at x = {}, y = {} ".format(*overflows[0]) in result.stderr
    else:
        assert result.returncode == 0
        assert grid_text(row.split() for row in result.stdout.splitlines()) == grid_text(case.output)


def check_loops(case, plan):
    assert run_printed_loops(plan, case.inputs, case.chunk) == (case.output, estimate_in(plan))


def check_whole(case):
    result = case.whole()
    check_answer(case, result)
    assert border_warnings_in(result) == []


def check_run(case, budget, warnings):
    result = case.run(budget)
    check_answer(case, result)
    assert border_warnings_in(result) == warnings


def check_refusal(case, budget):
    result = case.run(budget)
    assert result.returncode == 3
    assert border_warnings_in(result) == []


def check_stated_grain(plan, grain):
    stated = re.findall(r"The grain is (\d+x\d+)", plan)
    assert stated == ([] if grain == (1, 1) else [shape_text(grain)])


def check_stated_chunk(plan, chunk):
    stated = re.findall(r"\nTiles are aligned to (\d+x\d+)\.\n\n", plan)
    assert stated == ([] if chunk == (1, 1) else [shape_text(chunk)])


def check_rounding(case, plan, grain):
    axes = zip(case.tile, map(math.lcm, grain, case.chunk), shape_of(case.output))
    tile = (min(side + -side % step, limit) for side, step, limit in axes)
    assert f" of {shape_text(tile)}.\n" in plan


@dataclass
class Coverage:
    """How many cases had each of the things that only some do."""

    overflows: int = 0
    coarse_grains: int = 0
    border_warnings: int = 0


def check_case(case, coverage):
    planned = case.plan()
    plan = planned.stdout
    grain, warnings = grain_of(plan, case.scales), border_warnings(plan, case.scales)
    assert border_warnings_in(planned) == warnings
    check_stated_grain(plan, grain)
    check_stated_chunk(plan, case.chunk)
    check_rounding(case, plan, grain)
    check_loops(case, plan)
    check_whole(case)
    check_run(case, estimate_in(plan), warnings)
    check_refusal(case, estimate_in(plan) - 1)

    coverage.overflows += bool(case.overflows())
    coverage.coarse_grains += grain != (1, 1)
    coverage.border_warnings += bool(warnings)


def check_cases(cases):
    coverage = Coverage()
    for case in cases:
        try:
            check_case(case, coverage)
        except Exception as error:
            context = f"seed {case.seed}, {case.options}\n{case.formulas}\n{case.plan().stdout}"
            raise AssertionError(context) from error
    return coverage


# The loops for this have every word that loops can have. {0} is an input, {1} is buffered and {2} is
# inlined, and each is in scope for all of those words.
EVERY_WORD = """
    input {0}
    {1} = abs({0}[1, 1, nearest]) + is_missing({0}[-1, 1])
    {2} = fill({1}[1, 0], 3) - least({1}, {0})
    coarse = sum({0} by 2)
    out = if not {2} > 5 or {0} and 1 then greatest(mean({1}[-1..1, 0, nearest]), sum({2}[0, 0..1]))
        else min({0}[0..1, 0]) * max({1}[0, -1..0]) + count({2}[0, 0]) + fill(missing, 1)
        + blend(coarse by 2) - spread(coarse by 2)
"""


def check_names():
    """Whatever a stage is called, the printed loops are Python's syntax, and give the same."""
    grid = [[3, MISSING, -8, 20], [0, 7, 1, MISSING], [-2, 9, 4, 6]]

    def planned(*names):
        write("formulas", EVERY_WORD.format(*names))
        options = ["--budget", "1MB", "--tile", "2", "--buffer", names[1], "--inline", names[2]]
        plan = tiles("plan", "formulas", "4x3", *options).stdout
        return plan, run_printed_loops(plan, {names[0]: grid})

    plan, expected = planned("a", "b", "c")
    words = {*re.findall(r"\b[a-z]\w*", loops_in(plan)), *keyword.kwlist, *keyword.softkwlist}
    words -= {"out", "coarse", "if", "else", "and", "or", "not", "missing"}
    for word in sorted(words) + ["__debug", "__debug__"]:
        alike = [word, word + "_", word + "__"]
        for first in range(3):
            plan, result = planned(*alike[first:], *alike[:first])
            assert result == expected, plan


check_names()
plain = check_cases(any_case(seed, Plain()) for seed in range(600))
refined = check_cases(any_case(seed, Refining()) for seed in range(600, 1000))
aligned = check_cases(
    any_case(seed, Refining() if seed % 3 else Plain(), is_aligned=True) for seed in range(1000, 1240)
)

assert 30 < plain.overflows < 200, f"{plain.overflows} outputs overflow, so one kind of run is hardly tried"
assert refined.coarse_grains > 150, f"only {refined.coarse_grains} programs have a grain of more than a cell"
assert aligned.coarse_grains > 50, f"only {aligned.coarse_grains} aligned programs have a grain of more than a cell"
warning_count = plain.border_warnings + refined.border_warnings
assert warning_count > 30, f"only {warning_count} plans get a warning about their borders"
