#!/usr/bin/env python3
"""Compares the built program's breakdowns and refusals with a plain model, on random and large competitions."""
import math
import os
import random
import re
import subprocess
import sys
from collections.abc import Callable, Sequence
from dataclasses import dataclass
from fractions import Fraction
from functools import partial

sys.set_int_max_str_digits(0)

KINDS = ["element", "component"]
STEPS = [f"{kind} {stage}" for kind in KINDS for stage in ["mean", "product", "score", "subtotal"]]
STEPS.append("total")

# Each of these picks between the two neighboring counts of hundredths.
DIRECTIONS = {
    "away-from-zero": lambda pair: max(pair, key=abs),
    "toward-zero": lambda pair: min(pair, key=abs),
    "ceiling": max,
    "floor": min,
    "even": lambda pair: min(pair, key=lambda count: count % 2),
}
MODES = [f"half-{way}" for way in DIRECTIONS] + [way for way in DIRECTIONS if way != "even"]

# These are few, so that judges often tie, and they often lead to exact halves.
NUMBERS = "-5 -1 -0.125 -0.005 0 0.5 1/2 1 1.005 2/3 -4/7 8.25 9.75 10".split()


def short_number(rng):
    return rng.choice(NUMBERS)


def long_number(rng, max_digits=60):
    """Returns a whole number, a decimal or a fraction. It may have needless zeros or a plus sign."""

    def digits():
        return "".join(rng.choices(rng.choice(["0123456789", "09"]), k=rng.randint(1, max_digits)))

    ending = rng.choice(["", f".{digits()}", f".{digits()}", f"/{digits()}{rng.randint(1, 9)}"])
    return rng.choice(["", "-", "+"]) + digits() + ending


def huge_number(rng):
    """These often pass 5,000 digits, where the big-number library's parser stops by default."""
    return long_number(rng, max_digits=6000)


def near_miss(rng):
    """Returns a hair more or less than a short number, so that a late digit decides a tie or a half."""
    hair = Fraction(rng.choice([-1, 0, 1]), rng.choice([3, 10]) ** rng.randint(15, 80))
    return written(Fraction(short_number(rng)) + hair)


def word_edge(rng):
    """Returns a number whose parts are close to the limits of a machine's integers and floats."""

    def edge():
        return 2 ** rng.choice([31, 32, 53, 63, 64, 127, 128]) + rng.randint(-2, 2)

    return rng.choice(["", "-"]) + rng.choice([f"{edge()}", f"{edge()}/{edge()}", f"6/{edge()}"])


def any_number(rng):
    return rng.choice([short_number, long_number, near_miss, word_edge])(rng)


def is_mixed_number(first, second):
    return bool(re.fullmatch(r"[+-]?\d+", first) and re.fullmatch(r"\d+/\d+", second)) and Fraction(second) < 1


def typed(marks):
    """Returns the words for these marks, with a plus sign wherever two could be taken for one."""
    return [f"+{mark}" if is_mixed_number(before, mark) else mark for before, mark in zip([""] + marks, marks)]


def rounded(value, mode):
    exact = value * 100
    pair = [math.floor(exact), math.ceil(exact)]
    if mode.startswith("half-") and exact.denominator != 2:
        return Fraction(min(pair, key=lambda count: abs(count - exact)), 100)
    return Fraction(DIRECTIONS[mode.removeprefix("half-")](pair), 100)


def decimal(count, places):
    """Writes a count of units that each stand for 1 in the last place."""
    whole, part = divmod(abs(count), 10**places)
    return ("-" if count < 0 else "") + str(whole) + (f".{part:0{places}}" if places else "")


def written(value, min_places=2):
    """Returns the one way that a breakdown may write this value."""
    rest, places = value.denominator, 0
    while (factor := math.gcd(rest, 10)) > 1:
        rest, places = rest // factor, places + 1
    if rest > 1:
        return f"{value.numerator}/{value.denominator}"
    places = max(places, min_places)
    return decimal(int(value * 10**places), places)


def preview(value):
    """Returns the words that follow a total whose decimal never ends."""
    if "/" not in written(value):
        return ""
    return f" ({'-' if value < 0 else ''}{decimal(int(abs(value) * 10000), 4)}...)"


@dataclass(kw_only=True)
class Case:
    """How to make one random competition. Each count or size is drawn from the choices given here."""

    seed: int
    draw: Callable  # returns the text of a random number
    competitor_count: int = 4
    element_counts: Sequence[int] = range(4)
    panel_sizes: Sequence[int] = (0, 2, 3, 4) + (5, 6, 7, 8, 9) * 3
    deduction_counts: Sequence[int] = (0,)
    has_checks: bool = False  # The rulebook may have `judges` and `range` lines.
    has_mark_slip: bool = False
    has_deduction_slips: bool = False


@dataclass
class Deduction:
    items_above: int
    name: str
    colon: str  # with any space after it
    amount: str

    def line(self):
        return f"deduction {self.name}{self.colon}{self.amount}"

    def looks_like_time(self):
        return bool(re.search(r"[0-9]:[0-9]", self.line()))

    def is_allowed(self):
        return Fraction(self.amount) > 0 and not self.looks_like_time()


@dataclass
class Routine:
    """One competitor's lines. Each list is in the order of the file."""

    items: list[tuple[str, list[str]]]  # each item's name and marks
    deductions: list[Deduction]


def random_routine(rng, case):
    names = rng.choices(["Jump", "Spin"], k=rng.choice(case.element_counts)) + ["Skills", "Style"]
    if case.competitor_count > 1 and rng.random() < 0.1:  # A line goes missing.
        names.remove(rng.choice(names))
    rng.shuffle(names)
    panels = [[case.draw(rng) for _ in range(rng.choice(case.panel_sizes))] for _ in names]
    return Routine(items=list(zip(names, panels)), deductions=[])


def random_deduction(rng, case, items_above):
    """A slip is an amount that's zero or below, or a colon that's between digits."""
    amount = case.draw(rng)
    while Fraction(amount) <= 0 and not (case.has_deduction_slips and rng.random() < 0.1):
        amount = case.draw(rng)
    name, colon = rng.choice(["Fall", "Time violation", "Jump", "Fall at 2"]), rng.choice([": ", ":"])
    deduction = Deduction(items_above, name, colon, amount)
    if deduction.looks_like_time() and not case.has_deduction_slips:
        deduction.colon = ": "
    return deduction


class Competition:
    def __init__(self, case):
        rng, draw = random.Random(case.seed), case.draw
        self.lowest, self.highest = rng.randrange(3), rng.randrange(3)
        self.modes = {step: rng.choice(MODES) for step in STEPS if rng.random() < 0.4}
        self.rules = {  # (kind, multiplier, base)
            "Jump": ("element", draw(rng), draw(rng)),
            "Spin": ("element", draw(rng), None),
            "Skills": ("component", draw(rng), None),
            "Style": ("component", draw(rng), None),
        }
        self.routines = [random_routine(rng, case) for _ in range(case.competitor_count)]
        self.judges = None
        self.ranges = {}  # (low, high, step) for each kind
        if case.has_checks:
            self.add_checks(rng)
        if case.has_mark_slip:
            self.make_mark_slip(rng)
        self.add_deductions(rng, case)

    def all_items(self):
        return [item for routine in self.routines for item in routine.items]

    def add_deductions(self, rng, case):
        for routine in self.routines:
            count = rng.choice(case.deduction_counts)
            positions = sorted(rng.randint(0, len(routine.items)) for _ in range(count))
            routine.deductions = [random_deduction(rng, case, position) for position in positions]

    def add_checks(self, rng):
        """States a panel's size and ranges that all of the marks fit, with dashes for absent judges."""
        lines = self.all_items()
        if rng.random() < 0.7:
            self.judges = max(len(marks) for _, marks in lines) + rng.randint(1, 2)
            for _, marks in lines:
                while len(marks) < self.judges:
                    marks.insert(rng.randint(0, len(marks)), "-")
        for kind in KINDS:
            given = [mark for name, marks in lines if self.rules[name][0] == kind for mark in marks]
            values = {Fraction(mark) for mark in given if mark != "-"}
            if values and rng.random() < 0.7:
                low = min(values)
                step = Fraction(1, math.lcm(*((value - low).denominator for value in values)))
                self.ranges[kind] = (low, max(values), rng.choice([None, step, step]))

    def make_mark_slip(self, rng):
        """Changes one line of marks, in a way that the rulebook may or may not rule out."""
        name, marks = rng.choice(self.all_items())
        low, high, step = self.ranges.get(self.rules[name][0], (0, 0, None))
        nudge = rng.choice([step or 1, Fraction(1, 10**70)]) * rng.choice([-1, 1])
        word = rng.choice(["-", written(Fraction(low + nudge)), written(Fraction(high + nudge))])
        at = rng.randint(0, len(marks))
        marks[at : at + rng.choice([0, 1, 1, 1])] = rng.choice([[], [word], [word], [word]])

    def allows(self, name, marks):
        if len(marks) != self.judges if self.judges else "-" in marks:
            return False
        if self.rules[name][0] not in self.ranges:
            return True
        low, high, step = self.ranges[self.rules[name][0]]
        values = [Fraction(mark) for mark in marks if mark != "-"]
        return all(low <= value <= high and (not step or (value - low) % step == 0) for value in values)

    def marks_lines(self):
        """Yields each line of the marks file, and whether it's allowed."""
        for index, routine in enumerate(self.routines):
            yield f"competitor: Skater {index}", True
            lines = [
                (" ".join([f"{self.rules[name][0]} {name}:", *typed(marks)]), self.allows(name, marks))
                for name, marks in routine.items
            ]
            for deduction in reversed(routine.deductions):
                lines.insert(deduction.items_above, (deduction.line(), deduction.is_allowed()))
            yield from lines

    def first_refused_line(self):
        for line_number, (_, is_allowed) in enumerate(self.marks_lines(), 1):
            if not is_allowed:
                return line_number
        return None

    def write_files(self):
        with open("rulebook", "w") as file:
            if self.judges:
                print(f"judges: {self.judges}", file=file)
            for kind, (low, high, step) in self.ranges.items():
                print(f"range {kind}: {low} to {high}", f"step {step}" if step else "", file=file)
            print(f"drop lowest: {self.lowest}\ndrop highest: {self.highest}", file=file)
            for name, (kind, multiplier, base) in self.rules.items():
                print(f"{kind} {name}: multiplier {multiplier}", f"base {base}" if base else "", file=file)
            for step, mode in self.modes.items():
                print(f"round {step}: {mode}", file=file)
        with open("marks", "w") as file:
            for line, _ in self.marks_lines():
                print(line, file=file)

    def settle(self, step, exact, shown):
        """Returns the value that a step passes on, and adds the words for it to `shown`."""
        value = rounded(exact, self.modes[step]) if step in self.modes else exact
        shown += [written(value)] if value == exact else [written(exact), "->", written(value)]
        return value

    def score_item(self, name, marks, shown):
        kind, multiplier, base = self.rules[name]
        left = [Fraction(mark) for mark in marks]
        if len(left) <= self.lowest + self.highest:
            shown += [written(mark, 0) for mark in left] + ["no", "score"]
            return None
        low = [left.pop(left.index(min(left))) for _ in range(self.lowest)]
        high = [left.pop(left.index(max(left))) for _ in range(self.highest)]
        shown += [f"({written(mark, 0)})" for mark in low]
        shown += [written(mark, 0) for mark in sorted(left)]
        shown += [f"({written(mark, 0)})" for mark in reversed(high)]
        mean = self.settle(f"{kind} mean", sum(left) / len(left), shown)
        shown.append(written(Fraction(multiplier)))
        product = self.settle(f"{kind} product", mean * Fraction(multiplier), shown)
        shown += [written(Fraction(base))] if base else []
        return self.settle(f"{kind} score", product + Fraction(base or 0), shown)

    def breakdown(self, routine):
        """Returns the words of each line below the headings."""
        items = [(name, [mark for mark in marks if mark != "-"]) for name, marks in routine.items]
        items += [(name, []) for name in ["Skills", "Style"] if name not in dict(routine.items)]
        rows, explanations, subtotals = [], [], []
        for kind in KINDS:
            scores = []
            for name, marks in items:
                if self.rules[name][0] == kind:
                    rows.append([name])
                    scores.append(self.score_item(name, marks, rows[-1]))
                    if scores[-1] is None:
                        explanations.append(self.explanation(kind, name, len(marks)).split())
            if scores:
                rows.append([kind.title(), "subtotal"])
                if None in scores:
                    rows[-1] += ["no", "score"]
                else:
                    subtotals.append(self.settle(f"{kind} subtotal", sum(scores), rows[-1]))
        for deduction in routine.deductions:
            rows.append(f"Deduction for {deduction.name}: {written(-Fraction(deduction.amount))}".split())
        if explanations:
            return rows + explanations + [["Total:", "no", "score"]]
        exact = sum(subtotals) - sum(Fraction(deduction.amount) for deduction in routine.deductions)
        total = self.settle("total", exact, [])
        origin = "" if total == exact else f", rounded from {written(exact)}"
        return rows + [f"Total: {written(total)}{preview(total)}{origin}".split()]

    def explanation(self, kind, name, count):
        return (
            f"No score for {kind} {name}: it has {count} mark{'' if count == 1 else 's'}, and needs "
            f"{self.lowest + self.highest + 1} to leave one after dropping the {self.lowest} lowest "
            f"and {self.highest} highest."
        )


def check(case):
    competition = Competition(case)
    competition.write_files()
    run = subprocess.run([os.environ["PROGRAM"], "rulebook", "marks"], capture_output=True, text=True)
    if line_number := competition.first_refused_line():
        assert (run.returncode, run.stdout) == (2, ""), case
        assert run.stderr.startswith(f"panelscore: marks:{line_number}: "), (case, run.stderr)
        return
    blocks = run.stdout.split("\n\n")
    assert len(blocks) == case.competitor_count, (case, run.stderr)
    unscored = 0
    for index, (block, routine) in enumerate(zip(blocks, competition.routines)):
        name, _headings, *lines = block.splitlines()
        assert name == f"Skater {index}", (case, name)
        expected = competition.breakdown(routine)
        assert [line.split() for line in lines] == expected, f"{case}:\n{block}\n{expected}"
        unscored += expected[-1] == ["Total:", "no", "score"]
    subject = "1 competitor has" if unscored == 1 else f"{unscored} competitors have"
    ending = (1, f"panelscore: {subject} no total\n") if unscored else (0, "")
    assert (run.returncode, run.stderr) == ending, (case, run.returncode, run.stderr)


for draw, runs in [(short_number, 300), (long_number, 60), (near_miss, 60), (word_edge, 60), (any_number, 60)]:
    for seed in range(runs):
        check(Case(seed=seed, draw=draw))
        check(Case(seed=seed, draw=draw, has_checks=True, has_mark_slip=seed % 3 > 0))

        # With deductions, half of the rulebooks have checks, and half of those meet both kinds of slip.
        check(
            Case(
                seed=seed,
                draw=draw,
                deduction_counts=range(4),
                has_checks=seed % 2 == 0,
                has_mark_slip=seed % 4 == 0,
                has_deduction_slips=seed % 4 == 0,
            )
        )

# Nothing limits the input's size, so these go far past a real competition in each direction.
check(Case(seed=1, draw=short_number, competitor_count=1000, element_counts=[12], panel_sizes=[9]))
solo = partial(Case, competitor_count=1)
check(solo(seed=2, draw=short_number, element_counts=[10_000], panel_sizes=range(5, 15)))
check(solo(seed=3, draw=short_number, element_counts=[1], panel_sizes=[20_000]))
check(solo(seed=4, draw=huge_number, element_counts=[2], panel_sizes=[5]))
check(solo(seed=5, draw=short_number, element_counts=[1], panel_sizes=[20_000], has_checks=True))
check(solo(seed=6, draw=short_number, element_counts=[1], panel_sizes=[5], deduction_counts=[20_000]))
check(solo(seed=7, draw=huge_number, element_counts=[0], panel_sizes=[5], deduction_counts=[2]))
