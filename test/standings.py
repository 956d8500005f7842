#!/usr/bin/env python3
"""Compares the built program's standings with a plain model, on random events and large ones.

The model takes its totals and subtotals from the program's breakdowns, which model.py checks.
"""
import os
import random
import re
import subprocess
from collections import namedtuple
from fractions import Fraction

Card = namedtuple("Card", "text total subtotal")
Cut = namedtuple("Cut", "segment place sum")

# With the first set, ties are everywhere. The second has sums that are less than a hundredth apart.
MARK_SETS = [["0", "1"], ["-1", "0", "1/3", "0.333", "0.334", "0.005", "1"]]

# Each spelling of a name stands for the first in its row. Some rows differ only by an accent.
SPELLINGS = [
    ["Ayşe Yılmaz", "Ayşe YILMAZ", "AYŞE Yilmaz"],
    ["Ayse Yılmaz", "AYSE YILMAZ"],
    ["Can Çelik", "Can ÇELİK", "CAN ÇELIK"],
    ["Νίκος Παππάς", "Νίκος ΠΑΠΠΑΣ", "ΝΙΚΟΣ ΠΑΠΠΑΣ"],
    ["Μάιος", "ΜΑΪΟΣ", "μαιος"],
    ["Léa", "LÉA", "léa"],
    ["Lea", "LEA", "lea"],
    ["skater 1", "SKATER 1", "Skater 1"],
    ["skater 2", "SKATER 2", "Skater 2"],
]
SPELLINGS_OF = {row[0]: row for row in SPELLINGS}
NAME_OF = {spelling: row[0] for row in SPELLINGS for spelling in row}


def run(*arguments):
    return subprocess.run([os.environ["PROGRAM"], *arguments], capture_output=True, encoding="utf-8")


def write(path, lines):
    with open(path, "w", encoding="utf-8") as file:
        file.writelines(f"{line}\n" for line in lines)


def positions(keys):
    """A higher key is better."""
    return {name: 1 + sum(other > key for other in keys.values()) for name, key in keys.items()}


def read_cards(files, tie_break):
    """Returns each competitor's Card, or None if their breakdown has no total."""
    cards = {}
    for block in run(*files).stdout.split("\n\n"):
        text = re.search(r"Total: (no score|[-\d./]+)", block)[1]
        found = tie_break and re.search(rf"{tie_break.title()} subtotal.* (\S+)\n", block)
        name = NAME_OF[block.splitlines()[0]]
        cards[name] = None if text == "no score" else Card(text, Fraction(text), Fraction(found[1] if found else 0))
    return cards


class Event:
    def __init__(self, has_deductions):
        self.has_deductions = has_deductions
        self.files, self.spellings, self.cards, self.ranks, self.cuts = [], {}, [], [], {}

    def add_segment(self, rng, names):
        """Writes a random segment's files, and returns the competitors' lines, in lists."""
        tie_break = rng.choice([None, "element", "component"])
        advance = rng.choice([None, rng.randint(1, 8)])
        rules = ["drop lowest: 0", "drop highest: 0", "element Jump: multiplier 1", "component Style: multiplier 1"]
        rules += [f"round {step}: floor" for step in ["element subtotal", "total"] if rng.random() < 0.3]
        rules += [f"tie-break: {tie_break}"] * bool(tie_break) + [f"advance: {advance}"] * bool(advance)
        marks, routines = rng.choice(MARK_SETS), []
        for name in names:
            spelling = rng.choice(SPELLINGS_OF[name])
            self.spellings.setdefault(name, spelling)
            items = ["element Jump"] * rng.randrange(3) + ["component Style"] * (rng.random() < 0.95)
            routines.append([f"competitor: {spelling}"] + [f"{item}: {rng.choice(marks)}" for item in items])
            if self.has_deductions:
                amounts = [mark for mark in rng.choices(marks, k=2) if Fraction(mark) > 0]
                routines[-1] += [f"deduction Fall: {amount}" for amount in amounts]
        self.files += [f"rules{len(self.cards)}", f"marks{len(self.cards)}"]
        write(self.files[-2], rules)
        write(self.files[-1], sum(routines, []))

        cards = read_cards(self.files[-2:], tie_break)
        self.cards.append(cards)
        self.ranks.append(positions({name: (card.total, card.subtotal) for name, card in cards.items() if card}))
        for name, place in self.places().items():
            if advance and place > advance:
                self.cuts[name] = Cut(len(self.cards), place, self.sums()[name])
        return routines

    def sums(self):
        left = [name for name in self.spellings if name not in self.cuts]
        complete = [name for name in left if all(cards.get(name) for cards in self.cards)]
        return {name: sum(cards[name].total for cards in self.cards) for name in complete}

    def places(self):
        sums = self.sums()
        return positions({name: (sums[name], [-ranks[name] for ranks in self.ranks[::-1]]) for name in sums})

    def note(self, name):
        if name in self.cuts:
            return f"cut after segment {self.cuts[name].segment}"
        for number, cards in enumerate(self.cards, 1):
            if not cards.get(name):
                return f"no total in segment {number}" if name in cards else f"not in segment {number}"
        sums, places = self.sums(), self.places()
        return "tie-break" * any(sums[other] == sums[name] and places[other] != places[name] for other in sums)

    def rows(self):
        """Returns the rows in order, each with its sum as a number."""
        places = self.places() | {name: cut.place for name, cut in self.cuts.items()}
        sums = self.sums() | {name: cut.sum for name, cut in self.cuts.items()}
        rows = []
        for name in sorted(self.spellings, key=lambda name: places.get(name, float("inf"))):
            row = [str(places.get(name, "-")), self.spellings[name]]
            for cards, ranks in zip(self.cards, self.ranks):
                row.append("-" if name not in cards else cards[name].text if cards[name] else "no score")
                row.append(str(ranks.get(name, "-")))
            rows.append(row + [sums.get(name, "no score"), self.note(name)])
        return rows


def read_rows(table):
    """Splits the table at its headings' edges, so a cell that's out of line is misread."""
    headings, *lines = table.splitlines()
    rights = [match.end() for match in re.finditer(r"Score \d+|Rank \d+|Total", headings)]
    rows = []
    for line in lines:
        assert line == line.rstrip(), line
        numbers = [line[:right].split("  ")[-1].lstrip() for right in rights]
        numbers[-1] = numbers[-1] if numbers[-1] == "no score" else Fraction(numbers[-1])
        name = line[headings.index("Competitor") :].split("  ")[0]
        rows.append([line.split("  ")[0], name, *numbers, line[headings.index("Note") :]])
    return rows


def check_fairness(rows):
    """Checks what would wrong a skater, without using the model."""
    placed = [(int(row[0]), sum(cell != "-" for cell in row[2:-2:2]), row[-2]) for row in rows if row[0] != "-"]
    for place, skated, total in placed:
        for other_place, other_skated, other_total in placed:
            if (skated, total) > (other_skated, other_total):
                assert place < other_place, rows


def check(seed, has_deductions=False):
    rng, event, routines = random.Random(seed), Event(has_deductions), []
    for _ in range(rng.randint(1, 4)):
        names = [name for name in SPELLINGS_OF if name not in event.cuts]
        names = [name for name in names if rng.random() < 0.93] or names
        routines.append(event.add_segment(rng, rng.sample(names, len(names))))

    outcome = run("--standings", *event.files)
    rows = read_rows(outcome.stdout)
    assert rows == event.rows(), f"seed {seed}:\n{outcome.stdout}{event.rows()}"
    check_fairness(rows)
    unplaced = sum(row[0] == "-" for row in rows)
    subject = "1 competitor has" if unplaced == 1 else f"{unplaced} competitors have"
    ending = (1, f"panelscore: {subject} no place\n") if unplaced else (0, "")
    assert (outcome.returncode, outcome.stderr) == ending, (seed, outcome.stderr)

    # Reordering the competitors changes nothing but the order of rows and the spelling of names.
    for path, listed in zip(event.files[1::2], routines):
        write(path, sum(rng.sample(listed, len(listed)), []))
    again = read_rows(run("--standings", *event.files).stdout)
    by_name = [{NAME_OF[row[1]]: row[:1] + row[2:] for row in table} for table in [rows, again]]
    assert by_name[0] == by_name[1], seed

    for name, cut in list(event.cuts.items())[:1]:
        spelling = rng.choice(SPELLINGS_OF[name])
        write("late", ["competitor: Someone Else", f"competitor: {spelling}"])
        refused = run("--standings", *event.files, "rules0", "late")
        message = f"panelscore: late:2: '{spelling}' was cut after segment {cut.segment}\n"
        assert (refused.returncode, refused.stdout, refused.stderr) == (2, "", message), seed


def check_large(competitor_count, segment_count):
    """Everyone is level with one other, and the last segment cuts half of them."""
    rules = ["drop lowest: 0", "drop highest: 0", "component Style: multiplier 1", "tie-break: component"]
    write("rules", rules + [f"advance: {competitor_count}"])
    write("last", rules + [f"advance: {competitor_count // 2}"])
    marks = [f"competitor: {index}\ncomponent Style: -{index // 2}/7" for index in range(competitor_count)]
    files = []
    for number in range(1, segment_count + 1):
        files += ["rules" if number < segment_count else "last", f"marks{number}"]
        write(files[-1], marks)
    outcome = run("--standings", *files)
    lines = outcome.stdout.splitlines()[1:]
    assert outcome.returncode == 0 and len(lines) == competitor_count, outcome.stderr
    for index, line in enumerate(lines):
        assert line.split()[:2] == [str(index // 2 * 2 + 1), str(index)], line
        assert line.endswith(f"cut after segment {segment_count}") == (index >= competitor_count // 2), line


for seed in range(400):
    check(seed)
for seed in range(400, 550):
    check(seed, has_deductions=True)

# Nothing limits the input's size, so these go far past a real event in each direction.
check_large(competitor_count=20_000, segment_count=2)
check_large(competitor_count=40, segment_count=500)
