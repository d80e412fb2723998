#!/usr/bin/env python3
# Drafts a made-up text the size of a whole Torah, and measures the printed guide from scratch.
import os
import random
import re
import subprocess
import time
from collections import namedtuple
from decimal import ROUND_HALF_UP, Decimal

ALPHABET = "אבגדהוזחטיכלמנסעפצקרשת"
FREQUENCY = [27, 16, 2, 7, 28, 31, 2, 7, 2, 32, 12, 22, 25, 14, 2, 11, 5, 4, 5, 18, 16, 18]
WIDTH = {letter: Decimal("1.6" if letter in "וזינ" else "3.35") for letter in ALPHABET}
WIDEST = {letter: Decimal(8) if letter in "דהלרת" else WIDTH[letter] for letter in ALPHABET}
COLUMN, LINES, SPACE, GAP = 130, 42, Decimal("1.6"), 30
NARROW = 125, 120, 115
WORDS = 80_000
UNSTRETCHED = "יה"

rng = random.Random(1)
words = []
for _ in range(WORDS):
    prefix = "ו" if rng.random() < 0.12 else ""
    words.append(prefix + "".join(rng.choices(ALPHABET, FREQUENCY, k=rng.randint(2, 5))))
heads = {0, 19_800, 26_100, 43_900, 60_500, 78_400}
# An open gap a few words before a head leaves a line that can't be filled, and is rightly refused.
places = [at for at in range(WORDS - 1) if not any(0 < head - at < 100 for head in heads)]
gaps = {at: rng.choice("פס") for at in rng.sample(places, 670)}
gaps.update({at: "book" for at in (20_600, 37_300, 49_200, 65_700)})

RULES = f"""
column-width {COLUMN}
column-lines {LINES}
space {SPACE}
gap פ line-end {GAP}
gap פ blank-lines 1
gap book blank-lines 4
unstretched {UNSTRETCHED}
columns-begin-with ו
end-on-last-line
margin 25
gutter 45
columns-per-sheet 3 to 8
""" + "".join(f"letter {letter} {WIDTH[letter]} to {WIDEST[letter]}\n" for letter in ALPHABET)


def run(heads, sheets, largest=None, more=""):
    size = f"{GAP} to {largest}" if largest else GAP
    with open("rules", "w", encoding="utf-8") as file:
        file.write(RULES + more + f"gap ס inside {size}\ngap ס indent {size}\n")
        file.write("".join(f"sheet {width}\n" for width in sheets))
    with open("text", "w", encoding="utf-8") as file:
        for at, word in enumerate(words):
            head = "{head} " if at in heads else ""
            gap = f" {{{gaps[at]}}}" if at in gaps else ""
            file.write(f"{head}{word}{gap}\n")
    start = time.time()
    command = [os.environ["PROGRAM"], "rules", "text", "--letters"]
    result = subprocess.run(command, capture_output=True, encoding="utf-8")
    print(f"exit code {result.returncode} after {time.time() - start:.1f} s")
    return result


# `number` is the line's in its column, `cells` are the rest of what comes before its text, `parts`
# are its words and blanks, and `widened` are the letters that are listed under it. `width` is
# what its column's heading says.
Row = namedtuple("Row", "number cells parts widened width")


def read_rows(guide):
    rows = []
    for line in guide.replace("\u200f", "").splitlines():
        if match := re.fullmatch(r"Column \d+(?:, narrowed to (\S+))?", line):
            width = Decimal(match[1] or COLUMN)
        elif match := re.fullmatch(r" *(\d+) (.*)\| (.*)", line):
            rows.append(Row(int(match[1]), match[2].replace(",", "").split(), match[3].split(), [], width))
        elif match := re.fullmatch(r" +word (\d+), letter (\d+) \((.)\) from (\S+) to (\S+)", line):
            assert Decimal(match[4]) == WIDTH[match[3]], line
            rows[-1].widened.append((int(match[1]), int(match[2]), match[3], Decimal(match[5])))
    return rows


def words_on(row):
    return [part for part in row.parts if part[0] != "["]


def widening(row):
    return sum((to - WIDTH[letter] for _, _, letter, to in row.widened), Decimal(0))


def check_widths(row):
    parts, on_line = row.parts, words_on(row)
    width = sum(Decimal(part[1:-1]) for part in parts if part[0] == "[")
    width += sum(WIDTH[letter] for letter in "".join(on_line))
    width += SPACE * sum(a[0] != "[" and b[0] != "[" for a, b in zip(parts, parts[1:]))
    for word, place, letter, to in row.widened:
        assert on_line[word - 1][place - 1] == letter and WIDTH[letter] < to <= WIDEST[letter]
        assert UNSTRETCHED not in on_line[word - 1]
    assert width + widening(row) == row.width, parts


def check_gap(kind, between):
    """`between` has the blanks from one word to the next, with / for each new line."""
    shape = "".join("/" if each == "/" else "_" for each in between)
    if kind is None:
        assert shape in ("", "/"), between
    elif kind == "book":
        assert shape.lstrip("_") == "/_/_/_/_/", between
    elif kind == "ס":
        assert shape in ("_", "/_", "_/_") and between[-1] >= GAP, between
    elif shape == "_/":
        assert between[0] >= GAP, between
    else:
        assert shape == "/_/" or (shape == "_/_/" and between[0] < GAP), between


def check_lines(rows):
    assert len(rows) % LINES == 0 and rows[-1].parts[0][0] != "["
    at, between = 0, []
    for index, row in enumerate(rows):
        assert row.number == index % LINES + 1
        check_widths(row)
        opens_column = row.number == 1
        for part in row.parts:
            if part[0] == "[":
                between.append(Decimal(part[1:-1]))
                continue
            assert part == words[at]
            check_gap(gaps.get(at - 1), between)
            assert opens_column if at in heads else not opens_column or part[0] == "ו"
            at, between, opens_column = at + 1, [], False
        assert not opens_column
        between.append("/")
    assert at == WORDS


def check_largest(rows, largest):
    """A closed gap is any blank with a word after it. Returns how many lines with one are widened."""
    widened = 0
    for row in rows:
        closed = [Decimal(part[1:-1]) for part in row.parts[:-1] if part[0] == "["]
        assert all(size == largest if row.widened else size <= largest for size in closed), row
        widened += bool(closed and row.widened)
    return widened


def gap_note(kind, is_inside, next_row):
    if kind == "book":
        return ["{book}", "blank-lines"]
    if kind == "ס":
        return ["{ס}", "inside"] if is_inside else ["{ס}", "indent", "(fallback)"]
    return ["{פ}", "line-end"] if words_on(next_row) else ["{פ}", "blank-lines", "(fallback)"]


def pick(row, widen_by):
    """The letters that should share a line's widening, each as (word, place, allowance)."""
    letters = [
        (word, place, WIDEST[letter] - WIDTH[letter])
        for word, text in enumerate(words_on(row), 1) if UNSTRETCHED not in text
        for place, letter in enumerate(text, 1) if WIDEST[letter] > WIDTH[letter]
    ]
    count = max(int(widening(row) // widen_by), 1) if widen_by else len(letters)
    while sum(allowance for _, _, allowance in letters[-count:]) < widening(row):
        count += 1
    return letters[-count:]


def check_notes(rows, guide, widen_by=None):
    """Works out the figures and notes beside each line, and the summary, from the lines alone."""
    at, notes, full = 0, [], {}
    for index, row in enumerate(rows):
        places = range(at, at + len(words_on(row)))
        at = places.stop
        notes.append(["head"] if heads.intersection(places) else [])
        for place in filter(gaps.__contains__, places):
            notes[-1] += gap_note(gaps[place], place < at - 1, rows[index + 1])
        if row.widened or (words_on(row) == row.parts and at - 1 not in gaps and at < WORDS):
            full[index] = widening(row)

    for index, row in enumerate(rows):
        top = index - index % LINES
        column = [full[each] for each in range(top, top + LINES) if each in full]
        figures = [f"{full[index]:.2f}"] if index in full else []
        if row.widened:
            picked = pick(row, widen_by)
            share = 100 * full[index] / sum(allowance for _, _, allowance in picked)
            figures.append(f"{share.quantize(1, ROUND_HALF_UP)}%")
            if widen_by:
                assert [each[:2] for each in row.widened] == [each[:2] for each in picked], row
                notes[index] += ["last", str(len(picked))]
        marks = {min(column): ["tightest"], max(column): ["loosest"]} if len(set(column)) > 1 else {}
        assert row.cells == figures + notes[index] + marks.get(full.get(index), []), row

    assert guide.startswith(f"Draft for review: {sum(map(len, words)):,} letters, {WORDS:,} words, ")
    for label, extreme in ("Tightest", min(full.values())), ("Loosest", max(full.values())):
        first, *ties = [index for index in full if full[index] == extreme]
        others = f" (and {len(ties)} other line{'s' * (len(ties) > 1)})" if ties else ""
        place = f"column {first // LINES + 1}, line {first % LINES + 1}"
        assert f"\n{label}: {place}{others}, widened by {extreme:.2f}.\n" in guide


def check_sheets(guide, sheets):
    heading = r"Sheet (\d+) is number (\d+) in your list, (\S+) wide. It has (\d+) columns?, with (\S+) to spare"
    printed, used = guide.split("\n\nSheet ")[1:], set()
    for at, text in enumerate(printed):
        order, number, width, columns, spare = map(Decimal, re.match(heading, f"Sheet {text}").groups())
        assert order == at + 1 and number not in used and width == sheets[int(number) - 1]
        assert columns == text.count("\nColumn ") and (3 if order < len(printed) else 1) <= columns <= 8
        at_usual_width = width - 2 * 25 - columns * COLUMN - (columns - 1) * 45
        saved = sum(COLUMN - Decimal(each) for each in re.findall(r"narrowed to (\S+)", text))
        assert at_usual_width >= 0 and spare == at_usual_width + saved
        used.add(number)
    numbers = [int(number) for number in re.findall(r"\nColumn (\d+)", guide)]
    assert numbers == list(range(1, len(numbers) + 1))


def check_narrowed(rows, guide, step):
    """Returns how many columns are narrowed."""
    widths = [row.width for row in rows[::LINES]]
    assert set(widths) <= {COLUMN, *NARROW}
    assert all(abs(a - b) <= step for a, b in zip(widths, widths[1:])), widths
    narrowed = sum(width < COLUMN for width in widths)
    assert guide.splitlines()[1] == f"Narrowed: {narrowed} column{'s' * (narrowed > 1)}."
    return narrowed


# The first is too narrow for three columns, and the last could hold more than eight.
plenty = [529, 530, 720, 2000] * 20
for largest in None, 45:
    drafted = run(heads, plenty, largest)
    assert drafted.returncode == 0, drafted.stderr
    print(drafted.stdout[:drafted.stdout.index("Lengths")], end="")
    rows = read_rows(drafted.stdout)
    check_lines(rows)
    assert (check_largest(rows, largest or COLUMN) > 0) == (largest is not None)
    check_notes(rows, drafted.stdout)
    check_sheets(drafted.stdout, plenty)

# Only the widened letters change. A letter may gain 4.65, so at 5 more have to be picked.
for widen_by in 2, 5:
    few = run(heads, plenty, 45, f"widen-by {widen_by}\n")
    assert few.returncode == 0, few.stderr
    few_rows = read_rows(few.stdout)
    check_lines(few_rows)
    check_notes(few_rows, few.stdout, widen_by)
    assert [(row.parts, widening(row)) for row in few_rows] == [(row.parts, widening(row)) for row in rows]
    headings = r"\n(?:Sheet|Column) .*"
    assert re.findall(headings, few.stdout) == re.findall(headings, drafted.stdout)

# Narrow widths that aren't needed change nothing.
narrow = f"narrow-widths {' '.join(map(str, NARROW))}\n"
assert run(heads, plenty, 45, narrow).stdout == drafted.stdout

# This head is too near the one before it for a column of the usual width.
heads.add(60_840)
assert "(word 60841," in run(heads, plenty, 45).stderr
counts = []
for more, step in ("", COLUMN), ("width-step 5\n", 5), ("width-step 5\nnarrow-freely\n", 5):
    drafted = run(heads, plenty, 45, narrow + more)
    assert drafted.returncode == 0, drafted.stderr
    rows = read_rows(drafted.stdout)
    check_lines(rows)
    check_largest(rows, 45)
    check_notes(rows, drafted.stdout)
    check_sheets(drafted.stdout, plenty)
    counts.append(check_narrowed(rows, drafted.stdout, step))
assert 1 == counts[0] == counts[1] < counts[2], counts
heads.remove(60_840)

crowded = run(heads | {78_420}, plenty)
assert crowded.returncode == 1 and crowded.stdout == "", crowded.stderr
assert "the column opening at" in crowded.stderr and "(word 78421," in crowded.stderr, crowded.stderr

short = run(heads, [720] * 40)
assert short.returncode == 1 and short.stdout == "", short.stderr
assert "isn't enough parchment" in short.stderr and "hold 160" in short.stderr, short.stderr

# Twelve letters that can't widen are too few for a line, and leave no room for the next word.
words[79_001:79_003] = ["ש" * 12, "ש" * 38]
gaps.update({79_000: "פ", 79_002: "פ"})
cramped = run(heads, plenty)
assert cramped.returncode == 1 and cramped.stdout == "", cramped.stderr
assert re.search(r"the gap {פ} after \S+ \(word 79001,.*starting at \S+ \(word 79002,", cramped.stderr), cramped.stderr
