#!/usr/bin/env python3
# Drafts a made-up text the size of a whole Torah, and measures the printed guide from scratch.
import os
import random
import re
import subprocess
import time
from decimal import Decimal

ALPHABET = "אבגדהוזחטיכלמנסעפצקרשת"
FREQUENCY = [27, 16, 2, 7, 28, 31, 2, 7, 2, 32, 12, 22, 25, 14, 2, 11, 5, 4, 5, 18, 16, 18]
WIDTH = {letter: Decimal("1.6" if letter in "וזינ" else "3.35") for letter in ALPHABET}
WIDEST = {letter: Decimal(8) if letter in "דהלרת" else WIDTH[letter] for letter in ALPHABET}
COLUMN, LINES, SPACE, GAP = 130, 42, Decimal("1.6"), 30
WORDS = 80_000

rng = random.Random(1)
words = []
for _ in range(WORDS):
    prefix = "ו" if rng.random() < 0.12 else ""
    words.append(prefix + "".join(rng.choices(ALPHABET, FREQUENCY, k=rng.randint(2, 5))))
heads = {0, 19_800, 26_100, 43_900, 60_500, 78_400}
# An open gap a few words before a head leaves a line that can't be filled, and is rightly refused.
places = [at for at in range(WORDS - 1) if not any(0 < head - at < 100 for head in heads)]
gaps = {at: rng.choice("פס") for at in rng.sample(places, 670)}
gaps.update({at: "book" for at in (20_600, 37_300, 49_200, 65_700)})

RULES = f"""
column-width {COLUMN}
column-lines {LINES}
space {SPACE}
gap פ line-end {GAP}
gap פ blank-lines 1
gap ס inside {GAP}
gap ס indent {GAP}
gap book blank-lines 4
columns-begin-with ו
end-on-last-line
margin 25
gutter 45
columns-per-sheet 3 to 8
""" + "".join(f"letter {letter} {WIDTH[letter]} to {WIDEST[letter]}\n" for letter in ALPHABET)


def run(heads, sheets):
    with open("rules", "w", encoding="utf-8") as file:
        file.write(f"{RULES}sheet 720 x {sheets}\n")
    with open("text", "w", encoding="utf-8") as file:
        for at, word in enumerate(words):
            head = "{head} " if at in heads else ""
            gap = f" {{{gaps[at]}}}" if at in gaps else ""
            file.write(f"{head}{word}{gap}\n")
    start = time.time()
    command = [os.environ["PROGRAM"], "rules", "text", "--letters"]
    result = subprocess.run(command, capture_output=True, encoding="utf-8")
    print(f"exit code {result.returncode} after {time.time() - start:.1f} s")
    return result


def read_rows(guide):
    """Returns each line's number in its column, its words and blanks, and its widened letters."""
    rows = []
    for line in guide.replace("\u200f", "").splitlines():
        if match := re.fullmatch(r" *(\d+) .*\| (.*)", line):
            rows.append((int(match[1]), match[2].split(), []))
        elif match := re.fullmatch(r" +word (\d+), letter (\d+) \((.)\) from \S+ to (\S+)", line):
            rows[-1][2].append((int(match[1]), int(match[2]), match[3], Decimal(match[4])))
    return rows


def check_widths(parts, widened):
    on_line = [part for part in parts if part[0] != "["]
    width = sum(Decimal(part[1:-1]) for part in parts if part[0] == "[")
    width += sum(WIDTH[letter] for letter in "".join(on_line))
    width += SPACE * sum(a[0] != "[" and b[0] != "[" for a, b in zip(parts, parts[1:]))
    for word, place, letter, to in widened:
        assert on_line[word - 1][place - 1] == letter and WIDTH[letter] < to <= WIDEST[letter]
        width += to - WIDTH[letter]
    assert width == COLUMN, parts


def check_gap(kind, between):
    """`between` has the blanks from one word to the next, with / for each new line."""
    shape = "".join("/" if each == "/" else "_" for each in between)
    if kind is None:
        assert shape in ("", "/"), between
    elif kind == "book":
        assert shape.lstrip("_") == "/_/_/_/_/", between
    elif kind == "ס":
        assert shape in ("_", "/_", "_/_") and between[-1] >= GAP, between
    elif shape == "_/":
        assert between[0] >= GAP, between
    else:
        assert shape == "/_/" or (shape == "_/_/" and between[0] < GAP), between


def check_guide(guide):
    rows = read_rows(guide)
    assert len(rows) % LINES == 0 and rows[-1][1][0][0] != "["
    at, between = 0, []
    for index, (number, parts, widened) in enumerate(rows):
        assert number == index % LINES + 1
        check_widths(parts, widened)
        opens_column = number == 1
        for part in parts:
            if part[0] == "[":
                between.append(Decimal(part[1:-1]))
                continue
            assert part == words[at]
            check_gap(gaps.get(at - 1), between)
            assert opens_column if at in heads else not opens_column or part[0] == "ו"
            at, between, opens_column = at + 1, [], False
        assert not opens_column
        between.append("/")
    assert at == WORDS


drafted = run(heads, sheets=80)
assert drafted.returncode == 0, drafted.stderr
print(drafted.stdout[:drafted.stdout.index("Lengths")], end="")
check_guide(drafted.stdout)

crowded = run(heads | {78_420}, sheets=80)
assert crowded.returncode == 1 and crowded.stdout == "", crowded.stderr
assert "the column opening at" in crowded.stderr and "(word 78421," in crowded.stderr, crowded.stderr

short = run(heads, sheets=40)
assert short.returncode == 1 and short.stdout == "", short.stderr
assert "isn't enough parchment" in short.stderr and "hold 160" in short.stderr, short.stderr

# Twelve letters that can't widen are too few for a line, and leave no room for the next word.
words[79_001:79_003] = ["ש" * 12, "ש" * 38]
gaps.update({79_000: "פ", 79_002: "פ"})
cramped = run(heads, sheets=80)
assert cramped.returncode == 1 and cramped.stdout == "", cramped.stderr
assert re.search(r"the gap {פ} after \S+ \(word 79001,.*starting at \S+ \(word 79002,", cramped.stderr), cramped.stderr
