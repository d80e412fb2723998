#!/usr/bin/env python3
# Drafts a made-up text the size of a whole Torah, and measures the printed guide from scratch.
import os
import random
import re
import subprocess
import time
from collections import namedtuple
from dataclasses import dataclass, replace
from decimal import ROUND_HALF_UP, Decimal

ALPHABET = "אבגדהוזחטיכלמנסעפצקרשת"
FREQUENCY = [27, 16, 2, 7, 28, 31, 2, 7, 2, 32, 12, 22, 25, 14, 2, 11, 5, 4, 5, 18, 16, 18]
WIDTH = {letter: Decimal("1.6" if letter in "וזינ" else "3.35") for letter in ALPHABET}
WIDEST = {letter: Decimal(8) if letter in "דהלרת" else WIDTH[letter] for letter in ALPHABET}
COLUMN, LINES, SPACE = 130, 42, Decimal("1.6")
NARROW = 125, 120, 115
LEAST_GAP, LARGEST_GAP = 30, 45
MARGIN, GUTTER = 25, 45
FEWEST_COLUMNS, MOST_COLUMNS = 3, 8
WORDS = 80_000
UNSTRETCHED = "יה"

RULES = f"""
column-width {COLUMN}
column-lines {LINES}
space {SPACE}
gap פ line-end {LEAST_GAP}
gap פ blank-lines 1
gap book blank-lines 4
unstretched {UNSTRETCHED}
columns-begin-with ו
end-on-last-line
margin {MARGIN}
gutter {GUTTER}
columns-per-sheet {FEWEST_COLUMNS} to {MOST_COLUMNS}
""" + "".join(f"letter {letter} {WIDTH[letter]} to {WIDEST[letter]}\n" for letter in ALPHABET)


@dataclass(frozen=True)
class Scroll:
    """A text, and the settings that it adds to RULES. Each scenario makes its own with `replace`."""
    words: tuple
    heads: frozenset  # places in `words`
    gaps: dict  # each gap's name, by the place of the word before it
    sheets: tuple
    largest_gap: int = None
    widen_by: int = None
    narrow_widths: tuple = ()
    width_step: int = None
    narrows_freely: bool = False

    def rules_file(self):
        lines = []
        if self.widen_by:
            lines.append(f"widen-by {self.widen_by}")
        if self.narrow_widths:
            lines.append(f"narrow-widths {' '.join(map(str, self.narrow_widths))}")
        if self.width_step is not None:
            lines.append(f"width-step {self.width_step}")
        if self.narrows_freely:
            lines.append("narrow-freely")
        size = f"{LEAST_GAP} to {self.largest_gap}" if self.largest_gap else LEAST_GAP
        lines += [f"gap ס inside {size}", f"gap ס indent {size}"]
        lines += [f"sheet {width}" for width in self.sheets]
        return RULES + "".join(f"{line}\n" for line in lines)

    def text_file(self):
        lines = []
        for at, word in enumerate(self.words):
            head = "{head} " if at in self.heads else ""
            gap = f" {{{self.gaps[at]}}}" if at in self.gaps else ""
            lines.append(f"{head}{word}{gap}\n")
        return "".join(lines)


def made_up_torah():
    rng = random.Random(1)
    words = []
    for _ in range(WORDS):
        prefix = "ו" if rng.random() < 0.12 else ""
        words.append(prefix + "".join(rng.choices(ALPHABET, FREQUENCY, k=rng.randint(2, 5))))
    heads = {0, 19_800, 26_100, 43_900, 60_500, 78_400}
    # An open gap a few words before a head leaves a line that can't be filled, and is rightly refused.
    places = [at for at in range(WORDS - 1) if not any(0 < head - at < 100 for head in heads)]
    gaps = {at: rng.choice("פס") for at in rng.sample(places, 670)}
    gaps.update({at: "book" for at in (20_600, 37_300, 49_200, 65_700)})
    # The first sheet is too small for three columns, and the last could hold more than eight.
    return Scroll(tuple(words), frozenset(heads), gaps, sheets=(529, 530, 720, 2000) * 20)


def run(scroll):
    for name, contents in ("rules", scroll.rules_file()), ("text", scroll.text_file()):
        with open(name, "w", encoding="utf-8") as file:
            file.write(contents)
    start = time.time()
    command = [os.environ["PROGRAM"], "rules", "text", "--letters"]
    result = subprocess.run(command, capture_output=True, encoding="utf-8")
    print(f"exit code {result.returncode} after {time.time() - start:.1f} s")
    return result


# `number` is the line's in its column, `cells` are the rest of what comes before its text, `parts`
# are its words and blanks, and `widened` are the letters that are listed under it. `width` is
# what its column's heading says.
Row = namedtuple("Row", "number cells parts widened width")


def read_rows(guide):
    rows = []
    for line in guide.replace("\u200f", "").splitlines():
        if match := re.fullmatch(r"Column \d+(?:, narrowed to (\S+))?", line):
            width = Decimal(match[1] or COLUMN)
        elif match := re.fullmatch(r" *(\d+) (.*)\| (.*)", line):
            rows.append(Row(int(match[1]), match[2].replace(",", "").split(), match[3].split(), [], width))
        elif match := re.fullmatch(r" +word (\d+), letter (\d+) \((.)\) from (\S+) to (\S+)", line):
            assert Decimal(match[4]) == WIDTH[match[3]], line
            rows[-1].widened.append((int(match[1]), int(match[2]), match[3], Decimal(match[5])))
    return rows


def words_on(row):
    return [part for part in row.parts if part[0] != "["]


def widening(row):
    return sum((to - WIDTH[letter] for _, _, letter, to in row.widened), Decimal(0))


def check_widths(row):
    parts, on_line = row.parts, words_on(row)
    width = sum(Decimal(part[1:-1]) for part in parts if part[0] == "[")
    width += sum(WIDTH[letter] for letter in "".join(on_line))
    width += SPACE * sum(a[0] != "[" and b[0] != "[" for a, b in zip(parts, parts[1:]))
    for word, place, letter, to in row.widened:
        assert on_line[word - 1][place - 1] == letter and WIDTH[letter] < to <= WIDEST[letter]
        assert UNSTRETCHED not in on_line[word - 1]
    assert width + widening(row) == row.width, parts


def check_gap(kind, between):
    """`between` has the blanks from one word to the next, with / for each new line."""
    shape = "".join("/" if each == "/" else "_" for each in between)
    if kind is None:
        assert shape in ("", "/"), between
    elif kind == "book":
        assert shape.lstrip("_") == "/_/_/_/_/", between
    elif kind == "ס":
        assert shape in ("_", "/_", "_/_") and between[-1] >= LEAST_GAP, between
    elif shape == "_/":
        assert between[0] >= LEAST_GAP, between
    else:
        assert shape == "/_/" or (shape == "_/_/" and between[0] < LEAST_GAP), between


def check_lines(scroll, rows):
    assert len(rows) % LINES == 0 and rows[-1].parts[0][0] != "["
    at, between = 0, []
    for index, row in enumerate(rows):
        assert row.number == index % LINES + 1
        check_widths(row)
        opens_column = row.number == 1
        for part in row.parts:
            if part[0] == "[":
                between.append(Decimal(part[1:-1]))
                continue
            assert part == scroll.words[at]
            check_gap(scroll.gaps.get(at - 1), between)
            assert opens_column if at in scroll.heads else not opens_column or part[0] == "ו"
            at, between, opens_column = at + 1, [], False
        assert not opens_column
        between.append("/")
    assert at == WORDS


def closed_gaps(row):
    """A closed gap is any blank with a word after it."""
    return [Decimal(part[1:-1]) for part in row.parts[:-1] if part[0] == "["]


def check_largest_gap(scroll, rows):
    largest = scroll.largest_gap or COLUMN
    for row in rows:
        assert all(size == largest if row.widened else size <= largest for size in closed_gaps(row)), row


def gap_note(kind, is_inside, next_row):
    if kind == "book":
        return ["{book}", "blank-lines"]
    if kind == "ס":
        return ["{ס}", "inside"] if is_inside else ["{ס}", "indent", "(fallback)"]
    return ["{פ}", "line-end"] if words_on(next_row) else ["{פ}", "blank-lines", "(fallback)"]


def pick(row, widen_by):
    """The letters that should share a line's widening, each as (word, place, allowance)."""
    letters = [
        (word, place, WIDEST[letter] - WIDTH[letter])
        for word, text in enumerate(words_on(row), 1) if UNSTRETCHED not in text
        for place, letter in enumerate(text, 1) if WIDEST[letter] > WIDTH[letter]
    ]
    count = max(int(widening(row) // widen_by), 1) if widen_by else len(letters)
    while sum(allowance for _, _, allowance in letters[-count:]) < widening(row):
        count += 1
    return letters[-count:]


def check_notes(scroll, rows, guide):
    """Works out the figures and notes beside each line, and the summary, from the lines alone."""
    at, notes, full = 0, [], {}
    for index, row in enumerate(rows):
        places = range(at, at + len(words_on(row)))
        at = places.stop
        notes.append(["head"] if scroll.heads.intersection(places) else [])
        for place in filter(scroll.gaps.__contains__, places):
            notes[-1] += gap_note(scroll.gaps[place], place < at - 1, rows[index + 1])
        if row.widened or (words_on(row) == row.parts and at - 1 not in scroll.gaps and at < WORDS):
            full[index] = widening(row)

    for index, row in enumerate(rows):
        top = index - index % LINES
        column = [full[each] for each in range(top, top + LINES) if each in full]
        figures = [f"{full[index]:.2f}"] if index in full else []
        if row.widened:
            picked = pick(row, scroll.widen_by)
            share = 100 * full[index] / sum(allowance for _, _, allowance in picked)
            figures.append(f"{share.quantize(1, ROUND_HALF_UP)}%")
            if scroll.widen_by:
                assert [each[:2] for each in row.widened] == [each[:2] for each in picked], row
                notes[index] += ["last", str(len(picked))]
        marks = {min(column): ["tightest"], max(column): ["loosest"]} if len(set(column)) > 1 else {}
        assert row.cells == figures + notes[index] + marks.get(full.get(index), []), row

    assert guide.startswith(f"Draft for review: {sum(map(len, scroll.words)):,} letters, {WORDS:,} words, ")
    for label, extreme in ("Tightest", min(full.values())), ("Loosest", max(full.values())):
        first, *ties = [index for index in full if full[index] == extreme]
        others = f" (and {len(ties)} other line{'s' * (len(ties) > 1)})" if ties else ""
        place = f"column {first // LINES + 1}, line {first % LINES + 1}"
        assert f"\n{label}: {place}{others}, widened by {extreme:.2f}.\n" in guide


def check_sheets(scroll, guide):
    heading = r"Sheet (\d+) is number (\d+) in your list, (\S+) wide. It has (\d+) columns?, with (\S+) to spare"
    printed, used = guide.split("\n\nSheet ")[1:], set()
    for at, text in enumerate(printed):
        order, number, width, columns, spare = map(Decimal, re.match(heading, f"Sheet {text}").groups())
        assert order == at + 1 and number not in used and width == scroll.sheets[int(number) - 1]
        assert columns == text.count("\nColumn ")
        assert (FEWEST_COLUMNS if order < len(printed) else 1) <= columns <= MOST_COLUMNS
        at_usual_width = width - 2 * MARGIN - columns * COLUMN - (columns - 1) * GUTTER
        saved = sum(COLUMN - Decimal(each) for each in re.findall(r"narrowed to (\S+)", text))
        assert at_usual_width >= 0 and spare == at_usual_width + saved
        used.add(number)
    numbers = [int(number) for number in re.findall(r"\nColumn (\d+)", guide)]
    assert numbers == list(range(1, len(numbers) + 1))


def narrowed_columns(rows):
    return sum(row.width < COLUMN for row in rows[::LINES])


def check_columns(scroll, rows, guide):
    widths = [row.width for row in rows[::LINES]]
    assert set(widths) <= {COLUMN, *scroll.narrow_widths}
    if scroll.width_step is not None:
        assert all(abs(a - b) <= scroll.width_step for a, b in zip(widths, widths[1:])), widths
    if narrowed := narrowed_columns(rows):
        assert guide.splitlines()[1] == f"Narrowed: {narrowed} column{'s' * (narrowed > 1)}."
    else:
        assert "Narrowed:" not in guide


Draft = namedtuple("Draft", "guide rows")


def checked_draft(scroll):
    """Drafts a scroll, and puts its guide through every check."""
    result = run(scroll)
    assert result.returncode == 0, result.stderr
    guide, rows = result.stdout, read_rows(result.stdout)
    check_lines(scroll, rows)
    check_largest_gap(scroll, rows)
    check_notes(scroll, rows, guide)
    check_sheets(scroll, guide)
    check_columns(scroll, rows, guide)
    return Draft(guide, rows)


def refusal(scroll):
    """The message for a scroll that has to be refused."""
    result = run(scroll)
    assert result.returncode == 1 and result.stdout == "", result.stderr
    return result.stderr


def letters_widen_beside_a_gap_only_if_it_has_a_largest_size(torah):
    for largest in None, LARGEST_GAP:
        rows = checked_draft(replace(torah, largest_gap=largest)).rows
        assert any(row.widened and closed_gaps(row) for row in rows) == (largest is not None)


def widen_by_changes_only_which_letters_are_widened(torah):
    def outline(widen_by):
        guide, rows = checked_draft(replace(torah, largest_gap=LARGEST_GAP, widen_by=widen_by))
        return [(row.parts, widening(row)) for row in rows], re.findall(r"\n(?:Sheet|Column) .*", guide)

    # A letter may gain 4.65, so at 5 more have to be picked.
    assert outline(None) == outline(2) == outline(5)


def narrow_widths_that_are_not_needed_change_nothing(torah):
    usual = replace(torah, largest_gap=LARGEST_GAP)
    assert checked_draft(replace(usual, narrow_widths=NARROW)).guide == run(usual).stdout


def a_column_is_narrowed_to_meet_a_head(torah):
    # This head is too near the one before it for a column of the usual width.
    crowded = replace(torah, heads=torah.heads | {60_840}, largest_gap=LARGEST_GAP)
    message = refusal(crowded)
    assert "(word 60841," in message, message

    any_step = replace(crowded, narrow_widths=NARROW)
    stepped = replace(any_step, width_step=5)
    freely = replace(stepped, narrows_freely=True)
    counts = [narrowed_columns(checked_draft(scroll).rows) for scroll in (any_step, stepped, freely)]
    assert 1 == counts[0] == counts[1] < counts[2], counts


def a_head_that_cannot_be_met_is_named(torah):
    message = refusal(replace(torah, heads=torah.heads | {78_420}))
    assert "the column opening at" in message and "(word 78421," in message, message


def too_little_parchment_is_named(torah):
    message = refusal(replace(torah, sheets=(720,) * 40))
    assert "isn't enough parchment" in message and "hold 160" in message, message


def a_gap_that_leaves_an_unfillable_line_is_named(torah):
    # Twelve letters that can't widen are too few for a line, and leave no room for the next word.
    words = torah.words[:79_001] + ("ש" * 12, "ש" * 38) + torah.words[79_003:]
    message = refusal(replace(torah, words=words, gaps={**torah.gaps, 79_000: "פ", 79_002: "פ"}))
    assert re.search(r"the gap {פ} after \S+ \(word 79001,.*starting at \S+ \(word 79002,", message), message


SCENARIOS = [
    letters_widen_beside_a_gap_only_if_it_has_a_largest_size,
    widen_by_changes_only_which_letters_are_widened,
    narrow_widths_that_are_not_needed_change_nothing,
    a_column_is_narrowed_to_meet_a_head,
    a_head_that_cannot_be_met_is_named,
    too_little_parchment_is_named,
    a_gap_that_leaves_an_unfillable_line_is_named,
]

if __name__ == "__main__":
    for scenario in SCENARIOS:
        print(scenario.__name__)
        scenario(made_up_torah())
