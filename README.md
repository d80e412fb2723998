# Scribe's Column Layout

This program drafts the line and column breaks for a handwritten scroll, such as a Torah. You give
it your text, your measured letter widths, your tradition's rules and the parchment that you have.
It weighs the whole passage at once, so that the lines come out even with no more stretching than
they need, and prints a guide for you to review. If your rules can't all be kept, it names one that
can't, and never relaxes it.

## Try it
Run these two commands in this folder. The first builds the program, and the second drafts the start
of Genesis from a sample scribe's rules.

    stet build -o tmp/scribe
    tmp/scribe examples/rules.txt examples/genesis.txt

```
Draft for review: 604 letters, 159 words, 18 lines, 2 columns, 1 sheet.
Tightest: column 1, line 1, widened by 1.00.
Loosest: column 1, line 7 (and 1 other line), widened by 17.80.
Lengths are in millimeters, and [9.00] is a blank of that width. "widen" is what a line's
letters gain in all, and "share" is how much of its allowance each of them uses.

Sheet 1 is number 1 in your list, 560.00 wide. It has 2 columns, with 205.00 to spare.

Column 1
line  widen  share  notes         | text
   1   1.00     2%  tightest      | בראשית ברא אלהים את השמים ואת הארץ והארץ היתה
   2  11.30    31%                | תהו ובהו וחשך על פני תהום ורוח אלהים מרחפת על
   3   3.50    12%                | פני המים ויאמר אלהים יהי אור ויהי אור וירא אלהים את
   4   8.50    29%                | האור כי טוב ויבדל אלהים בין האור ובין החשך ויקרא
   5   1.10     3%                | אלהים לאור יום ולחשך קרא לילה ויהי ערב ויהי בקר יום
   6                {פ} line-end  | אחד [119.80]
   7  17.80    60%  loosest       | ויאמר אלהים יהי רקיע בתוך המים ויהי מבדיל בין
   8  17.80    69%  loosest       | מים למים ויעש אלהים את הרקיע ויבדל בין המים
   9  12.90    32%                | אשר מתחת לרקיע ובין המים אשר מעל לרקיע ויהי
  10  12.30    47%                | כן ויקרא אלהים לרקיע שמים ויהי ערב ויהי בקר יום
  11                {פ} line-end  | שני [122.00]

Column 2
line  widen  share  notes     | text
   1   9.90    38%  head      | ויאמר אלהים יקוו המים מתחת השמים אל מקום אחד
   2   2.30     5%            | ותראה היבשה ויהי כן ויקרא אלהים ליבשה ארץ ולמקוה
   3   2.00     9%  tightest  | המים קרא ימים וירא אלהים כי טוב ויאמר אלהים תדשא
   4  10.40    31%  loosest   | הארץ דשא עשב מזריע זרע עץ פרי עשה פרי למינו
   5   4.50    12%            | אשר זרעו בו על הארץ ויהי כן ותוצא הארץ דשא עשב
   6   7.50    20%            | מזריע זרע למינהו ועץ עשה פרי אשר זרעו בו למינהו
   7                          | וירא אלהים כי טוב ויהי ערב ויהי בקר יום שלישי [20.00]
```

Each row of the guide is a line of the scroll.
- **widen** is how many millimeters the line's letters gain in all, so that it reaches the edge.
- A letter's **allowance** is the most that it may gain. One that's 3.3 mm wide, and may be widened
  to 7 mm, has an allowance of 3.7 mm. **share** is how much of its allowance each letter uses.
- A **gap** is the blank that's left between two sections. The note `{פ} line-end` gives a gap's name
  and the way that it's written, and `[119.80]` is the width of the blank.
- A **head** is a word that has to be the first in a column. Its line has the note `head`.
- **tightest** and **loosest** mark the lines of each column that are widened least and most.

Add `--letters` to the command to list each widened letter and its new width under its line.

To draft a scroll of your own, copy the sample's two files and change them.

## The text
[examples/genesis.txt](examples/genesis.txt) is a text file. Words are separated by spaces or new
lines. Put `{head}` before a word that must head a column. Put a gap's name in braces, such as `{פ}`,
between the two words that it separates. A letter that you haven't measured is an error, so remove
any vowel points first.

In both the text and the rules, a line that begins with `#` is a comment. The invisible direction and
byte-order marks that editors add are ignored.

## The rules
There's one setting on each line, as in [examples/rules.txt](examples/rules.txt). Lengths are in
millimeters, with up to two decimal places. You have to describe your columns, letters and sheets.
All the settings after those are optional.

### Columns and letters
| Setting | Meaning |
|-|-|
| `column-width 130` | This is the usual width of a column. |
| `column-lines 42` | Every column is ruled with this many lines. |
| `space 1.6` | This is the space between two words, which never stretches. |
| `letter א 3.6` | This letter never widens. |
| `letter ה 3.3 to 7` | This letter may widen, up to 7 mm in all. |

### Sheets
| Setting | Meaning |
|-|-|
| `sheet 720`, `sheet 560 x 2` | These are the widths of your sheets, in the order that you'd use them. `x 2` means that you have two. |
| `margin 25` | This much is left blank at each end of a sheet. |
| `gutter 45` | This much is left blank between two columns. |
| `columns-per-sheet 3 to 8` | A sheet has this many columns, though the scroll's last may have fewer. |

Each sheet is the first unused one in your list that holds either the fewest columns allowed or all
that are left, and it's filled. So a small sheet that was passed over can be the last.

### Section gaps
No tradition's gaps are built in. You choose each gap's name, and the forms in which it may be written.

| Setting | Meaning |
|-|-|
| `gap ס inside 30` | At least 30 mm is left between two words of one line. |
| `gap פ line-end 30` | At least 30 mm is left at the line's end, and the next line starts flush. |
| `gap ס indent 30` | The line ends there, and at least 30 mm is left at the start of the next. |
| `gap ס inside 30 to 45`, `gap ס indent 30 to 45` | The blank is also at most 45 mm. Without `to`, it has no largest size. |
| `gap book blank-lines 4` | The line ends there, and 4 whole lines are left blank. |

To give a gap several forms, list them in the order `inside`, `line-end`, and then `indent` or
`blank-lines`. A later form is a fallback, which is used only where the line has no room for the
earlier ones. Directly before a head, `inside` never has room.

### Widening
On a line that has to reach the edge, the gaps share the spare room equally, and its letters are
widened only once every gap on it is at its largest. The letters share the widening in proportion to
their allowances. Usually all of a line's letters that may widen take part.

| Setting | Meaning |
|-|-|
| `widen-by 2` | Only a line's last few letters widen, by about this much each. It has to be above 0. |

With `widen-by 2`, a line's widening is divided by 2 mm and rounded down, and that many of its last
letters that may widen are picked to share it. That's at least one, and all of them if there are too
few. If they can't hold it within their limits, the ones before them are picked too, until they can.
The line's notes count them, as in `last 3`, and its "share" goes by their allowances alone.

### Names that are never widened
| Setting | Meaning |
|-|-|
| `unstretched אלהי` | Nothing widens in a word that contains this name. |

No Name is built in. The sample's rules protect the words that contain אלהי or יהוה, and you must
list every other Name and form yourself.

A name that you list without marks, such as dots or vowel points, is found whatever marks the word
has. One that you list with marks is found where the word has those marks, even if it has others too.

A name is also found through composed letters, wide forms and ligatures, in the word or in the name.
The known ligatures are װ, ױ and ײ (U+05F0 to U+05F2), æ, œ, Æ and Œ, and those that Unicode itself
takes apart, such as ﭏ and ﬁ. Each counts as the letters that it joins, but is still measured, counted
and printed as one letter. A mark on a ligature belongs to its last letter, so ǣ counts as `aē`, and
not as `āe`.

### Customs for columns
| Setting | Meaning |
|-|-|
| `columns-begin-with ו` | Each column but the first begins with this letter, or with a head. |
| `end-on-last-line` | The text ends on a column's last line. |

The letter is found at a word's start in the same way as a name is found, so a dotted vav is still a
vav.

### Narrowed columns
A narrowed column is ruled narrower than `column-width`. That moves its line breaks, which can bring
a head to the top of a later column where the usual width can't.

| Setting | Meaning |
|-|-|
| `narrow-widths 125 120 115` | A column may also have one of these widths. List one to six, each below `column-width`. |
| `width-step 5` | Two neighboring columns differ by at most this, even across sheets. It may be 0. |
| `narrow-freely` | Columns may be narrowed for better writing, and not only from need. |

Without `narrow-widths`, the other two settings do nothing.

Every line of a column has that column's width, but letters, spaces and gaps don't shrink with it. A
sheet holds as many columns as it would at the usual width. The guide labels a narrowed column
`Column 2, narrowed to 120.00`, and counts them on its second line.

## How the layout is chosen
Of the layouts that keep your rules and fit your sheets, the program chooses by these four points.
Each only breaks the ties that the ones before it leave.
1. It narrows the fewest columns, unless you say `narrow-freely`.
2. It uses the fewest fallbacks.
3. It has the least unevenness. Each line with words adds the square of its widening, and the square
   of how much narrower than usual its column is.
4. It has the fewest lines.

## When there's no draft
If no layout keeps all your rules, the program refuses. It names a requirement that can't be met, and
prints no guide. For example, the sample's text can't end on a column's last line:

    (cat examples/rules.txt; echo end-on-last-line) > tmp/rules.txt
    tmp/scribe tmp/rules.txt examples/genesis.txt

```
scribe: no draft: end-on-last-line can't be met: no layout ends on the last line of a column
```

A refusal can also name a word that's too wide, a line that can't be filled within the letters'
limits, a gap, a head, `columns-begin-with`, `width-step` or too little parchment.

A line that can't be filled is named by its first word. If it can only start there in a narrowed
column, the message ends with the widest that the column can be, as in
`, in a column narrowed to 120.00`.

The exit code is 0 for a guide, 1 for a refusal, 2 for a mistake in a file or the command line, and 3
if the guide couldn't be written.

## Time and memory
A whole Torah, of about 80,000 words, takes under a second. Narrow widths cost more, especially if the
text has many gaps. With six narrow widths, 80,000 words took 0.8 seconds and 0.3 GB of memory with a
Torah's gaps, but about 4 seconds and 1.3 GB with a gap after every 14th word.

## What's proved, and what's tested
The proofs are about the draft that the program works out. Printing it as a guide is only tested.

These are proved, for any two files that are accepted:
- The program works from just the settings in your rules file, and just the letters, heads and gaps
  of your text, in order. It leaves out only spaces, comments and invisible direction and byte-order
  marks.
- Each letter has the width and the limit that you gave it. No letter is squeezed or widened past
  its limit, and none is widened in an `unstretched` word.
- The lines hold your words whole, once each and in order.
- Every column has one width, which you listed. None is wider than usual, and no two neighbors
  differ by more than your step.
- No line runs past its column, and its letters and blanks add up to exactly that column's width.
  Ordinary spaces keep their width, and a line is only short or indented at a gap, or short at the
  end of the text.
- Every gap has a form that you allow, and is no smaller or larger than you allow. A fallback is only
  used where the line has no room for the earlier forms. Before a head, `inside` never has room.
- No letter is widened on a line while an `inside` gap or an indent on it could still grow.
- With `widen-by`, only the picked letters are widened. They're the last on the line that may widen,
  and there are as many as "Widening" says above.
- Every head opens a column, and no column opens with a blank line. `columns-begin-with` and
  `end-on-last-line` are kept if you ask for them.
- Every column is on a sheet that would be wide enough at the usual width, with a number of columns
  that you allow, and no sheet is used twice.
- No sheet is used while an unused one, earlier in your list, could have taken its place. Each is
  full, or holds all the columns that are left.
- You're refused only if no layout with your widths and step fits on your sheets in any order. No
  layout that fits is better than the draft, by the four points under "How the layout is chosen". So
  unless you say `narrow-freely`, no column is narrowed if some layout fits without.
- Once a layout is found, its lines can always be filled and its columns put on the sheets. No guide
  is printed unless there's a draft.
- `widen-by` changes no line break, column width, sheet, gap's form or refusal, and no line's total
  widening. That's proved of each stage of the drafting alone, and only tested of them together.

The proofs stop here:
- They begin with the files' contents, once those are loaded. They take for granted which characters
  are spaces, line endings or invisible marks, where one letter ends and the next begins, which
  characters are forms of the same letter, which letters a ligature joins, and how digits are read as
  a length.
- "No layout fits" and "no layout is better" count only the layouts that src/layout.stet defines.
  Those are proved to keep your rules. None of them widens a letter or an earlier gap just to use up
  the room for a gap's usual form, so you may be refused where that would have let a fallback in.
  It's only tested that no other layout is left out.
- They don't rule out a crash while the files are read, a refusal is worked out or the guide is
  printed, or in a few parts of choosing the layout and the sheets, which src/draft.stet lists. They
  say nothing about how much time or memory a run takes.

These are only tested:
- A refusal names the right requirement, at the right words and in the right width of column. That's
  compared with a model that tries every layout of short texts, and so are the layouts themselves.
- A good file is accepted, a misspelled setting is refused and not skipped, and a bad file gets the
  right message.
- A line's widening is shared in proportion to the letters' allowances.
- A line's gaps share its room equally, or stay at their least size if it ends short, and have the
  same sizes with `widen-by` as without.
- The guide shows the draft correctly. One test measures the printed guide for 80,000 words from
  scratch: its words, blanks and figures, its counts of picked letters, its tightest and loosest
  lines, its narrowed columns and its sheets' spare room.

To check all this yourself, run `stet prove --thorough` and then `stet test --thorough --scripts`.
