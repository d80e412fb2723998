# Notes

## Rules that must always hold
1. Every letter of my text is in the draft exactly once and in its order, and no word is split.
2. Only the letters that I permit are widened, and never past my limits. No letter of an `unstretched` word is widened, whether it's typed with ligatures or without.
3. No line runs past its column, and a line falls short of it only at a section gap or at the end of the text.
4. Every section gap has a form and size that my tradition allows, and every word that must head a column does.
5. If that can't be done, I'm told which requirement can't be met, and I get no draft.
6. The columns fit on the sheets that I have, and no sheet is used twice. No sheet is used while an unused one, earlier in my list, could have taken its place.
7. I'm never refused when a layout exists with my widths, and none is better than the one I get. So unless I say `narrow-freely`, no column is narrowed if I could do without.
8. No letter is widened on a line while a gap on it could still grow.
9. Every column has one width, which I listed, and no two neighbors differ by more than my step.
10. `widen-by` changes only which letters take a line's widening. The line breaks, gaps, columns, sheets, each line's "widen" and any refusal are the same as without it.

## Other rules

### Lines and columns
- On a line that has to reach the edge, a gap that reaches its largest size stops there, and the others go on sharing the spare room. If the letters can't take what's left, the line can't be written. On a line that ends at a gap or ends the text, nothing is widened.
- Whether a line has room for a form is judged at its own column's width, with no letter widened, and that gap and any earlier one at their least sizes. So a largest size never lets a fallback in. A fallback is never used just to make room for the next gap, or to keep a custom.
- Blank lines may end a column but never open one, where they'd look like margin, so they're never split between two. A head may be indented by a gap before it.
- The order in which the narrow widths are listed makes no difference, even between layouts that are equally good.
- A worse layout is chosen if the best one needs more parchment than there is, even if that narrows a column. Every sheet is taken to be tall enough.

### The guide
- "Tightest" and "loosest" go by millimeters of the letters' widening alone, among the full lines that have no gap or are widened. A line with a gap that needs no widening has no figures or marks. Each column marks its own, with all ties, unless they're all alike. The summary gives the whole draft's.
- With `widen-by`, a letter with no allowance, or in an `unstretched` word, is passed over and isn't counted. A picked letter whose part rounds to nothing still counts in `last N` and "share", but `--letters` doesn't list it.
- A sheet's "to spare" goes by its columns' real widths.

### Refusals
- A refusal names one requirement, the first of these that fails. Others may fail once it's mended. Each is judged without the later ones, and with all the widths allowed.
  1. Lines and gaps. A word is too wide only if it's wider than the usual column. If none is, they're judged at the first word that can't be written.
     - The last gap before that word is named if it has no room, or if some other form or size of it would let the whole section after it be written, alone from the top of a column. A gap that can end its line has room, even if the next word is too wide for a narrowed column.
     - Otherwise the line is named. The width that's given for a line is the widest at which one can start at its first word, flush or indented.
  2. Each head, in order. Until a head's turn comes, a gap before it may be written either inside the line or as it would be before a head. So a gap or line is only named if it fails both ways, and if only `inside` works, the head is named.
  3. `columns-begin-with`.
  4. `end-on-last-line`.
  5. `width-step`.
  6. The parchment. Its "shortest layout" may use any of the widths, within the step.

### The two files
- A gap's largest size may equal its least. One that's below it, or on `line-end` or `blank-lines`, is a mistake in the rules file.
- A gap at the very start or end of the text, or two in a row, is a mistake in the file.
- A comment stops at any kind of line ending, including a lone CR and Unicode's line and paragraph separators.
- A letter with a mark on it, such as a dotted letter, is measured as a letter of its own. `#` and `{` can't be letters, even with a mark.
- If the letter of `columns-begin-with` is a ligature, a word has to begin with both that it joins. There and in an `unstretched` name, capitals differ from small letters, and Æ and Œ each join two capitals.
- A length can be up to 100 m, and a count in the rules file up to 1,000. These limits keep the arithmetic in range, but not the memory: a column 100 m wide can take many gigabytes.
