# Notes

## Open questions about the spec
- Which of a ligature's two letters has a mark that's typed on it? I took it to be the last, as it already was for ﭏ and ﬁ. So ǣ is found as `aē`, and not as `āe`. It only matters if an `unstretched` name, or the letter of `columns-begin-with`, itself has a mark. Should the mark count on either letter?

## Rules that must always hold
1. Every letter of my text is in the draft exactly once and in its order, and no word is split.
2. Only the letters that I permit are widened, and never past my limits. No letter of an `unstretched` word is widened, whether it's typed with ligatures or without.
3. No line runs past its column, and a line falls short of it only at a section gap or at the end of the text.
4. Every section gap has a form and size that my tradition allows, and every word that must head a column does.
5. If that can't be done, I'm told which requirement can't be met, and I get no draft.
6. The columns fit on the sheets that I have, and no sheet is used twice. No sheet is used while an unused one, earlier in my list, could have taken its place.
7. I'm never refused when a layout exists with my widths, and none is better than the one I get. So unless I say `narrow-freely`, no column is narrowed if I could do without.
8. No gap is smaller or larger than I allow, and no letter is widened on a line while a gap on it could still grow.
9. Every column has one width, which I listed, and no two neighbors differ by more than my step. Every other rule holds in a narrowed column too.
10. `widen-by` changes only which letters take a line's widening. The line breaks, gaps, columns, sheets, each line's "widen" and any refusal are the same as without it.

## Other rules
- Spaces between words never stretch, and no tradition's gaps are built in.
- Blank lines and the last column's lines have their column's width too. Filling a line and room for a gap's form both go by that width.
- The order in which the narrow widths are listed makes no difference, even between layouts that are equally good.
- On a line that has to reach the edge, the gaps share the spare room equally. One that reaches its largest size stops there, and the others go on. The letters take what's left once they've all stopped, and if they can't, the line can't be written.
- On a line that ends at a gap or ends the text, nothing is widened, and earlier gaps stay at their least size.
- Whether a line has room for a form is judged with no letter widened, and that gap and any earlier one at their least sizes. So a largest size never lets a fallback in. A fallback is never used just to make room for the next gap, or to keep a custom.
- A line's widening is shared in proportion to the allowances, among all its letters, or with `widen-by` among the picked ones.
- With `widen-by`, a letter with no allowance, or in an `unstretched` word, is passed over and isn't counted. A picked letter whose part rounds to nothing still counts in `last N` and "share", but `--letters` doesn't list it.
- "Tightest" and "loosest" go by millimeters of the letters' widening alone, among the full lines that have no gap or are widened. A line with a gap that needs no widening has no figures or marks. Each column marks its own, with all ties, unless they're all alike. The summary gives the whole draft's.
- Blank lines may end a column but never open one, where they'd look like margin, so they're never split between two. A head may be indented by a gap before it.
- A gap's largest size may equal its least. One that's below it, or on `line-end` or `blank-lines`, is a mistake in the rules file.
- A gap at the very start or end of the text, or two in a row, is a mistake in the file.
- A refusal names one requirement: the first that fails, in the order of lines and gaps, each head, the opening letter, the ending, `width-step` and the parchment. Others may fail once it's mended.
- Everything before `width-step` is judged with all the widths allowed and no limit on the step. A word is too wide only if it's wider than the usual column. The parchment's "shortest layout" may use any of the widths, within the step.
- Until a head's turn comes, a gap before it may be written either inside the line or as it would be before a head. So a gap or line is only named if it fails both ways, and if only `inside` works, the head is named.
- Lines and gaps are judged at the first word that can't be written. The last gap before it is named if it has no room, or if some other form or size of that gap would let the whole section after it be written. For that, the section is tried alone from the top of a column. Otherwise the line is named.
- The width that a refusal gives for a line is the widest at which one can start at that word, flush or indented. It's judged as lines and gaps are: without heads, customs, `width-step` or parchment.
- A gap that can end its line isn't said to have no room just because the next word is too wide for a narrowed column. Its section decides whether the gap or the line is named.
- A worse layout is chosen if the best one needs more parchment than there is, even if that narrows a column.
- A sheet's "to spare" goes by its columns' real widths.
- Whether a sheet holds all the columns that are left goes by the usual width, even if they're narrowed. Every sheet is taken to be tall enough.
- A comment stops at any kind of line ending, including a lone CR and Unicode's line and paragraph separators.
- A letter with a mark on it, such as a dotted letter, is measured as a letter of its own. `#` and `{` can't be letters, even with a mark. Invisible direction marks and byte-order marks aren't letters, and are ignored in both files.
- A mark that's in an `unstretched` name, or on the letter of `columns-begin-with`, has to be in the word too. If that letter is a ligature, the word has to begin with both that it joins. Capitals differ from small letters, and Æ and Œ each join two capitals.
- A length can be up to 100 m, and a count in the rules file up to 1,000. These only keep the arithmetic and the memory in range.
