# Notes

## Open questions about the spec
- **May columns differ in width?** Here every column has the one width and number of lines that the scribe gives. Some scrolls vary the width to reach a fixed point, and the two Songs have a layout of their own. Neither is drafted.
- **May the spaces between words stretch?** The spec says that only permitted letters do, so every space has the one measured width. Nothing is ever squeezed.
- **Whose rules for gaps?** Traditions differ, so none is built in. The scribe lists the forms that each kind of gap may take.

## Rules that must always hold
1. Every letter of my text is in the draft exactly once and in its order, and no word is split.
2. Only the letters that I permit are widened, and never past my limits.
3. No line runs past the column, and a line falls short of it only at a section gap or at the end of the text.
4. Every section gap has a form and size that my tradition allows, and every word that must head a column does.
5. If that can't be done, I'm told which requirement can't be met, and I get no draft.
6. The columns fit on the sheets that I have, and no sheet is used twice.
7. I'm never refused when a layout exists, and no layout is more even than the one I get.
