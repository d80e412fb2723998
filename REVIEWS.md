# Reviews

## 2027-01-07, at 3d7f3c0 (after `widen-by`)
**No bug found.**

### What I tried
- 40,000 random short cases against a separate model, mixing every setting. They agreed on whether
  there's a draft and how good it is, and on the printed blanks, widened letters, `last N`, shares,
  marks and sheets. They also agreed on the requirement that a refusal names, though the model
  doesn't choose between a gap and a line, or say which line.
- Odd numbers, markers and gap names, invisible characters, names with ligatures or joiners, UTF-16,
  a file cut inside a letter, each file twice over, the guide as its own input, pipes, a link, and
  full or closed output. There was no crash, and no letter was lost.
- Size. 80,000 words took 0.2 s, and under 2 s with six narrow widths or 200 unstretched names. A
  refusal among some 200 heads took 4 s. Four times the text, with three narrow widths, took 2.4 s
  and 1 GB. A column 20 m wide took 5 s and 3.4 GB, so I didn't try the 100 m that's allowed.

### For the owner to decide
These look deliberate, but could hurt. "The sample" is the two files in examples/.
1. **The sample's rules protect only two Names, without their endings.** In the text
   `אנכי יהוה אלהיך אשר הוצאתיך מארץ מצרים מבית עבדים לא יהיה לך`, two letters of the third word are
   widened, since it doesn't contain `אלהים`. Should the sample say that each form must be listed?
2. **With narrow widths, a refusal can name a line that only fails in a narrowed column, and not say
   so.** Take `column-width 10`, `column-lines 5`, `space 1`, `letter a 3 to 8`, `letter b 3` and the
   text `a bbb`. The line at `a` is named. Add `narrow-widths 8`, and it's "no line can be filled
   within the letters' limits, starting at 'bbb'". But that's the last word, which needs no filling:
   `letter b 3 to 100` changes nothing, and `letter a 3 to 10` gives a draft. With the sample's words,
   tighter limits and `narrow-widths 125 120 115`, 182 of 585 refusals named a line that can be
   written at the usual width. Should the message give the column's width?
3. **A book that ends near the foot of a column can mean no draft,** since its blank lines can't run
   on into the next. With `{book}` as the only marker in the sample's text, after any of words 72 to
   97, the text is refused. May the blank lines be split between two columns?
4. **A large `widen-by` often picks more letters than the ticket's division gives.** With
   `widen-by 5`, that's 10 of the sample's 15 widened lines: 11.30 mm goes to `last 4`, and not to
   two. This is the open question in NOTES.md.
5. **A marked letter doesn't count for `columns-begin-with`.** With `columns-begin-with ו`, a word
   that begins with a dotted vav, as one does in Genesis 33:4, can't open a column, and the text is
   refused if it would have to. Should it count?
6. **A short passage passes over a small sheet that would hold it all.** With `sheet 400` and then
   `sheet 720`, the sample's two columns go on the second, with 365 mm to spare, though a last sheet
   may have fewer than three. Should the first be used?

I also saw the refusal that README.md warns of, where widening a letter would have let a fallback in.
You settled that in the ticket on a gap's largest size.
