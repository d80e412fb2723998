# Reviews

## 2027-01-07, at 3d7f3c0 (after `widen-by`)
**No bug found.**

### What I tried
- 40,000 random short cases against a separate model, mixing every setting. They agreed on whether
  there's a draft and how good it is, and on the printed blanks, widened letters, `last N`, shares,
  marks and sheets. They also agreed on the requirement that a refusal names, though the model
  doesn't choose between a gap and a line, or say which line.
- Odd numbers, markers and gap names, invisible characters, names with ligatures or joiners, UTF-16,
  a file cut inside a letter, each file twice over, the guide as its own input, pipes, a link, and
  full or closed output. There was no crash, and no letter was lost.
- Size. 80,000 words took 0.2 s, and under 2 s with six narrow widths or 200 unstretched names. A
  refusal among some 200 heads took 4 s. Four times the text, with three narrow widths, took 2.4 s
  and 1 GB. A column 20 m wide took 5 s and 3.4 GB, so I didn't try the 100 m that's allowed.

### For the owner to decide
These look deliberate, but could hurt. "The sample" is the two files in examples/.
1. **The sample's rules protect only two Names, without their endings.** In the text
   `אנכי יהוה אלהיך אשר הוצאתיך מארץ מצרים מבית עבדים לא יהיה לך`, two letters of the third word are
   widened, since it doesn't contain `אלהים`. Should the sample say that each form must be listed?
2. **With narrow widths, a refusal can name a line that only fails in a narrowed column, and not say
   so.** Take `column-width 10`, `column-lines 5`, `space 1`, `letter a 3 to 8`, `letter b 3` and the
   text `a bbb`. The line at `a` is named. Add `narrow-widths 8`, and it's "no line can be filled
   within the letters' limits, starting at 'bbb'". But that's the last word, which needs no filling:
   `letter b 3 to 100` changes nothing, and `letter a 3 to 10` gives a draft. With the sample's words,
   tighter limits and `narrow-widths 125 120 115`, 182 of 585 refusals named a line that can be
   written at the usual width. Should the message give the column's width?
3. **A book that ends near the foot of a column can mean no draft,** since its blank lines can't run
   on into the next. With `{book}` as the only marker in the sample's text, after any of words 72 to
   97, the text is refused. May the blank lines be split between two columns?
4. **A large `widen-by` often picks more letters than the ticket's division gives.** With
   `widen-by 5`, that's 10 of the sample's 15 widened lines: 11.30 mm goes to `last 4`, and not to
   two. This is the open question in NOTES.md.
5. **A marked letter doesn't count for `columns-begin-with`.** With `columns-begin-with ו`, a word
   that begins with a dotted vav, as one does in Genesis 33:4, can't open a column, and the text is
   refused if it would have to. Should it count?
6. **A short passage passes over a small sheet that would hold it all.** With `sheet 400` and then
   `sheet 720`, the sample's two columns go on the second, with 365 mm to spare, though a last sheet
   may have fewer than three. Should the first be used?

I also saw the refusal that README.md warns of, where widening a letter would have let a fallback in.
You settled that in the ticket on a gap's largest size.

## 2027-01-07, at 71aac50 (a second look)
**One small bug found.** It needs an unusual way of typing the text.

### Bug: a Name is widened if it's typed with one of Hebrew's Yiddish ligatures
- **Input.** Add `letter ױ 3.1` to examples/rules.txt, which has `unstretched יהוה`. That letter is
  U+05F1, the ligature of vav and yod. Run this text, from Genesis 13:14, with `--letters`:

      ױהוה אמר אל אברם אחרי הפרד לוט מעמו שא נא עיניך וראה מן המקום

- **Right answer.** Nothing is widened in the first word, as when its vav and yod are typed apart.
  NOTES.md says that a name is found even if its letters "are typed as composed letters, wide forms
  or ligatures", and its rule 2 lets only permitted letters widen.
- **What it did.** It gave a draft, with exit code 0 and no warning, that widens both of the Name's
  letters he:

      word 1, letter 2 (ה) from 3.30 to 3.32
      word 1, letter 4 (ה) from 3.30 to 3.32

- **The same elsewhere.** `unstretched יי` misses `לײ`, typed with the double yod U+05F2, and its
  lamed went from 3.00 to 16.00. `unstretched coeli` misses `cœli`. A scribe who hasn't measured the
  ligature is safe, since his text is then refused.

### What I tried
- What the last review's model left out: whether a refusal names a gap or a line, and at which words.
  I wrote a model from README.md and NOTES.md, and ran 60,000 random texts of up to 45 words. It
  agreed on all 38,518 refusals, which covered every kind, and on how good the 21,482 drafts are.
- A known answer at full size. I drafted 80,000 words with six narrow widths and both customs, and
  then marked all 197 column openings as heads. The lines came out the same. Parchment for exactly
  197 columns gave a draft, and for 196 a refusal with the right counts.
- Columns of 1, 4, 60 and 1,000 lines, a gap after every verse or half verse, 305,000 words, a word
  of 300,000 letters, and swapped, missing, extra or empty files. There was no crash.

### For the owner to decide
These follow from the gap on time and memory that README.md names. The six questions above still
stand.
1. **A gap after every verse costs more than README.md's "about one" second.** I put a gap with
   `inside 4` and `indent 4` after about every 14th of 80,000 words, and listed six narrow widths. The
   draft took 4 s and 1.3 GB, and a refusal among six heads took 19 s, with nothing shown meanwhile.
   With three narrow widths, doubling the text went from 2 s and 0.7 GB to 7 s and 2.5 GB. Is that
   fast enough?
2. **The widest column that's allowed can take many gigabytes.** With `column-width 100000` and
   80,000 words with no gaps, I stopped it at 8 GB, after 9 s. With a Torah's gaps it took 0.1 s. No
   real column is like that, but NOTES.md says that the 100 m limit keeps memory in range. Should a
   column's limit be lower?
