# A sample scribe's rules. Lengths are in millimeters.

# A real column has 42 lines or more. These are short, to suit the short sample text.
column-width 130
column-lines 11
space 1.6

# Narrower columns, which are off here. They're only used from need, unless it's done freely.
# narrow-widths 125 120 115
# width-step 5
# narrow-freely

# Each letter's width, and for those that may widen, the widest that it may be.
letter א 3.6
letter ב 3.3
letter ג 2.3
letter ד 3.3 to 7
letter ה 3.3 to 7
letter ו 1.6
letter ז 2
letter ח 3.3
letter ט 3.6
letter י 1.5
letter כ 3.3
letter ך 3.3
letter ל 3.3 to 7
letter מ 3.7
letter ם 3.3
letter נ 2.1
letter ן 1.7
letter ס 3.3
letter ע 3.5
letter פ 3.3
letter ף 3.3
letter צ 3.6
letter ץ 3.3
letter ק 3.3
letter ר 3.3 to 7
letter ש 4.4
letter ת 3.3 to 7

# No letter is widened in a word that contains one of these, with any prefix or ending.
# No Name is built in, so you must list every other Name and form yourself.
unstretched אלהי
unstretched יהוה

# Widen only a line's last few letters, by about this much each. It's off here.
# widen-by 2

# An open section, a closed one, and the break between books. Nine letters are 30 mm.
gap פ line-end 30
gap פ blank-lines 1
gap ס inside 30 to 45
gap ס indent 30 to 45
gap book blank-lines 4

# Two customs, which are off here.
# columns-begin-with ו
# end-on-last-line

sheet 560 x 2
sheet 720
margin 25
gutter 45
columns-per-sheet 3 to 8
