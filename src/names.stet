// Finds an unstretched name in a word, or a column's opening letter at its start, going by what a
// reader sees and not by how it's typed.
import unicode

// Each letter in its plain form, with its marks. A ligature counts as the letters that it joins.
pub data Spelling { letters: List<List<Char>> }

// The ligatures that Unicode's plain forms leave joined.
table letters_joined_in(c: Char) -> Str? {
  '\u{5f0}' => "וו"
  '\u{5f1}' => "וי"
  '\u{5f2}' => "יי"
  'æ'       => "ae"
  'œ'       => "oe"
  'Æ'       => "AE"
  'Œ'       => "OE"
  else      => none
}

pub fn spell(text: Str) -> Spelling {
  // Plain forms come first, since a composed letter such as ǣ can hide a ligature.
  var plain = ""
  for c in unicode.nfkd(text).chars {
    if letters_joined_in(c) is some(letters) { plain.add(letters) } else { plain.push_char(c) }
  }

  Spelling { letters: unicode.graphemes(plain).map(letter => letter.char_list()) }
}

// The name's letters stand together from `start`. Each has the name's marks, and may have others.
pub spec fn is_at(start: Int, name: Spelling, word: Spelling) -> Bool {
  0 <= start <= word.letters.size - name.letters.size and every at, letter in name.letters {
    every part in letter { word.letters[start + at].has(part) }
  }
}

pub spec fn is_in(name: Spelling, word: Spelling) -> Bool {
  any start in 0..word.letters.size - name.letters.size + 1 { is_at(start, name, word) }
}

fn Spelling.has_at(self, start: Int, name: Spelling) -> Bool {
  for at, letter in name.letters {
    if not letter.all(part => @letters[start + at].has(part)) { return false }
  }

  true
}

pub fn Spelling.contains(self, name: Spelling) -> Bool {
  claim result == is_in(name, self)

  for start in 0..@letters.size - name.letters.size + 1 {
    if @has_at(start, name) { return true }
  }

  false
}

pub fn Spelling.starts_with(self, name: Spelling) -> Bool {
  claim result == is_at(0, name, self)

  name.letters.size <= @letters.size and @has_at(0, name)
}
