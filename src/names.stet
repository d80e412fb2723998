// Finds an unstretched name in a word, going by what a reader sees and not by how it's typed.
import unicode

// Each letter in its plain form, with its marks. A ligature counts as the letters that it joins.
pub data Spelling { letters: List<List<Char>> }

pub fn spell(text: Str) -> Spelling {
  plain = unicode.nfkd(text)
  Spelling { letters: unicode.graphemes(plain).map(letter => letter.char_list()) }
}

// The name's letters stand together in the word. Each has the name's marks, and may have others.
pub spec fn is_in(name: Spelling, word: Spelling) -> Bool {
  any start in 0..word.letters.size - name.letters.size + 1 {
    every at, letter in name.letters {
      every part in letter { word.letters[start + at].has(part) }
    }
  }
}

fn Spelling.has_at(self, start: Int, name: Spelling) -> Bool {
  for at, letter in name.letters {
    if not letter.all(part => @letters[start + at].has(part)) { return false }
  }

  true
}

pub fn Spelling.contains(self, name: Spelling) -> Bool {
  claim result == is_in(name, self)

  for start in 0..@letters.size - name.letters.size + 1 {
    if @has_at(start, name) { return true }
  }

  false
}
