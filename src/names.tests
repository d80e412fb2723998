// These go through the reading of a text, so that they check what a scribe would get.
import ./draft
import ./fixtures { plenty_of_parchment, rules_of, small_rules, words_of }
import ./rules { Rules }

test "a name is still unstretched if one of its letters has a mark" {
  letters = "letter ש 1\nletter ש\u{5c1} 1\nletter ד 1 to 2\nletter י 1"
  rules = small_rules(10, 2, "{letters}\nunstretched שדי")
  expect words_of("שדי ש\u{5c1}די ש\u{5c1}ד", rules).map(word => word.allowance()) == [0, 0, 100]
}

type Alphabet = hebrew | yiddish | latin | capitals

// Ways of typing letters, each with what a reader sees: its letters, and the marks on each.
table Typed           | alphabet: Alphabet | text: Str         | seen: Str {
  alef                | :hebrew            | "א"               | "alef"
  wide_alef           | :hebrew            | "\u{fb21}"        | "alef"
  lamed               | :hebrew            | "ל"               | "lamed"
  dotted_lamed        | :hebrew            | "ל\u{5c4}"        | "lamed+dot"
  alef_lamed          | :hebrew            | "\u{fb4f}"        | "alef lamed"
  shin                | :hebrew            | "ש"               | "shin"
  right_shin          | :hebrew            | "ש\u{5c1}"        | "shin+right"
  composed_right_shin | :hebrew            | "\u{fb2a}"        | "shin+right"
  left_shin           | :hebrew            | "ש\u{5c2}"        | "shin+left"
  dagesh_then_right   | :hebrew            | "ש\u{5bc}\u{5c1}" | "shin+dagesh+right"
  right_then_dagesh   | :hebrew            | "ש\u{5c1}\u{5bc}" | "shin+dagesh+right"
  vav                 | :yiddish           | "ו"               | "vav"
  dotted_vav          | :yiddish           | "ו\u{5c4}"        | "vav+dot"
  yod                 | :yiddish           | "י"               | "yod"
  pointed_yod         | :yiddish           | "י\u{5b7}"        | "yod+patah"
  vav_vav             | :yiddish           | "\u{5f0}"         | "vav vav"
  dotted_vav_vav      | :yiddish           | "\u{5f0}\u{5c4}"  | "vav vav+dot"
  vav_yod             | :yiddish           | "\u{5f1}"         | "vav yod"
  yod_yod             | :yiddish           | "\u{5f2}"         | "yod yod"
  composed_yod_yod    | :yiddish           | "\u{fb1f}"        | "yod yod+patah"
  a                   | :latin             | "a"               | "a"
  e                   | :latin             | "e"               | "e"
  long_e              | :latin             | "\u{113}"         | "e+macron"
  o                   | :latin             | "o"               | "o"
  ae                  | :latin             | "æ"               | "a e"
  long_ae             | :latin             | "\u{1e3}"         | "a e+macron"
  oe                  | :latin             | "œ"               | "o e"
  long_oe             | :latin             | "œ\u{304}"        | "o e+macron"
  capital_a           | :capitals          | "A"               | "A"
  capital_e           | :capitals          | "E"               | "E"
  capital_o           | :capitals          | "O"               | "O"
  capital_ae          | :capitals          | "Æ"               | "A E"
  long_capital_ae     | :capitals          | "\u{1e2}"         | "A E+macron"
  capital_oe          | :capitals          | "Œ"               | "O E"
}

fn Alphabet.ways(self) -> List<Typed> { Typed.all.filter(typed => typed.alphabet == self) }

// Every letter of the alphabet may widen by 1 mm.
fn rules_measuring(alphabet: Alphabet, setting: Str) -> Rules {
  letters = alphabet.ways().map(typed => "letter {typed.text} 1 to 2\n").join("")
  rules_of("column-width 10\ncolumn-lines 1\nspace 1\n{letters}{setting}\n{plenty_of_parchment}")
}

fn typed_text(typed: [Typed]) -> Text { typed.map(each => each.text).join("") }

fn as_seen(typed: [Typed]) -> List<Set<Text>> {
  typed.flat_map(
    each => each.seen.words().map(letter => Set.of(letter.split('+').map(part => Text(part))))
  )
}

test "a word is unstretched just if a reader would see the name in it, with all its marks" {
  alphabet = each(Alphabet.all)
  ways = alphabet.ways()
  name = [each(ways), each(ways)]
  rules = rules_measuring(alphabet, "unstretched {typed_text(name)}")
  wanted = as_seen(name)
  for first in ways {
    for second in ways {
      for third in ways {
        word = [first, second, third]
        seen = as_seen(word)
        var has_name = false
        for start in 0..seen.size - wanted.size + 1 {
          var matched = 0
          for at, parts in wanted {
            if seen[start + at].has_all(parts) { matched += 1 }
          }

          if matched == wanted.size { has_name = true }
        }

        allowance = words_of(typed_text(word), rules)[0].allowance()
        expect (word, allowance) == (word, if has_name { 0 } else { 300 })
      }
    }
  }
}

fn is_drafted(text: Str, rules: Rules) -> Bool {
  _ = draft.make(words_of(text, rules), rules) catch _ { return false }
  true
}

test "a word may open a column just if a reader would see the custom's letter at its start" {
  alphabet = each(Alphabet.all)
  ways = alphabet.ways()
  letter = each(ways)
  rules = rules_measuring(alphabet, "columns-begin-with {letter.text}\ngap p line-end 1")
  wanted = as_seen([letter])
  var words = List<List<Typed>>()
  for first in ways {
    words.push([first])
    for second in ways { words.push([first, second]) }
  }

  for word in words {
    seen = as_seen(word)
    var begins_with_it = seen.size >= wanted.size
    for at, parts in wanted { begins_with_it = begins_with_it and seen[at].has_all(parts) }

    // A column has one line, so the word has to open the second.
    text = "{letter.text} \{p} {typed_text(word)}"
    expect (word, is_drafted(text, rules)) == (word, begins_with_it)
  }
}
