// Scribes copy the sample's rules, so these check what the rules protect.
import ./fixtures { rules_of, words_of }

const sample_rules: Str = embed "../examples/rules.txt"

// The words of a text that have a letter that the sample's rules let widen.
fn words_that_may_widen(text: Str) -> List<Text> {
  words = words_of(text, rules_of(sample_rules))
  words.filter(word => word.allowance() > 0).map(word => word.text())
}

test "neither Name may widen in the first commandment" {
  expect words_that_may_widen("אנכי יהוה אלהיך אשר הוצאתיך מארץ מצרים מבית עבדים לא יהיה לך")
    == ["אשר", "הוצאתיך", "מארץ", "מצרים", "מבית", "עבדים", "לא", "יהיה", "לך"]
}

test "neither Name may widen, whatever comes before or after it" {
  name = each("אלהי", "יהוה")
  letters: List<Text> = [""] + rules_of(sample_rules).letters.keys()
  for before in letters {
    for first in letters {
      forms = letters.map(second => "{before}{name}{first}{second}")
      expect words_that_may_widen(forms.join(" ")) == []
    }
  }
}
