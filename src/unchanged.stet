// `widen-by` changes only which letters are widened. Each lemma compares a step of the drafting
// with the same step under rules that lack the setting. Only proofs use this.
import ./breaks { Break }
import ./length { Length }
import ./line
import ./passage { Word }
import ./refusal { Refusal }
import ./rules { GapSize, Rules, Width }
import ./search { NoPlan }
import ./sheets

fn without(rules: Rules) -> Rules { Rules { ..rules, widen_by: none } }

type Outcome = planned(List<Break>) | refused(NoPlan)

fn outcome(words: [Word], rules: Rules) -> Outcome {
  :planned(search.best_plan(words, rules, sheets.capacity(rules)) catch no_plan {
    return :refused(no_plan)
  })
}

pub proof fn same_words(file: Str, rules: Rules) {
  claim (passage.read(file, rules) catch _ { [] })
    == (passage.read(file, without(rules)) catch _ { [] })
}

// The plan has each line's words, its column's width and the form of the gap that ends it.
pub proof fn same_plan(words: [Word], rules: Rules) {
  claim outcome(words, rules) == outcome(words, without(rules))
}

pub proof fn same_sheets(columns: Size, rules: Rules) {
  claim sheets.group(columns, rules) == sheets.group(columns, without(rules))
}

pub proof fn same_refusal(no_plan: NoPlan, reason: Refusal, words: [Word], rules: Rules) {
  claim reason.message(words, rules) == reason.message(words, without(rules))
  claim refusal.diagnose(no_plan, words, rules) == refusal.diagnose(no_plan, words, without(rules))
}

pub proof fn same_widening(
  words: [Word],
  indent: GapSize?,
  tail: Length?,
  width: Width,
  rules: Rules,
) {
  require words.size > 0
  claim if line.write(words, indent, tail, width, rules) is some(few)
      and line.write(words, indent, tail, width, without(rules)) is some(usual) {
    line.widening_of(few) == line.widening_of(usual) and few.blank_after == usual.blank_after
  }
}
