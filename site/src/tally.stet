// The figures of a coded wave.
import ./respondent { Respondent }

pub table Status | label: Str {
  coded          | "Coded"
  partly_coded   | "Partly coded"
  uncoded        | "Not coded"
  blank          | "Blank"
}

pub fn status(respondent: Respondent) -> Status {
  spec has_coded = any mention in respondent.mentions { mention.verdict.category() is not none }
  spec has_uncoded = any mention in respondent.mentions { mention.verdict.category() is none }
  claim has_coded == (result is :coded | :partly_coded)
  claim has_uncoded == (result is :uncoded | :partly_coded)

  if respondent.mentions.is_empty() { return :blank }
  coded = respondent.mentions.count(mention => mention.verdict.category() is not none)
  if coded == respondent.mentions.size {
    :coded
  } else if coded == 0 {
    :uncoded
  } else {
    :partly_coded
  }
}

pub spec fn is_in(respondent: Respondent, category: Str) -> Bool {
  any mention in respondent.mentions { mention.verdict.category() == category }
}

pub fn categories_of(respondent: Respondent) -> Set<Text> {
  claim every category: Text { result.has(category) == is_in(respondent, category) }

  var categories = Set<Text>()
  for mention in respondent.mentions {
    if mention.verdict.category() is some(category) { categories.add(category) }
  }

  categories
}

// A category's count is its number of respondents, however often each of them mentions it.
pub fn count_respondents(respondents: [Respondent]) -> Map<Text, Int> {
  claim every category: Text {
    (result.get(category) else 0) == respondents.count(respondent => is_in(respondent, category))
  }

  claim every _, count in result { count <= respondents.size }

  var counts = Map<Text, Int>()
  for respondent in respondents { add_one_to_each(edit counts, categories_of(respondent)) }
  counts
}

fn add_one_to_each(edit counts: Map<Text, Int>, categories: Set<Text>) {
  claim every category: Text {
    (counts.get(category) else 0)
      == ((old counts).get(category) else 0) + (if categories.has(category) { 1 } else { 0 })
  }

  for category in categories { counts.get_or_insert(category, 0) += 1 }
}

// The first four count mentions, and the last two count respondents. `automatic` has both those
// that were matched and those that a keyword rule coded.
pub data Coverage {
  by_hand: Int = 0,
  automatic: Int = 0,
  tied: Int = 0,
  open: Int = 0,
  answered: Int = 0,
  finished: Int = 0,
}

pub fn Coverage.of(respondents: [Respondent]) -> Coverage {
  claim result.by_hand
    == respondents.sum(it => it.mentions.count(mention => mention.verdict is :by_hand(_)))
  claim result.automatic == respondents.sum(
    it => it.mentions.count(mention => mention.verdict is :matched(_) | :by_rule(_, _))
  )
  claim result.tied
    == respondents.sum(it => it.mentions.count(mention => mention.verdict is :tied(_)))
  claim result.open == respondents.sum(it => it.mentions.count(mention => mention.verdict is :open))
  claim result.answered == respondents.count(it => not it.mentions.is_empty())
  claim result.finished == respondents.count(it => status(it) == :coded)

  var coverage = Coverage {}
  for respondent in respondents {
    if status(respondent) != :blank { coverage.answered += 1 }
    if status(respondent) == :coded { coverage.finished += 1 }
    for mention in respondent.mentions {
      match mention.verdict {
        :by_hand(_) => coverage.by_hand += 1
        :matched(_) | :by_rule(_, _) => coverage.automatic += 1
        :tied(_) => coverage.tied += 1
        :open => coverage.open += 1
      }
    }
  }

  coverage
}

pub fn Coverage.mentions(self) -> Int { @by_hand + @automatic + @tied + @open }

// This rounds down, so that it never says 100 while there's work left.
pub fn Coverage.percent(self) -> Int {
  if @mentions() == 0 { 0 } else { (@by_hand + @automatic) * 100 / @mentions() }
}

pub fn percent_of(part: Int, whole: Int) -> F64 {
  if whole == 0 { 0.0 } else { F64(part) * 100.0 / F64(whole) }
}
