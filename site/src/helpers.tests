import ./codebook { Codebook }
import ./rule { Rule }
import ./wave { Wave }

// A codebook with the usual steps, and these phrases and their categories.
pub fn book_of(decisions: List<(Text, Text)>) -> Codebook {
  Codebook { ..Codebook(), decisions: Map.of_pairs(decisions) }
}

pub fn rule_for(words: Text, category: Text, exceptions: Text = "") -> Rule {
  Rule { words, exceptions, category }
}

// A wave with a respondent for each answer, numbered from 1.
pub fn wave_of(answers: [Text]) -> Wave {
  var respondents = Map<Text, List<Text>>()
  for at, answer in answers {
    respondents["{at + 1}"] = if answer.is_empty() { [] } else { [answer] }
  }

  Wave { name: "Wave 1", respondents }
}

pub fn times(count: Size, answer: Text) -> List<Text> { List.filled(count, answer) }
