import json { Json }

// One batch of answers. They're kept by the respondent's id, so nobody can be in it twice. A
// respondent who left the question blank has no answers.
pub data Wave { key name: Text, respondents: Map<Text, List<Text>> }

pub Wave is Json

pub fn Wave.distinct_answers(self) -> Set<Text> {
  var distinct = Set<Text>()
  for _, answers in @respondents { distinct.extend(answers) }
  distinct
}
