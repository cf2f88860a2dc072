import json { Json }

// One batch of answers. They're kept by the respondent's id, so nobody can be in it twice. A
// respondent who left the question blank has no answers.
pub data Wave { key name: Text, respondents: Map<Text, List<Text>> }

pub Wave is Json

pub fn Wave.distinct_answers(self) -> Set<Text> {
  var distinct = Set<Text>()
  for _, answers in @respondents { distinct.extend(answers) }
  distinct
}

// A name that tells a new wave from the others. A blank one becomes "Wave 3" or the like.
pub fn unused_name(wanted: Str, waves: [Wave]) -> Text {
  base = if wanted.is_blank() { "Wave {waves.size + 1}" } else { wanted.trim() }
  var name: Text = base, number = 1
  while waves.any(wave => wave.name == name) {
    number += 1
    name = "{base} ({number})"
  }

  name
}
