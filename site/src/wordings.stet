// The different phrases of a coded wave, and how often each was used.
import ./matching { Verdict }
import ./respondent { Respondent }

// A phrase, and the number of mentions in which it got this verdict.
pub data Wording { phrase: Text, verdict: Verdict, count: Int }

// The most common come first.
pub fn count_wordings(respondents: [Respondent]) -> List<Wording> {
  var counts = Map<(Text, Verdict), Int>()
  for respondent in respondents {
    for mention in respondent.mentions { counts.increment((mention.phrase, copy mention.verdict)) }
  }

  wordings = counts.map((found, count) => Wording { phrase: found.0, verdict: found.1, count })
  wordings.sorted_by(wording => -wording.count)
}
