// What saving a rule would change in the open wave.
import fields
import ./codebook { Codebook }
import ./common_spellings { without_common_typos }
import ./first_pass { split_and_match }
import ./matching { Matcher, Mention, Verdict }
import ./rule { Rule }
import ./ruling { Ruler }
import ./wave { Wave }
import ./wordings { Wording }

pub data ChangeRow { phrase: Text, now: Text, then: Text, mentions: Int }

pub ChangeRow is fields.Fields

// A wave before the rules have their say. That's the slow part, and typing a rule doesn't change
// it.
pub type Unruled { counts: Map<Mention, Int>, matcher: Matcher }

pub fn Unruled.new(wave: Wave, book: Codebook) -> Unruled {
  matcher = Matcher(book)
  var counts = Map<Mention, Int>()
  for respondent in without_common_typos(split_and_match(wave, book, matcher), matcher) {
    for mention in respondent.mentions { counts.increment(mention) }
  }

  Unruled { counts, matcher }
}

// The phrases that would get something else under these rules than the wordings have now, with the
// most common first. One that would only get its category another way isn't listed.
pub fn Unruled.changes(self, rules: [Rule], wordings: [Wording]) -> List<ChangeRow> {
  ruler = Ruler(rules, @matcher)
  present = Map.of(wordings, wording => (wording.phrase, wording.verdict))
  var rows = List<ChangeRow>(), known = Map<Text, List<Int>>()
  for mention, mentions in @counts {
    (now, then) = (present[mention.phrase], ruler.verdict(mention, edit known))
    if now.candidates() == then.candidates() { continue }
    rows.push(ChangeRow {
      phrase: mention.phrase,
      now: describe(now),
      then: describe(then),
      mentions,
    })
  }

  rows.sorted_by(row => -row.mentions)
}

fn describe(verdict: Verdict) -> Text {
  if verdict is :tied(rivals) { return "Tie: {rivals.join(" or ")}" }
  verdict.category() else "To name"
}
