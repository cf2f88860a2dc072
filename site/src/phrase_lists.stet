// The phrases that Check matches and Codebook list, as rows to show and as a file.
import fields
import unicode
import ./codebook { Codebook }
import ./csv_file { spreadsheet }
import ./wordings { Wording }

// `rule` names the keyword rules that coded the phrase, if any did.
pub data PhraseRow { phrase: Text, category: Text, rule: Text = "", mentions: Int }

pub PhraseRow is fields.Fields

// The automatic matches that are worth a look. An exact repeat of a decided phrase isn't.
pub fn match_rows(wordings: [Wording], book: Codebook) -> List<PhraseRow> {
  titles = book.rules.map(rule => rule.title())
  wordings.filter_map(wording => {
    category = try wording.verdict.category()
    if book.decisions.has(wording.phrase) { return none }
    positions = if wording.verdict is :by_rule(_, rules) { rules } else { [] }
    rule = positions.map(at => titles[at]).join("; ")
    some(PhraseRow { phrase: wording.phrase, category, rule, mentions: wording.count })
  })
}

// Every decision, with its number of mentions among these wordings.
pub fn decision_rows(wordings: [Wording], book: Codebook) -> List<PhraseRow> {
  var counts = Map<Text, Int>()
  for wording in wordings { counts.get_or_insert(wording.phrase, 0) += wording.count }
  rows = book.decisions.map((phrase, category) => PhraseRow {
    phrase,
    category,
    mentions: counts.get(phrase) else 0,
  })

  rows.sorted_by(row => (unicode.name_key(row.category), -row.mentions))
}

pub fn decisions_csv(rows: [PhraseRow]) -> Text {
  body: List<List<Text>> = rows.map(row => [row.category, row.phrase])
  spreadsheet(["Category", "Typed as"], body)
}
