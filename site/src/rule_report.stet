// What the keyword rules do in the open wave, as rows to show.
import fields
import unicode
import ./codebook { Codebook }
import ./rule { Rule }
import ./tidying { Tidier }
import ./wordings { Wording }

// `position` is the rule's in the codebook, and `tidied` is how the steps leave it.
pub data RuleRow { position: Int, typed: Text, tidied: Text, category: Text, mentions: Int }

pub RuleRow is fields.Fields

// A mention that several rules agree on counts for each of them.
pub fn rule_rows(wordings: [Wording], book: Codebook) -> List<RuleRow> {
  var counts = List.filled(book.rules.size, 0)
  for wording in wordings {
    :by_rule(_, positions) = wording.verdict else continue
    for position in positions { counts[position] += wording.count }
  }

  tidier = Tidier(book.recipe)
  var rows = List<RuleRow>()
  for position, rule in book.rules {
    (words, exceptions) = (tidier.spelling(rule.words), tidier.spelling(rule.exceptions))
    rows.push(RuleRow {
      position,
      typed: rule.title(),
      tidied: Rule { ..rule, words, exceptions }.title(),
      category: rule.category,
      mentions: counts[position],
    })
  }

  rows.sorted_by(row => (unicode.name_key(row.category), unicode.name_key(row.typed)))
}
