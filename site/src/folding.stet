// Folds the small categories into one row of the counts.
import unicode
import ./category_names { is_not_codable }
import ./counts { CountRow }
import ./respondent { Respondent }
import ./tally { Coverage, categories_of, is_in, percent_of }

// Reads "Fold categories under", or returns none if it isn't a whole number of 0 or more. A number
// that's too large for a Size folds just what the largest Size does.
pub fn read_threshold(typed: Str) -> Size? {
  claim if typed.is_empty() { result == 0 }

  digits = unicode.trim(typed)
  if digits.is_empty() { 0 } else { digits.bytes.parse_size_clamped() }
}

fn is_small(row: CountRow, threshold: Size) -> Bool {
  claim result
    == (row.respondents < threshold
      and unicode.name_key(row.category) != unicode.name_key("Not codable"))

  row.respondents < threshold and not is_not_codable(row.category)
}

// `rows` are the counts of these respondents, with a row for each category.
pub fn fold_rows(rows: [CountRow], respondents: [Respondent], threshold: Size) -> List<CountRow> {
  spec small = rows.filter(row => is_small(row, threshold))
  claim if small.size < 2 { identical(result[..], rows) }
  claim if small.size >= 2 {
    result.last() is some(others)
      and identical(result[..result.size - 1], rows.filter(row => not is_small(row, threshold)))
      and is_row_for(others, small.map(row => row.category), respondents)
  }

  // No category goes missing. It has its row as it was, or it's listed as folded.
  claim every row in rows {
    any shown in result {
      identical(shown, row) or (shown.kind is :folded(categories) and categories.has(row.category))
    }
  }

  // An empty field, which reads as 0, brings back every row.
  claim if threshold == 0 and (every row in rows { row.respondents >= 0 }) {
    identical(result[..], rows)
  }

  folded = rows.filter(row => is_small(row, threshold)).map(row => row.category)
  if folded.size < 2 { return rows }
  var shown = rows.filter(row => not is_small(row, threshold))
  shown.push(others_row(folded, respondents))
  shown
}

// Whether the row lists these folded categories, and has just those who are in any of them, with
// their share of all who answered.
spec fn is_row_for(row: CountRow, folded: [Text], respondents: [Respondent]) -> Bool {
  row.kind is :folded(listed)
    and listed == folded
    and row.respondents == respondents.count(it => any category in listed { is_in(it, category) })
    and identical(
      row.percent,
      percent_of(row.respondents, respondents.count(it => not it.mentions.is_empty())),
    )
}

// Adding up the categories' counts would count someone who is in two of them twice.
fn others_row(folded: List<Text>, respondents: [Respondent]) -> CountRow {
  claim is_row_for(result, folded, respondents)

  // The row never has more people than answered.
  claim result.respondents <= respondents.count(it => not it.mentions.is_empty())

  names = Set.of(folded)
  count = respondents.count(respondent => categories_of(respondent).has_any(names))
  CountRow {
    category: "All others ({folded.size.with_noun("category", "categories")})",
    respondents: count,
    percent: percent_of(count, Coverage.of(respondents).answered),
    kind: :folded(folded),
  }
}

// The categories that have no row of their own among these.
pub fn folded_categories(rows: [CountRow]) -> List<Text> {
  if rows.last()?.kind is some(:folded(categories)) { categories } else { [] }
}
