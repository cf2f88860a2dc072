// The counts for each category, as rows to show and as a file.
import fields
import unicode
import ./csv_file { spreadsheet }
import ./respondent { Respondent }
import ./tally { Coverage, count_respondents, is_in, percent_of }

// A row is a category's own, or the one that stands for all the folded categories.
pub type RowKind = own | folded(categories: List<Text>)

// `percent` is of those who answered. It can add up to over 100, since people name several things.
pub data CountRow { kind: RowKind, category: Text, respondents: Int, percent: F64 }

pub CountRow is fields.Fields

// A category may have the very name that the folded row has, so the name alone won't do.
pub fn CountRow.id(self) -> Text {
  match @kind {
    :own => "category {@category}"
    :folded(_) => "folded"
  }
}

// A row for each category, even one that this wave never mentions, with the largest first.
pub fn count_rows(respondents: [Respondent], categories: [Text]) -> List<CountRow> {
  claim is_permutation(result.map(row => row.category), categories)
  claim every row in result {
    row.respondents == respondents.count(respondent => is_in(respondent, row.category))
  }

  claim every row in result {
    identical(
      row.percent,
      percent_of(row.respondents, respondents.count(it => not it.mentions.is_empty())),
    )
  }

  claim every row in result { row.kind == :own }
  claim every at in 1..result.size { result[at - 1].respondents >= result[at].respondents }

  counts = count_respondents(respondents)
  answered = Coverage.of(respondents).answered
  rows = categories.map(category => {
    count = counts.get(category) else 0
    CountRow { kind: :own, category, respondents: count, percent: percent_of(count, answered) }
  })

  rows.sorted_by(row => (-row.respondents, unicode.name_key(row.category)))
}

pub fn counts_csv(rows: [CountRow]) -> Text {
  claim last spreadsheet(_, lines) returned text
    and result == text
    and lines.size == rows.size
    and every at, row in rows {
      lines[at] == [row.category, "{row.respondents}", row.percent.to_fixed(1)]
    }

  body: List<List<Text>> =
    rows.map(row => [row.category, "{row.respondents}", row.percent.to_fixed(1)])
  spreadsheet(["Category", "Respondents", "Percent of those who answered"], body)
}
