// The results, as rows to show and as files to download.
import csv
import fields
import unicode
import ./coding { Respondent }
import ./tally { Coverage, categories_of, count_respondents, percent_of }

// `percent` is of those who answered. It can add up to over 100, since people name several things.
pub data CountRow { category: Text, respondents: Int, percent: F64 }

pub CountRow is fields.Fields

// A row for each category, even one that this wave never mentions, with the largest first.
pub fn count_rows(respondents: [Respondent], categories: [Text]) -> List<CountRow> {
  counts = count_respondents(respondents)
  answered = Coverage.of(respondents).answered
  rows = categories.map(category => {
    count = counts.get(category) else 0
    CountRow { category, respondents: count, percent: percent_of(count, answered) }
  })

  rows.sorted_by(row => (-row.respondents, unicode.name_key(row.category)))
}

pub fn counts_csv(rows: [CountRow]) -> Text {
  body: List<List<Text>> = rows.map(row => [row.category, "{row.respondents}", row.percent.to_fixed(1)])
  spreadsheet(["Category", "Respondents", "Percent of those who answered"], body)
}

// Excel needs the byte-order mark to read accents, and `for_people` keeps it from running an answer
// as a formula.
fn spreadsheet(header: [Text], body: [List<Text>]) -> Text {
  var writer = csv.Writer.for_people(',')
  writer.write_row(header)
  for row in body { writer.write_row(row) }
  "\u{feff}{writer.take_text()}"
}
