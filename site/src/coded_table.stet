// Each respondent's categories, as rows to show and as a file.
import fields
import unicode
import ./category_names { are_same_name }
import ./csv_file { spreadsheet }
import ./respondent { Respondent }
import ./tally { categories_of, is_in, status }

// `uncoded` has the phrases of the answer that have no category yet.
pub data CodedRow {
  id: Text,
  answer: Text,
  categories: List<Text>,
  uncoded: List<Text>,
  status: Text,
}

pub CodedRow is fields.Fields

// A row for each respondent, in the order pasted.
pub fn coded_rows(respondents: [Respondent]) -> List<CodedRow> {
  claim result.size == respondents.size and every at, row in result {
    row.id == respondents[at].id and every category: Text {
      row.categories.has(category) == is_in(respondents[at], category)
    }
  }

  respondents.map(coded_row)
}

fn coded_row(respondent: Respondent) -> CodedRow {
  claim result.id == respondent.id and result.answer == respondent.answers.join(" | ")
  claim every category: Text {
    result.categories.has(category) == is_in(respondent, category)
  }

  claim every category: Text { result.categories.count_of(category) <= 1 }
  claim every phrase: Text {
    result.uncoded.has(phrase) == any mention in respondent.mentions {
      mention.phrase == phrase and mention.verdict.category() is none
    }
  }

  uncoded = respondent.mentions.filter(mention => mention.verdict.category() is none)
  CodedRow {
    id: respondent.id,
    answer: respondent.answers.join(" | "),
    categories: categories_of(respondent).into_list(),
    uncoded: uncoded.map(mention => mention.phrase),
    status: status(respondent).label,
  }
}

// Each category also gets a column of ones and zeros, which is what statistics packages expect.
// Those are empty for a blank answer, so that a column's mean is the category's share.
pub fn coded_csv(rows: [CodedRow], categories: [Text]) -> Text {
  claim last spreadsheet(titles, lines) returned text
    and result == text
    and are_headings_for(titles, categories)
    and lines.size == rows.size
    and every at, row in rows { is_line_for(lines[at], row, categories) }

  body = rows.map(row => coded_line(row, categories))
  spreadsheet(coded_headings(categories), body)
}

const first_headings: List<Text> = ["Respondent", "Answer", "Categories", "Status"]

// The claims' own test for the same name, which the code doesn't share.
spec fn are_alike(a: Str, b: Str) -> Bool { unicode.name_key(a) == unicode.name_key(b) }

// Whether each category is headed by its name. If that would repeat one of the first four, its
// heading only starts with the name, and is unlike every other.
spec fn are_headings_for(headings: [Text], categories: [Text]) -> Bool {
  headings.size == 4 + categories.size
    and headings[..4] == first_headings
    and every at, category in categories {
      if first_headings.any(first => are_alike(first, category)) {
        headings[4 + at].starts_with(category) and every other_at, other in headings {
          other_at == 4 + at or not are_alike(other, headings[4 + at])
        }
      } else {
        headings[4 + at] == category
      }
    }
}

fn coded_headings(categories: [Text]) -> List<Text> {
  claim are_headings_for(result, categories)

  var headings = first_headings + categories
  for at, category in categories {
    if first_headings.any(first => are_same_name(first, category)) {
      headings[4 + at] = unused_heading(category, headings)
    }
  }

  headings
}

fn unused_heading(category: Str, headings: [Text]) -> Text {
  claim result.starts_with(category) and not headings.any(other => are_alike(other, result))

  var heading: Text = category
  while headings.any(other => are_same_name(other, heading)) { heading += " (category)" }
  heading
}

// Whether the line describes this row, and then has a 1 under just her categories.
spec fn is_line_for(line: [Text], row: CodedRow, categories: [Text]) -> Bool {
  line.size == 4 + categories.size
    and line[0] == row.id
    and line[1] == row.answer
    and line[2] == row.categories.join("; ")
    and line[3] == row.status
    and every at, category in categories { (line[4 + at] == "1") == row.categories.has(category) }
}

fn coded_line(row: CodedRow, categories: [Text]) -> List<Text> {
  claim is_line_for(result, row, categories)

  described: List<Text> = [row.id, row.answer, row.categories.join("; "), row.status]
  described + categories.map(category => indicator(row, category))
}

fn indicator(row: CodedRow, category: Str) -> Text {
  claim (result == "1") == row.categories.has(category)

  if row.categories.has(category) { "1" } else if row.answer.is_empty() { "" } else { "0" }
}
