// The results, as rows to show and as files to download.
import csv
import fields
import unicode
import ./category_names { are_same_name }
import ./codebook { Codebook }
import ./respondent { Respondent }
import ./tally { Coverage, categories_of, count_respondents, is_in, percent_of, status }
import ./wordings { Wording }

// `percent` is of those who answered. It can add up to over 100, since people name several things.
// `folded` has the categories that the row replaces, and is empty in a category's own row.
pub data CountRow { category: Text, respondents: Int, percent: F64, folded: List<Text> = [] }

pub CountRow is fields.Fields

// A row for each category, even one that this wave never mentions, with the largest first.
pub fn count_rows(respondents: [Respondent], categories: [Text]) -> List<CountRow> {
  claim is_permutation(result.map(row => row.category), categories)
  claim every row in result {
    row.respondents == respondents.count(respondent => is_in(respondent, row.category))
  }

  claim every row in result {
    identical(
      row.percent,
      percent_of(row.respondents, respondents.count(it => not it.mentions.is_empty())),
    )
  }

  claim every row in result { row.folded.is_empty() }
  claim every at in 1..result.size { result[at - 1].respondents >= result[at].respondents }

  counts = count_respondents(respondents)
  answered = Coverage.of(respondents).answered
  rows = categories.map(category => {
    count = counts.get(category) else 0
    CountRow { category, respondents: count, percent: percent_of(count, answered) }
  })

  rows.sorted_by(row => (-row.respondents, unicode.name_key(row.category)))
}

pub fn counts_csv(rows: [CountRow]) -> Text {
  claim last spreadsheet(_, lines) returned text
    and result == text
    and lines.size == rows.size
    and every at, row in rows {
      lines[at] == [row.category, "{row.respondents}", row.percent.to_fixed(1)]
    }

  body: List<List<Text>> =
    rows.map(row => [row.category, "{row.respondents}", row.percent.to_fixed(1)])
  spreadsheet(["Category", "Respondents", "Percent of those who answered"], body)
}

// `uncoded` has the phrases of the answer that have no category yet.
pub data CodedRow {
  id: Text,
  answer: Text,
  categories: List<Text>,
  uncoded: List<Text>,
  status: Text,
}

pub CodedRow is fields.Fields

// A row for each respondent, in the order pasted.
pub fn coded_rows(respondents: [Respondent]) -> List<CodedRow> {
  claim result.size == respondents.size and every at, row in result {
    row.id == respondents[at].id and every category: Text {
      row.categories.has(category) == is_in(respondents[at], category)
    }
  }

  respondents.map(coded_row)
}

fn coded_row(respondent: Respondent) -> CodedRow {
  claim result.id == respondent.id and result.answer == respondent.answers.join(" | ")
  claim every category: Text {
    result.categories.has(category) == is_in(respondent, category)
  }

  claim every category: Text { result.categories.count_of(category) <= 1 }
  claim every phrase: Text {
    result.uncoded.has(phrase) == any mention in respondent.mentions {
      mention.phrase == phrase and mention.verdict.category() is none
    }
  }

  uncoded = respondent.mentions.filter(mention => mention.verdict.category() is none)
  CodedRow {
    id: respondent.id,
    answer: respondent.answers.join(" | "),
    categories: categories_of(respondent).into_list(),
    uncoded: uncoded.map(mention => mention.phrase),
    status: status(respondent).label,
  }
}

// Each category also gets a column of ones and zeros, which is what statistics packages expect.
// Those are empty for a blank answer, so that a column's mean is the category's share.
pub fn coded_csv(rows: [CodedRow], categories: [Text]) -> Text {
  claim last spreadsheet(titles, lines) returned text
    and result == text
    and are_headings_for(titles, categories)
    and lines.size == rows.size
    and every at, row in rows { is_line_for(lines[at], row, categories) }

  body = rows.map(row => coded_line(row, categories))
  spreadsheet(coded_headings(categories), body)
}

const first_headings: List<Text> = ["Respondent", "Answer", "Categories", "Status"]

// The claims' own test for the same name, which the code doesn't share.
spec fn are_alike(a: Str, b: Str) -> Bool { unicode.name_key(a) == unicode.name_key(b) }

// Whether each category is headed by its name. If that would repeat one of the first four, its
// heading only starts with the name, and is unlike every other.
spec fn are_headings_for(headings: [Text], categories: [Text]) -> Bool {
  headings.size == 4 + categories.size
    and headings[..4] == first_headings
    and every at, category in categories {
      if first_headings.any(first => are_alike(first, category)) {
        headings[4 + at].starts_with(category) and every other_at, other in headings {
          other_at == 4 + at or not are_alike(other, headings[4 + at])
        }
      } else {
        headings[4 + at] == category
      }
    }
}

fn coded_headings(categories: [Text]) -> List<Text> {
  claim are_headings_for(result, categories)

  var headings = first_headings + categories
  for at, category in categories {
    if first_headings.any(first => are_same_name(first, category)) {
      headings[4 + at] = unused_heading(category, headings)
    }
  }

  headings
}

fn unused_heading(category: Str, headings: [Text]) -> Text {
  claim result.starts_with(category) and not headings.any(other => are_alike(other, result))

  var heading: Text = category
  while headings.any(other => are_same_name(other, heading)) { heading += " (category)" }
  heading
}

// Whether the line describes this row, and then has a 1 under just her categories.
spec fn is_line_for(line: [Text], row: CodedRow, categories: [Text]) -> Bool {
  line.size == 4 + categories.size
    and line[0] == row.id
    and line[1] == row.answer
    and line[2] == row.categories.join("; ")
    and line[3] == row.status
    and every at, category in categories { (line[4 + at] == "1") == row.categories.has(category) }
}

fn coded_line(row: CodedRow, categories: [Text]) -> List<Text> {
  claim is_line_for(result, row, categories)

  described: List<Text> = [row.id, row.answer, row.categories.join("; "), row.status]
  described + categories.map(category => indicator(row, category))
}

fn indicator(row: CodedRow, category: Str) -> Text {
  claim (result == "1") == row.categories.has(category)

  if row.categories.has(category) { "1" } else if row.answer.is_empty() { "" } else { "0" }
}

// `rule` names the keyword rules that coded the phrase, if any did.
pub data PhraseRow { phrase: Text, category: Text, rule: Text = "", mentions: Int }

pub PhraseRow is fields.Fields

// The automatic matches that are worth a look. An exact repeat of a decided phrase isn't.
pub fn match_rows(wordings: [Wording], book: Codebook) -> List<PhraseRow> {
  titles = book.rules.map(rule => rule.title())
  wordings.filter_map(wording => {
    category = try wording.verdict.category()
    if book.decisions.has(wording.phrase) { return none }
    positions = if wording.verdict is :by_rule(_, rules) { rules } else { [] }
    rule = positions.map(at => titles[at]).join("; ")
    some(PhraseRow { phrase: wording.phrase, category, rule, mentions: wording.count })
  })
}

// Every decision, with its number of mentions among these wordings.
pub fn decision_rows(wordings: [Wording], book: Codebook) -> List<PhraseRow> {
  var counts = Map<Text, Int>()
  for wording in wordings { counts.get_or_insert(wording.phrase, 0) += wording.count }
  rows = book.decisions.map((phrase, category) => PhraseRow {
    phrase,
    category,
    mentions: counts.get(phrase) else 0,
  })

  rows.sorted_by(row => (unicode.name_key(row.category), -row.mentions))
}

pub fn decisions_csv(rows: [PhraseRow]) -> Text {
  body: List<List<Text>> = rows.map(row => [row.category, row.phrase])
  spreadsheet(["Category", "Typed as"], body)
}

// Excel needs the byte-order mark to read accents, and `for_people` keeps it from running an answer
// as a formula.
fn spreadsheet(header: [Text], body: [List<Text>]) -> Text {
  var writer = csv.Writer.for_people(',')
  writer.write_row(header)
  for row in body { writer.write_row(row) }
  "\u{feff}{writer.take_text()}"
}
