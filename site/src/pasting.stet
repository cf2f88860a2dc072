// Reads pasted answers: a plain list, or a table from a spreadsheet.
import csv
import unicode

pub table Layout | label: Str                 | separator: csv.Separator? {
  lines          | "One answer on each line"  | none
  tabs           | "Cells from a spreadsheet" | '\t'
  commas         | "CSV with commas"          | ','
  semicolons     | "CSV with semicolons"      | ';'
}

// What the rows and columns mean. With no id column, respondents are numbered from 1.
pub data Columns { has_header: Bool, id: Int?, answers: List<Int> }

pub fn guess_layout(text: Str) -> Layout {
  if first_written_line(text).has('\t') { return :tabs }
  for layout in [Layout.commas, Layout.semicolons] {
    if (even_width(text, layout) else 0) > 1 { return layout }
  }

  // A spreadsheet quotes some cells even when it saves a single column.
  has_quoted_cell = text.starts_with("\"") or text.contains("\n\"")
  if has_quoted_cell and even_width(text, :tabs) == 1 { :tabs } else { :lines }
}

fn first_written_line(text: Str) -> Text {
  for line in with_plain_lines(text).split('\n') {
    if not unicode.trim(line).is_empty() { return line }
  }

  ""
}

fn with_plain_lines(text: Str) -> Text {
  (text.strip_prefix("\u{feff}") else text).replace("\r\n", "\n").replace("\r", "\n")
}

// The number of cells in each row, if there are several rows and they all agree.
fn even_width(text: Str, layout: Layout) -> Int? {
  rows = read_rows(text, layout) catch _ { return none }
  widths = rows.filter(row => not is_blank(row)).map(row => row.size)
  if widths.size > 1 and widths.all(size => size == widths[0]) { widths[0] } else { none }
}

// Blank rows are kept, except at the end, so that the coded table lines up with what was pasted.
pub fn read_rows(text: Str, layout: Layout) -> List<List<Text>> fails csv.ParseError {
  plain = with_plain_lines(text)
  var rows = List<List<Text>>()
  if layout.separator is some(separator) {
    repaired =
      csv.repair(plain, separator, csv.Leniency { quotes: :allow_stray, trim_around_quotes: true })
    var reader = csv.reader_with_blank_lines(repaired, separator)
    while reader.next() { rows.push(reader.row) }
  } else {
    for line in plain.split('\n') { rows.push([line]) }
  }

  last = rows.find_last_where(row => not is_blank(row)) else return []
  rows.truncate(last + 1)
  rows
}

// The first and last line of each row that runs over several, because a cell is in quotes.
pub fn joined_lines(rows: [List<Text>]) -> List<(Int, Int)> {
  var joined = List<(Int, Int)>(), line = 1
  for row in rows {
    breaks = row.sum(text => text.bytes.count(byte => byte == '\n'))
    if breaks > 0 { joined.push((line, line + breaks)) }
    line += breaks + 1
  }

  joined
}

// The first row that isn't blank, which is the heading if there is one.
pub fn top_row(rows: [List<Text>]) -> Size {
  rows.find_where(row => not is_blank(row)) else rows.size
}

pub fn width(rows: [List<Text>]) -> Int { rows[top_row(rows)..].map(row => row.size).max() else 0 }

pub fn cell(row: [Text], column: Int) -> Text { unicode.trim(row.get(column) else return "") }

fn is_blank(row: [Text]) -> Bool { row.all(text => unicode.trim(text).is_empty()) }

// The headings that mark the id column. Those of the first list outrank those of the second.
const id_headings: List<List<Text>> = [
  ["respondent", "respondentid", "participant", "participantid"],
  ["id", "responseid"],
]

fn id_rank(heading: Str) -> Size? {
  // Every row's id comes here, and this is the quick way out for nearly all.
  if has_digit(heading) { return none }
  plain = unicode.words(unicode.lower(heading)).join("").replace("-", "").replace("_", "")
  id_headings.find_where(equals => equals.has(plain))
}

// Makes three guesses: which column has the ids, which has the answers, and whether the top row is
// a heading. Blank rows take no part in them.
pub fn guess_columns(rows: [List<Text>]) -> Columns {
  claim if result.id is some(column) { not result.answers.has(column) }

  if width(rows) < 2 { return Columns { has_header: false, id: none, answers: [0] } }
  columns = List.filled_by(width(rows), column => Int(column))
  top = rows[top_row(rows)]
  body = rows[top_row(rows) + 1..].filter(row => not is_blank(row))
  is_numbered = is_numbered_like(top, body)
  headed = columns_headed_as_ids(columns, top, body, is_numbered)

  // The id is the column that's headed like one, or else the first.
  like_ids = headed + (if are_firsts_ids(body) { [0] } else { [] })
  id = like_ids.first()
  answers = most_like_answers(columns.filter(column => column != id), like_ids, body)

  // The top row is a heading, unless it's numbered like the rest and heads no ids.
  Columns { has_header: not is_numbered or not headed.is_empty(), id, answers: [answers] }
}

// Whether the top row's first cell is numbered like that of every row below it.
fn is_numbered_like(top: [Text], body: [List<Text>]) -> Bool {
  not body.is_empty() and body.all(row => are_numbered_alike(cell(top, 0), cell(row, 0)))
}

// The best heading comes first, and among equals the leftmost.
fn columns_headed_as_ids(
  columns: [Int],
  top: [Text],
  body: [List<Text>],
  is_numbered: Bool,
) -> List<Int> {
  ranked = columns.filter_map(column => {
    rank = try id_rank(cell(top, column))

    // In a numbered row, an "ID" is someone's answer unless it stands over numbers.
    if is_numbered and not body.all(row => has_digit(cell(row, column))) { return none }
    some((rank, column))
  })

  ranked.sorted().map(it => it.1)
}

// Whether the first column has digits in every row, and never repeats.
fn are_firsts_ids(body: [List<Text>]) -> Bool {
  firsts = Set.of(body.map(row => cell(row, 0)))
  firsts.size == body.size and firsts.all(first => has_digit(first))
}

// The column with the most different texts that start with a letter. Ids vary more than any answers
// do, so a column of them comes last even if it isn't the id.
fn most_like_answers(columns: [Int], like_ids: [Int], body: [List<Text>]) -> Int {
  columns.max_by(column => (not like_ids.has(column), variety(body, column)))
    else panic("there's a second column")
}

fn has_digit(text: Str) -> Bool { text.bytes.any(byte => byte.is_digit()) }

// "R9" and "R10" are, and neither is like the heading "Q1".
fn are_numbered_alike(a: Str, b: Str) -> Bool {
  has_digit(a)
    and has_digit(b)
    and a.bytes.filter(byte => not byte.is_digit()) == b.bytes.filter(byte => not byte.is_digit())
}

fn variety(rows: [List<Text>], column: Int) -> Int {
  texts = Set.of(rows.map(row => cell(row, column)))
  texts.count(text => not unicode.split_prefix_where(text, unicode.is_letter).0.is_empty())
}

// Whether each of the row's answers belongs to the respondent with its id, if it has one and isn't
// another heading.
spec fn is_under_its_id(row: [Text], columns: Columns, respondents: Map<Text, List<Text>>) -> Bool {
  id_column = columns.id else return true
  id = cell(row, id_column)
  id.is_empty()
    or (columns.has_header and id_rank(id) is not none)
    or every column in columns.answers {
      cell(row, column).is_empty()
        or (respondents.get(id) is some(hers) and hers.has(cell(row, column)))
    }
}

// Rows that share an id are one respondent, who would otherwise be counted twice.
pub fn read_respondents(rows: [List<Text>], columns: Columns) -> Map<Text, List<Text>> {
  claim every at, row in rows {
    if not columns.has_header or any above in 0..at { not is_blank(rows[above]) } {
      is_under_its_id(row, columns, result)
    }
  }

  body = below_heading(rows, columns)
  var respondents = Map<Text, List<Text>>()
  for at, row in body {
    invariant every done in body[..at] { is_under_its_id(done, columns, respondents) }

    if is_left_out(row, columns) { continue }
    answers = columns.answers.map(column => cell(row, column)).filter(it => not it.is_empty())
    respondents.get_or_insert(id_of(row, at + 1, columns), []).append(answers)
  }

  respondents
}

// Blank rows above a heading go with it.
fn below_heading(rows: [List<Text>], columns: Columns) -> [List<Text>] {
  if columns.has_header { rows[min(top_row(rows) + 1, rows.size)..] } else { rows }
}

// With no id column, every row is a respondent. With one, a blank row isn't, and nor is another
// heading, such as the second that some survey tools export.
fn is_left_out(row: [Text], columns: Columns) -> Bool {
  id_column = columns.id else return false
  is_blank(row) or (columns.has_header and id_rank(cell(row, id_column)) is not none)
}

// A row that has no id goes by its number.
fn id_of(row: [Text], number: Int, columns: Columns) -> Text {
  id = cell(row, columns.id else return "{number}")
  if id.is_empty() { "(row {number})" } else { id }
}
