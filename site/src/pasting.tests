import random { Rng }

// Each respondent as an id and her answers, with everything guessed.
fn guessed(text: Str) -> List<Text> {
  rows = read_rows(text, guess_layout(text))
  read_respondents(rows, guess_columns(rows)).map((id, answers) => "{id}:{answers.join("|")}")
}

test "a plain list is numbered, and keeps its commas and its blank lines" {
  expect guessed("nurse, cook\r\n\r\n vet \r\n\r\n") == ["1:nurse, cook", "2:", "3:vet"]
  expect guessed("nurse, cook") == ["1:nurse, cook"]
  expect guessed(" \n").is_empty()
}

test "a stray quote in a list swallows nothing" {
  expect guessed("\"nurse\ncook\nvet") == ["1:\"nurse", "2:cook", "3:vet"]
}

test "a single column from a spreadsheet loses its quotes" {
  expect guessed("\"nurse, cook\"\nvet") == ["1:nurse, cook", "2:vet"]
}

test "a table's id and answer columns are found" {
  expect guessed("case\tage\tsex\tjob\nA7\t31\tf\tnurse\nA2\t45\tf\tcook")
    == ["A7:nurse", "A2:cook"]
  expect guessed("\u{feff}job,age\n\"nurse, cook\",31\nvet,45") == ["1:nurse, cook", "2:vet"]
}

test "columns that are pasted without their headings keep their first respondent" {
  expect guessed("1\tnurse\n2\tcook\n3\tvet") == ["1:nurse", "2:cook", "3:vet"]
}

test "a heading that's a number stays one above answers, even if one of those is a number" {
  expect guessed("1\t2\nnurse\t31\n5\t40") == ["1:nurse", "2:5"]
}

test "a table with ids has the same respondents with its headings or without" (
  first_id: u16,
  more_rows: u8,
) {
  prefix = each("", "R", "2026-")
  ids = List.filled_by(Int(more_rows) + 2, at => "{prefix}{Int(first_id) + at}")
  body = ids.map(id => "{id}\tnurse").join("\n")
  for heading in ["", "id\tjob\n", "Q1\tQ2\n", "\tjob\n"] {
    expect guessed("{heading}{body}") == ids.map(id => "{id}:nurse")
  }
}

// A heading, and the cells of three rows. The first two rows are one person's.
type Column = List<Text>

const jobs: Column = ["Job", "nurse", "nurse", "cook"]

const bystanders: List<Column> = [
  ["Site ID", "1", "1", "2"],
  ["Start date", "2026-05-01", "2026-05-02", "2026-05-03"],
  ["2025", "31", "32", "45"],
  ["Participant IDs", "4", "4", "4"],
]

fn as_text(columns: [Column]) -> Text {
  List.filled_by(jobs.size, row => columns.map(column => column[row]).join("\t")).join("\n")
}

// The heading in a drawn case, with drawn spaces, hyphens and underscores.
fn disguised(edit rng: Rng, heading: Str) -> Text {
  gaps = ["", "", "", " ", "\u{a0}", "-", "_"]
  var typed = ""
  for letter in heading.replace(" ", "").chars {
    typed.push_char(if rng.chance(0.5) { unicode.upper_char(letter) } else { letter })
    typed.add(gaps[rng.below(gaps.size)])
  }

  typed
}

test "the best id heading wins wherever it stands, and the jobs are the answers" (seed: Int) {
  var rng = random.new(seed)
  best: List<Text> = ["respondent", "respondent id", "participant", "participant id"]
  var headings = best + ["id", "response id"]
  rng.shuffle(edit headings)
  headings.truncate(rng.between(1, 3))

  // Each column of ids goes in at the right of the last, and has its own letter.
  var columns = bystanders.filter(_ => rng.chance(0.5)) + [jobs], from = 0
  rng.shuffle(edit columns)
  for at, heading in headings {
    letter = ["A", "B", "C"][at]
    from = rng.between(from, columns.size)
    columns.insert(from, [disguised(edit rng, heading), "{letter}1", "{letter}1", "{letter}2"])
    from += 1
  }

  winner = ["A", "B", "C"][headings.find_where(heading => best.has(heading)) else 0]
  expect guessed(as_text(columns)) == ["{winner}1:nurse|nurse", "{winner}2:cook"]
}

test "no other heading makes an id of a column that repeats" {
  for heading in ["Site ID", "ids", "response", "participant no", "paid"] {
    expect guessed(as_text([[heading, "1", "1", "2"], jobs])) == ["1:nurse", "2:nurse", "3:cook"]
  }
}

test "row numbers in front of a headed id column aren't taken for the answers" {
  expect guessed(as_text([["case", "A7", "A8", "A9"], ["ID", "1", "1", "2"], jobs]))
    == ["1:nurse|nurse", "2:cook"]
}

test "an id column holds no answers, even if the only other one is headed like it" {
  expect guessed("ID\tParticipant\n7\tann") == ["ann:7"]
}

test "a first respondent from Idaho isn't taken for a heading" {
  expect guessed("1\tID\tnurse\n2\tWA\tcook\n3\tWA\tvet") == ["1:nurse", "2:cook", "3:vet"]
}

test "rows with the same id are one respondent, and rows with none are each their own" {
  expect guessed("ID;job\n7;nurse\n;cook\n\n7;RN\n;vet")
    == ["7:nurse|RN", "(row 2):cook", "(row 5):vet"]
}

test "several columns can hold answers, and a short row is fine" {
  rows = read_rows("nurse\tcook\nvet", :tabs)
  respondents = read_respondents(rows, Columns { has_header: false, id: none, answers: [0, 1] })
  expect respondents.values() == [["nurse", "cook"], ["vet"]]
}

test "a quote that's never closed is refused in a table" {
  expect read_rows("id,job\n1,\"nurse\n2,cook", :commas) fails csv.ParseError { .. }
}

test "rows that run over several lines are found by their lines, in any column" {
  rows = read_rows("1\t\"a\r\nb\"\r\n\r\n2\tc\r\n\"3\n\"\t\"d\ne\"", :tabs)
  expect joined_lines(rows) == [(1, 2), (5, 7)]
}

table Cell | text: Str {
  blank    | ""
  seven    | "7"
  padded   | " 7 "
  nurse    | "nurse"
}

test "each id has just the answers of its own rows" (drawn: List<(Cell, Cell, Cell)>) {
  rows: List<List<Text>> = drawn.map(row => [row.0.text, row.1.text, row.2.text])
  respondents = read_respondents(rows, Columns { has_header: false, id: 1, answers: [0, 2] })
  for id in ["7", "nurse"] {
    hers = rows.filter(row => row[1].trim() == id)
    answers: List<Text> = hers.flat_map(row => [Text(row[0].trim()), Text(row[2].trim())])
    expect respondents.has(id) == not hers.is_empty()
    expect (respondents.get(id) else []) == answers.filter(answer => not answer.is_empty())
  }

  expect respondents.values().sum(answers => answers.size)
    == drawn.count(row => row.0 != :blank) + drawn.count(row => row.2 != :blank)
}

test "a blank row above the heading hides nothing, and is no respondent" {
  for text in [
    "\nRespondent ID,Job\n1,nurse\n1,nurse\n2,cook",
    "\nRespondent ID\tJob\n1\tnurse\n1\tnurse\n2\tcook",
    "\t\nRespondent ID\tJob\n1\tnurse\n1\tnurse\n2\tcook",
  ] {
    expect guessed(text) == ["1:nurse|nurse", "2:cook"]
  }

  expect guessed("\nnurse\n\ncook") == ["1:", "2:nurse", "3:", "4:cook"]
}

test "a row whose id is an id heading is left out, in a table with a heading" {
  expect guessed("ResponseId\tQ1\nResponse ID\tWhat is your job?\nR_1\tnurse\nR_2\tcook")
    == ["R_1:nurse", "R_2:cook"]
  expect guessed("id\tjob\n1\tnurse\nid\tjob\n2\tcook") == ["1:nurse", "2:cook"]
  rows = read_rows("job\tPerson\nJob\t PARTICIPANT_id\nid\tIda\nvet\tids", :tabs)
  columns = Columns { has_header: true, id: 1, answers: [0] }
  expect read_respondents(rows, columns).keys() == ["Ida", "ids"]
  expect read_respondents(rows, Columns { ..columns, has_header: false }).size == 4
  expect read_respondents(rows, Columns { ..columns, id: none }).size == 3
}

table Entry | text: Str {
  blank     | ""
  one       | "1"
  two       | "2"
  id        | "ID"
  person    | "Person"
  nurse     | "nurse"
}

type CellCount = Int where 0 <= it <= 5

test "blank rows above any table change no guess, and above its heading no respondent" (
  drawn: List<(Entry, Entry, Entry)>,
  blank_rows: List<CellCount>,
) {
  separator = each("\t", ",", ";")
  lines = drawn.map(row => [row.0.text, row.1.text, row.2.text].join(separator))
  text = (
    ["{each("Q1", "1", "id")}{separator}{separator}job"] + lines + ["2{separator}{separator}vet"]
  ).join("\n")
  lowered = blank_rows.map(size => "{" {separator}".repeat(size)}\n").join("") + text
  layout = guess_layout(text)
  columns = guess_columns(read_rows(text, layout))
  expect guess_layout(lowered) == layout
  expect guess_columns(read_rows(lowered, layout)) == columns
  expect width(read_rows(lowered, layout)) == 3
  if columns.has_header { expect guessed(lowered) == guessed(text) }
}
