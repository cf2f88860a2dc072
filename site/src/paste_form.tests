import random
import test_tabs { BrowserTab, css, open_tab, role }
import ./page_helpers { counts, coverage_key, name_it, queue, start_with }

with test_tabs

test "pasted answers are counted, and are still there after a reload" {
  tab = start_with(["nurse, cook", "", "vet"])
  tab.reload()
  expect coverage_key(tab) == "0 by hand, 0 automatic, 0 tied, 3 to name"
  expect tab.is_visible("3 mentions · 0 of 2 respondents fully coded")
}

test "coding can't start until there's an answer" {
  tab = open_tab("/")
  expect tab.is_disabled("Start coding")
  tab.type("Answers", "job")
  expect not tab.is_disabled("Start coding")
  tab.click("The first row is a heading")
  expect tab.is_disabled("Start coding")
}

test "the preview follows the chosen columns" {
  tab = open_tab("/")
  tab.type("Answers", "id\tjob\tother job\n9\tnurse\tcook\n4\tvet\t\n9\tRN\t\n5\t\t")
  expect tab.texts(css(".preview li")) == ["9 nurse | RN", "4 vet", "5"]
  expect tab.is_visible("3 respondents, 1 blank")
  tab.click("other job")
  tab.type("Respondent id", "None, so number the rows")
  expect tab.texts(css(".preview li")) == ["1 nurse | cook", "2 vet", "3 RN", "4"]
}

test "one participant's two rows count once, whatever column comes first" {
  tab = open_tab("/")
  tab.type("Answers", "Site ID\tParticipant ID\tJob\n1\t101\tnurse\n1\t101\tNurse\n2\t102\tcook")
  expect tab.texts(css(".preview li")) == ["101 nurse | Nurse", "102 cook"]
  tab.click("Start coding")
  name_it(tab, "Nurse")
  expect counts(tab) == ["Nurse 1 50.0%"]
}

test "a survey tool's dates aren't taken for ids, nor its ids for answers" {
  export = """
    Start date,Response ID,Job
    2026-05-01 10:01,R_1a,nurse
    2026-05-01 10:02,R_2b,nurse
    2026-05-01 10:03,R_3c,cook
    """
  tab = open_tab("/")
  tab.type("Answers", export)
  expect tab.texts(css(".preview li")) == ["R_1a nurse", "R_2b nurse", "R_3c cook"]
  tab.click("Start coding")
  expect queue(tab) == ["nurse 2", "cook 1"]
}

test "a broken table says so" {
  tab = open_tab("/")
  tab.type("Answers", "id,job\n1,\"nurse\n2,cook")
  tab.type("Read as", "CSV with commas")
  expect tab.has_text(role(:alert), "can't be read as a table") and tab.is_disabled("Start coding")
}

test "lines that quotes join into one row are pointed out" {
  tab = open_tab("/")
  tab.type("Answers", "nurse\n\"\ncook\nvet\n\"\nbaker")
  expect tab.is_visible("3 respondents, 0 blank")
  expect tab.has_text(css(".alert"), "Lines 2 to 5 are read as one row")
  tab.type("Read as", "One answer on each line")
  expect tab.is_visible("6 respondents, 0 blank") and tab.count(css(".alert")) == 0
}

table Line | text: Str {
  plain    | `nurse`
  ditto    | `"`
  opening  | `"retired`
  closing  | `sells 7"`
  quoted   | `"boss"`
}

type Lines = List<Line> where it.size <= 5

test "each line is a respondent, or else the form says why not" (drawn: Lines, has_ids: Bool) {
  var lines: List<Text> = if has_ids { ["id\tjob"] } else { [] }
  for at, line in [Line.plain] + drawn + [Line.plain] {
    lines.push(if has_ids { "{at}\t{line.text}" } else { line.text })
  }

  tab = open_tab("/")
  tab.paste("Answers", lines.join("\n"))
  has_everyone = tab.texts(css(".preview strong"))[0].starts_with("{drawn.size + 2} respondents")
  expect has_everyone == (tab.count(css(".alert")) == 0)
}

test "a dropped file is read, unless it isn't text" {
  tab = open_tab("/")
  tab.add_file("jobs.xlsx", "application/zip", [0xff, 0xfe, 0x80])
  tab.drop_files("Answers", ["jobs.xlsx"])
  expect tab.has_text(role(:alert), "isn't UTF-8 text")
  tab.add_file("jobs.csv", "text/csv", "id,job\n7,nurse".bytes)
  tab.drop_files("Answers", ["jobs.csv"])
  expect tab.texts(css(".preview li")) == ["7 nurse"] and tab.count(css(".alert")) == 0
}

fn start_with_towns() -> BrowserTab {
  tab = open_tab("/")
  tab.paste("Answers", "Person,Job,Town\n1,nurse,York\n1,nurse,Bath\n2,cook,Hull")
  tab.type("Respondent id", "Person")
  tab.click("Job")
  tab.click("Town")
  tab
}

fn says_set_aside(tab: BrowserTab) -> Bool { tab.screen().contains("set your choices aside") }

test "the chosen id outlasts taking out two stray quotes" {
  tab = open_tab("/")
  tab.paste("Answers", "Person\tJob\n1\tnurse\n1\tnurse\n2\t\"retired\n3\tcook\"\n4\tvet")
  tab.type("Respondent id", "Person")
  for quote in ["\"", ""] {
    tab.type("Answers", "Person\tJob\n1\tnurse\n1\tnurse\n2\t{quote}retired\n3\tcook\n4\tvet")
  }

  expect tab.is_visible("4 respondents, 0 blank") and not says_set_aside(tab)
  tab.click("Start coding")
  name_it(tab, "Nurse")
  expect counts(tab) == ["Nurse 1 25.0%"]
}

test "the chosen columns outlast typing one more row" {
  tab = start_with_towns()
  tab.press_in("Answers", "enter")
  for key in "3,vet,Ely".chars { tab.press("{key}") }
  expect tab.is_visible("3 respondents, 0 blank") and not says_set_aside(tab)
  tab.click("Start coding")
  expect queue(tab) == ["nurse 2", "cook 1", "vet 1"]
}

test "a text with another number of columns goes by the guesses, and the form says so" {
  tab = start_with_towns()
  tab.type("Answers", "nurse\ncook")
  expect tab.texts(css(".preview li")) == ["1 nurse", "2 cook"] and says_set_aside(tab)
}

// What the towns' table may be changed into, and whether that has three columns too.
table Edit   | text: Str                                        | has_three: Bool {
  corrected  | "Person,Job,Town\n1,nurse,Ely\n1,nurse,Ely\n2,cook,Rye" | true
  with_tabs  | "Person\tJob\tTown\n1\tnurse\tYork\n1\tnurse\tBath\n2\tcook\tRye" | true
  half_typed | "Person,Job,Town\n1,nurse,York\n1,nurse,Bath\n2" | true
  narrower   | "Person,Town\n1,York\n1,Bath"                    | false
  wider      | "Person,Age,Job,Town\n1,30,nurse,York\n1,30,nurse,Bath" | false
  unclosed   | "Person\tJob\tTown\n1\t\"nurse\tYork"            | false
  plain_list | "nurse, cook\nvet"                               | false
}

test "her choices apply to any text of as many columns, and any other is read as a new form would" {
  set_time_limit(120s)
  names_layout = each(true, false)
  tab = start_with_towns()
  if names_layout {
    for layout in ["CSV with semicolons", "CSV with commas"] { tab.type("Read as", layout) }
  }

  var rng = random.new(each(0..3)), edits = Edit.all.map(it => it) + Edit.all.map(it => it)
  rng.shuffle(edit edits)
  for change in edits {
    tab.type("Answers", "")
    tab.paste("Answers", change.text)
    shown = tab.texts(css(".preview li"))

    // Rows of unequal lengths are a plain list, unless she has said that they're a CSV.
    if change.has_three and (names_layout or change != :half_typed) {
      expect shown[0] == "1 nurse | nurse" and shown.size == 2 and not says_set_aside(tab)
    } else {
      fresh = open_tab("/")
      fresh.paste("Answers", change.text)
      expect shown == fresh.texts(css(".preview li"))
      expect says_set_aside(tab) and not says_set_aside(fresh)
      fresh.close()
    }
  }
}

test "choosing columns for another shape keeps those for the first, and a file starts afresh" {
  tab = start_with_towns()
  tab.type("Answers", Edit.narrower.text)
  tab.type("Respondent id", "Person")
  expect tab.texts(css(".preview li")) == ["1 York | Bath"] and not says_set_aside(tab)
  tab.type("Answers", "job\nnurse")
  tab.click("The first row is a heading")
  expect tab.texts(css(".preview li")) == ["1 nurse"] and says_set_aside(tab)
  tab.type("Answers", Edit.corrected.text)
  expect tab.texts(css(".preview li")) == ["1 nurse | nurse", "2 cook"] and not says_set_aside(tab)
  tab.add_file("jobs.csv", "text/csv", Edit.corrected.text.bytes)
  tab.drop_files("Answers", ["jobs.csv"])
  expect tab.is_visible("3 respondents, 0 blank") and not says_set_aside(tab)
}

test "a layout that's chosen for a broken table holds once it's mended, but not for a list" {
  tab = open_tab("/")
  tab.paste("Answers", "id,job\n1,\"nurse\n2")
  tab.type("Read as", "CSV with commas")
  tab.press_in("Answers", "ctrl+a")
  tab.paste("Answers", "id,job\n1,nurse\n2")
  expect tab.texts(css(".preview li")) == ["1 nurse", "2"] and not says_set_aside(tab)
  tab.type("Answers", "nurse\ncook")
  expect tab.value("Read as") == "lines" and says_set_aside(tab)
}

test "a table under an empty line has its own headings, and counts a repeated id once" {
  tab = open_tab("/")
  tab.paste("Answers", "\nRespondent ID,Job\n1,nurse\n1,nurse\n2,cook")
  expect tab.is_visible("2 respondents, 0 blank") and tab.is_checked("Job")
  tab.click("Start coding")
  name_it(tab, "Nurse")
  expect counts(tab) == ["Nurse 1 50.0%"]
}

test "a second heading row isn't counted" {
  tab = start_with(["ResponseId\tQ1", "Response ID\tWhat is your job?", "R_1\tnurse", "R_2\tcook"])
  name_it(tab, "Nurse")
  expect queue(tab) == ["cook 1"] and counts(tab) == ["Nurse 1 50.0%"]
}

test "the blank rows above a heading are respondents once it's no longer a heading" {
  tab = open_tab("/")
  tab.paste("Answers", "\nJob\tTown\nnurse\tYork\n\ncook\tYork")
  expect tab.is_visible("3 respondents, 1 blank")
  tab.click("The first row is a heading")
  expect tab.is_visible("5 respondents, 2 blank") and tab.texts(css(".preview li"))[1] == "2 Job"
}
