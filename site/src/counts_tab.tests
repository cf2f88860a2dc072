import test_tabs { BrowserTab, css, open_tab }
import ./helpers { times }
import ./page_helpers {
  add_rule, add_wave, counts, coverage_key, downloaded, name_it, open_section, queue, start_over,
  start_with, table_rows,
}

with test_tabs

test "someone who says the same thing twice is counted once" {
  tab = start_with(["nurse, RN", "nurse / nurse", "", "cook and nurse", "cook", "vet", "RN"])
  name_it(tab, "Nurse")
  name_it(tab, "Nurse")
  name_it(tab, "Cook")
  open_section(tab, "Counts")
  expect table_rows(tab) == ["Nurse 4 66.7%", "Cook 2 33.3%"]
  expect tab.has_text(css(".summary"), "of the 6 who answered")
  expect tab.has_text(css(".summary"), "with 1 not yet fully coded")
  expect tab.texts(css(`tr:has(.bar[style*=" 50"])`)) == ["Cook 2 33.3%"]
  tab.click("Download counts")
  expect downloaded(tab)
    == ["Category,Respondents,Percent of those who answered", "Nurse,4,66.7", "Cook,2,33.3"]
}

test "with no categories, the counts say what to do" {
  tab = start_with(["nurse"])
  open_section(tab, "Counts")
  expect tab.is_visible("Name a cluster, and its category will be counted here.")
}

test "merging two categories doesn't count someone who was in both twice" {
  tab = start_with(["chef, cook", "chef", "chef", "cook"])
  name_it(tab, "Chef")
  name_it(tab, "cook")
  open_section(tab, "Counts")
  tab.click("Rename Chef")
  name_it(tab, "COOK")
  expect table_rows(tab) == ["cook 4 100.0%"]
  tab.click("Rename cook")
  name_it(tab, "Cook")
  expect table_rows(tab) == ["Cook 4 100.0%"]
}

test "a blank or abandoned name changes nothing, and a deletion can be undone" {
  tab = start_with(["chef"])
  name_it(tab, "Chef")
  tab.click("See the counts")
  tab.click("Rename Chef")
  name_it(tab, "  ")
  tab.type("Category", "Zoo")
  tab.click("Cancel")
  tab.click("Delete Chef")
  expect coverage_key(tab) == "0 by hand, 0 automatic, 0 tied, 1 to name"
  tab.click("Undo")
  expect table_rows(tab) == ["Chef 1 100.0%"]
}

test "a deleted category's people wait, and don't move to one that's spelled nearly like it" {
  tab = start_with(times(8, "waiter") + times(5, "writer"))
  name_it(tab, "Waiter")
  name_it(tab, "Writer")
  add_wave(tab, times(3, "waiter") + ["writer", "Writer"])
  open_section(tab, "Counts")
  tab.click("Delete Writer")
  expect table_rows(tab) == ["Waiter 3 60.0%"]
  open_section(tab, "Name clusters")
  expect queue(tab) == ["writer 2"]
  tab.click("Undo")
  expect counts(tab) == ["Waiter 3 60.0%", "Writer 2 40.0%"]
}

const field = "Fold categories under"

const five_rows: List<Text> = [
  "Nurse 5 41.7%", "Cook 3 25.0%", "Vet 2 16.7%", "Judge 1 8.3%", "Pilot 1 8.3%",
]

const under_three: List<Text> = [
  "Nurse 5 41.7%",
  "Cook 3 25.0%",
  "All others (3 categories) 4 33.3%",
]

// Names five jobs, with Judge last, and opens Counts.
fn start_five_jobs() -> BrowserTab {
  tab = start_with(times(5, "nurse") + times(3, "cook") + times(2, "vet") + ["pilot", "judge"])
  for name in ["Nurse", "Cook", "Vet", "Pilot", "Judge"] { name_it(tab, name) }
  open_section(tab, "Counts")
  tab
}

fn fold_under(tab: BrowserTab, typed: Str) -> List<Text> {
  tab.type(field, typed)
  table_rows(tab)
}

fn folded(tab: BrowserTab) -> List<Text> { tab.texts(css(".folded .category")) }

fn complaints(tab: BrowserTab) -> List<Text> { tab.texts(css(".fold [role=alert]")) }

test "the small categories become one row, on the page and in the download" {
  set_time_limit(120s)
  tab = start_five_jobs()
  expect tab.value(field) == "" and table_rows(tab) == five_rows and folded(tab).is_empty()
  expect fold_under(tab, "3") == under_three and folded(tab) == ["Vet", "Judge", "Pilot"]
  expect tab.count(css("tbody button")) == 4 and tab.is_visible("Delete Cook")

  // The download keeps the default order, however the table is sorted.
  tab.click("Category")
  expect table_rows(tab) == under_three.reversed()
  tab.click("Download counts")
  expect downloaded(tab) == [
    "Category,Respondents,Percent of those who answered",
    "Nurse,5,41.7",
    "Cook,3,25.0",
    "All others (3 categories),4,33.3",
  ]
}

test "the folded row is last however large it is, and its bar stays in its track" {
  set_time_limit(120s)
  tab = start_five_jobs()
  expect fold_under(tab, "4") == ["Nurse 5 41.7%", "All others (4 categories) 7 58.3%"]
  expect tab.texts(css(`tr:has(.bar[style*=" 71."])`)) == ["Nurse 5 41.7%"]
  expect tab.texts(css(`tr:has(.bar[style*=" 100"])`)) == ["All others (4 categories) 7 58.3%"]
  expect fold_under(tab, "6") == ["All others (5 categories) 12 100.0%"]
}

// The coverage bar, the coded table's file and the codebook's.
fn all_but_the_counts(tab: BrowserTab) -> (Text, List<Text>, List<Text>) {
  open_section(tab, "Coded table")
  tab.click("Download table")
  coded = downloaded(tab)
  open_section(tab, "Codebook")
  tab.click("Save codebook")
  (coverage_key(tab), coded, downloaded(tab))
}

test "folding changes nothing in the codebook, the coded table or the coverage bar" {
  set_time_limit(120s)
  tab = start_five_jobs()
  was = all_but_the_counts(tab)
  expect was.1[0] == "Respondent,Answer,Categories,Status,Cook,Judge,Nurse,Pilot,Vet"
  open_section(tab, "Counts")
  expect fold_under(tab, "6").size == 1 and all_but_the_counts(tab) == was
}

test "anything but a whole number folds nothing and says why, and no entry is a step for Undo" {
  set_time_limit(120s)
  tab = start_five_jobs()
  for typed in ["2.5", "-1"] {
    expect fold_under(tab, "6").size == 1 and complaints(tab).is_empty()
    expect fold_under(tab, typed) == five_rows and folded(tab).is_empty()
    expect complaints(tab)
      == ["Nothing is folded, since this takes a whole number of 0 or more, in digits alone."]
  }

  expect fold_under(tab, "") == five_rows and complaints(tab).is_empty()
  tab.click("Undo")
  expect table_rows(tab) == five_rows.filter(row => row != "Judge 1 8.3%")
  tab.type(field, "3")
  tab.click("Redo")
  expect table_rows(tab) == under_three
}

test "the number applies to every wave, and lasts through a reload until you start over" {
  set_time_limit(120s)
  tab = start_five_jobs()
  tab.type(field, "3")
  add_wave(tab, times(3, "vet") + ["nurse", "astronaut"])
  expect counts(tab) == ["Vet 3 60.0%", "All others (4 categories) 1 20.0%"]
  tab.reload()
  expect counts(tab) == ["Vet 3 60.0%", "All others (4 categories) 1 20.0%"]
  expect tab.value(field) == "3" and folded(tab) == ["Nurse", "Cook", "Judge", "Pilot"]

  start_over(tab)
  tab.reload()
  tab.type("Answers", "vet")
  tab.click("Start coding")
  open_section(tab, "Counts")
  expect tab.value(field) == ""
}

test "Not codable is never folded, and nor is one category alone" {
  tab = start_with(times(3, "nurse") + ["vet", "dunno"])
  name_it(tab, "Nurse")
  name_it(tab, "Vet")
  tab.click("Not codable")
  open_section(tab, "Counts")
  expect fold_under(tab, "2") == ["Nurse 3 60.0%", "Not codable 1 20.0%", "Vet 1 20.0%"]
  expect folded(tab).is_empty()
  expect fold_under(tab, "4") == ["Not codable 1 20.0%", "All others (2 categories) 4 80.0%"]
}

test "categories that have only rules are folded, and follow a rule's removal and its Undo" {
  set_time_limit(120s)
  tab = start_with(times(3, "nurse") + ["head cook", "farm vet"])
  name_it(tab, "Nurse")
  add_rule(tab, "cook", "Cook")
  add_rule(tab, "vet", "Vet")
  open_section(tab, "Counts")
  expect fold_under(tab, "2") == ["Nurse 3 60.0%", "All others (2 categories) 2 40.0%"]
  open_section(tab, "Keyword rules")
  tab.click("Remove vet for Vet")
  expect counts(tab) == ["Nurse 3 60.0%", "Cook 1 20.0%"]
  tab.click("Undo")
  expect table_rows(tab) == ["Nurse 3 60.0%", "All others (2 categories) 2 40.0%"]
}

test "a category with the folded row's name keeps its own row, and its buttons" {
  name = "All others (2 categories)"
  tab = start_with(times(2, "nurse") + ["vet/cook"])
  for category in [name, "Vet", "Cook"] { name_it(tab, category) }
  open_section(tab, "Counts")
  expect fold_under(tab, "2") == ["{name} 2 66.7%", "{name} 1 33.3%"]
  tab.click("Delete {name}")
  expect table_rows(tab) == ["{name} 1 33.3%"]
}

test "two tabs share the number, and setting it costs neither its Undo" {
  set_time_limit(120s)
  first = start_five_jobs()
  second = open_tab("/")
  open_section(second, "Counts")
  second.type(field, "3")
  expect table_rows(first) == under_three and not first.is_disabled("Undo")
  first.type(field, "")
  expect table_rows(second) == five_rows
}

test "the field, its complaint and the folded categories fit a phone" {
  set_time_limit(120s)
  tab = start_with(["teacher", "vet"])
  tab.resize(360, 740)
  name_it(tab, "Teachers, lecturers and everyone else who works in education")
  name_it(tab, "Pneumonoultramicroscopicsilicovolcanoconiosis_specialists")
  open_section(tab, "Counts")
  tab.type(field, "2")
  expect folded(tab).size == 2 and not tab.overflows_horizontally(css("html"))
  tab.type(field, "2.5")
  expect complaints(tab).size == 1 and not tab.overflows_horizontally(css("html"))
}
