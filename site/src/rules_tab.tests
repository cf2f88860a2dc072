import random
import test_tabs { BrowserTab, css }
import ./helpers { times }
import ./page_helpers {
  add_rule, add_wave, counts, coverage_key, downloaded, name_it, open_file, open_section, preview,
  queue, rule_list, start_over, start_with, write_rule,
}

with test_tabs

fn start_dental(seed: Int) -> BrowserTab {
  tab = start_with([
    "senior dental nurse",
    "nurse (dental)",
    "senior nurse/head nurse",
    "nurse teacher",
    "dental nurse teacher",
  ])
  var rng = random.new(seed)
  var rules: List<(Text, Text)> = [
    ("nurse", "Nurse"), ("dental nurse", "Dental"), ("teacher", "Teacher"),
  ]
  rng.shuffle(edit rules)
  for (words, category) in rules { add_rule(tab, words, category) }
  tab
}

// The categories that a phrase's card lists as tied.
fn rivals(tab: BrowserTab, title: Str) -> List<Text> {
  open_section(tab, "Name clusters")
  tab.click(css("#queue .title", text: title))
  tab.texts(css(".tie .choices button"))
}

test "a rule gives way to one with more words, and rules that disagree make a tie" {
  set_time_limit(120s)
  tab = start_dental(each(0..3))
  expect rule_list(tab)
    == ["dental nurse dental nurse Dental 2", "nurse nurse Nurse 2", "teacher teacher Teacher 0"]
  expect counts(tab) == ["Dental 2 40.0%", "Nurse 1 20.0%", "Teacher 0 0.0%"]
  expect rivals(tab, "nurse teacher") == ["Nurse", "Teacher"]
  expect rivals(tab, "dental nurse teacher") == ["Dental", "Teacher"]
  expect coverage_key(tab) == "0 by hand, 4 automatic, 2 tied, 0 to name"
  open_section(tab, "Coded table")
  tab.click("Download table")
  expect downloaded(tab)[..2] == [
    "Respondent,Answer,Categories,Status,Dental,Nurse,Teacher",
    "1,senior dental nurse,Dental,Coded,1,0,0",
  ]
}

// What a tie's card says, and then its categories.
fn tie(tab: BrowserTab, title: Str) -> List<Text> {
  categories = rivals(tab, title)
  tab.texts(css(".tie .choices > span")) + categories
}

test "a tie says that it's equally close only if typos alone give that very tie" {
  set_time_limit(120s)
  by_typos = "Your call. It's equally close to"
  by_rules = "Your call. With your keyword rules, it could be"
  tab = start_with(times(5, "head waiter") + times(5, "head writer"))
  name_it(tab, "Waiter")
  name_it(tab, "Writer")
  add_wave(tab, ["head witer", "head writter", "head cook"])
  expect tie(tab, "head witer") == [by_typos, "Waiter", "Writer"]
  add_rule(tab, "head", "Waiter")
  expect tie(tab, "head witer") == [by_typos, "Waiter", "Writer"]
  expect tie(tab, "head writter") == [by_rules, "Waiter", "Writer"]
  add_rule(tab, "head", "Boss")
  expect tie(tab, "head witer") == [by_rules, "Boss", "Waiter", "Writer"]
  expect tie(tab, "head cook") == [by_rules, "Boss", "Waiter"]
}

test "merging carries rules along, and deleting removes them until it's undone" {
  set_time_limit(120s)
  tab = start_dental(0)
  open_section(tab, "Counts")
  tab.click("Rename Teacher")
  tab.type(css("dialog input"), "Nurse")
  tab.click("Rename")
  expect counts(tab) == ["Dental 2 40.0%", "Nurse 2 40.0%"]
  expect rivals(tab, "dental nurse teacher") == ["Dental", "Nurse"]
  open_section(tab, "Counts")
  tab.click("Delete Dental")
  expect counts(tab) == ["Nurse 5 100.0%"]
  expect rule_list(tab) == ["nurse nurse Nurse 6", "teacher teacher Nurse 2"]
  tab.click("Undo")
  expect counts(tab) == ["Dental 2 40.0%", "Nurse 2 40.0%"] and rule_list(tab).size == 3
}

test "a rule's words and exceptions follow the steps" {
  tab = start_with(["shop mgr", "asst shop manager", "deputy manager", "managers"])
  add_rule(tab, "Manager", "Manager", exceptions: "deputy assistant")
  expect rule_list(tab)
    == ["Manager (except deputy assistant) manager (except assistant deputy) Manager 1"]
  open_section(tab, "Name clusters")
  expect queue(tab) == ["asst shop manager 1", "deputy manager 1", "managers 1"]
  tab.click("Expand short forms")
  expect queue(tab) == ["shop mgr 1", "deputy manager 1", "managers 1"]
}

test "rules apply to the next wave beside the decisions, and are in the codebook's file" {
  set_time_limit(120s)
  tab = start_with(["nursery nurse"])
  name_it(tab, "Childcare")
  add_rule(tab, "nurse", "Nurse")
  add_wave(tab, ["nursery nurse", "Nurse (nursery)", "nursey nurse", "night nurse"])
  expect coverage_key(tab) == "1 by hand, 2 automatic, 1 tied, 0 to name"
  expect counts(tab) == ["Childcare 2 50.0%", "Nurse 1 25.0%"]
  expect rivals(tab, "nursey nurse") == ["Childcare", "Nurse"]

  open_section(tab, "Codebook")
  tab.click("Save codebook")
  file = downloaded(tab).join("\n")
  start_over(tab)
  tab.type("Answers", "staff nurse")
  tab.click("Start coding")
  open_section(tab, "Codebook")
  open_file(tab, file)
  tab.reload()
  expect counts(tab) == ["Nurse 1 100.0%", "Childcare 0 0.0%"]
}

test "a rule with no words or no category is refused, and the form says why" {
  tab = start_with(["nurse"])
  add_rule(tab, "   ", "Nurse")
  expect tab.texts(css("form [role=alert]")) == ["A rule needs at least one word."]
  add_rule(tab, "nurse", "")
  expect tab.texts(css("form [role=alert]")) == ["A rule needs a category."]
  expect coverage_key(tab) == "0 by hand, 0 automatic, 0 tied, 1 to name"
  expect tab.is_disabled("Undo")
}

test "adding, editing and removing a rule are one step each for Undo" {
  set_time_limit(120s)
  tab = start_with(["RN", "night nurse", "vet nurse"])
  name_it(tab, "Nurse")
  add_rule(tab, "nurse", " NURSE")
  tab.click("Edit nurse for Nurse")
  expect tab.value(css("#rule-words")) == "nurse" and tab.is_focused(css("#rule-words"))
  tab.type(css("#rule-exceptions"), "vet")
  tab.click("Save rule")
  expect tab.value(css("#rule-words")) == "" and tab.is_visible("Add a rule")
  tab.click("Remove nurse (except vet) for Nurse")
  expect coverage_key(tab) == "1 by hand, 0 automatic, 0 tied, 2 to name"
  tab.click("Undo")
  expect rule_list(tab) == ["nurse (except vet) nurse (except vet) Nurse 1"]
  tab.click("Undo")
  expect rule_list(tab) == ["nurse nurse Nurse 2"]
  tab.click("Undo")
  expect coverage_key(tab) == "1 by hand, 0 automatic, 0 tied, 2 to name"
}

test "an edit that's canceled changes nothing, and the next rule is a new one" {
  tab = start_with(["night nurse", "vet"])
  add_rule(tab, "nurse", "Nurse")
  tab.click("Edit nurse for Nurse")
  write_rule(tab, "night", "Other")
  tab.click("Cancel")
  add_rule(tab, "vet", "Vet")
  expect rule_list(tab) == ["nurse nurse Nurse 1", "vet vet Vet 1"]
}

test "the form shows what a new or an edited rule would change, and changes nothing" {
  set_time_limit(120s)
  tab = start_with(["vet nurse", "night nurse", "night nurse", "cook"])
  write_rule(tab, "zebra", "Nurse")
  expect preview(tab) == ["Saving this would change nothing in this wave."]
  write_rule(tab, "nurse", "Nurse")
  expect preview(tab) == [
    "Saving this would change 3 mentions of 2 phrases.",
    "night nurse To name Nurse 2",
    "vet nurse To name Nurse 1",
  ]
  tab.click("Mentions")
  expect tab.is_disabled("Undo")
  tab.click("Save rule")
  tab.click("Edit nurse for Nurse")
  tab.type(css("#rule-exceptions"), "vet")
  expect preview(tab)
    == ["Saving this would change 1 mention of 1 phrase.", "vet nurse Nurse To name 1"]
  expect coverage_key(tab) == "0 by hand, 3 automatic, 0 tied, 1 to name"
}

test "the preview follows the open wave and the steps" {
  tab = start_with(["vet nurse"])
  write_rule(tab, "nurse", "Nurse")
  add_wave(tab, ["Head NURSE", "night nurse"])
  expect preview(tab)[1..] == ["Head NURSE To name Nurse 1", "night nurse To name Nurse 1"]
  tab.click("Fold case")
  expect preview(tab)[1..] == ["night nurse To name Nurse 1"]
}

fn offered(tab: BrowserTab) -> List<Text> { tab.texts(css(".offers button")) }

test "an offer fills in the form, and codes the long tail from when it's saved until it's removed" {
  set_time_limit(120s)
  tail: List<Text> = ["Nurse at a hospital", "nursery assistant", "senior nusre"]
  tab = start_with(times(6, "nurse") + times(5, "senior nurse") + tail)
  name_it(tab, "Nurse")
  open_section(tab, "Keyword rules")
  expect offered(tab) == ["nurse for Nurse 6"]
  tab.click(css(".offers button"))
  expect preview(tab) == [
    "Saving this would change 6 mentions of 2 phrases.",
    "senior nurse To name Nurse 5",
    "Nurse at a hospital To name Nurse 1",
  ]
  expect coverage_key(tab) == "6 by hand, 0 automatic, 0 tied, 8 to name"
  tab.click("Save rule")
  expect coverage_key(tab) == "6 by hand, 6 automatic, 0 tied, 2 to name"
  expect offered(tab).is_empty() and counts(tab) == ["Nurse 12 85.7%"]
  open_section(tab, "Keyword rules")
  tab.click("Remove nurse for Nurse")
  expect coverage_key(tab) == "6 by hand, 0 automatic, 0 tied, 8 to name"
  expect counts(tab) == ["Nurse 6 42.9%"]
}

test "an offer reads as the phrase that was coded does" {
  tab = start_with(times(2, "sales assistant") + ["senior sales assistant"])
  name_it(tab, "Sales")
  open_section(tab, "Keyword rules")
  expect offered(tab) == ["sales assistant for Sales 1"]
  tab.click(css(".offers button"))
  expect tab.value(css("#rule-words")) == "sales assistant"
  tab.click("Save rule")
  expect counts(tab) == ["Sales 3 100.0%"]
}

test "an offer leaves out what's unticked, and is a new rule even if another was being edited" {
  set_time_limit(120s)
  tab = start_with(times(3, "nurse") + times(2, "vet nurse") + ["night nurse", "head cook"])
  name_it(tab, "Nurse")
  add_rule(tab, "cook", "Cook")
  open_section(tab, "Name clusters")
  tab.click("Include vet nurse")
  open_section(tab, "Keyword rules")
  expect offered(tab) == ["nurse for Nurse 1"]
  tab.click("Edit cook for Cook")
  tab.click(css(".offers button"))
  tab.click("Save rule")
  expect rule_list(tab) == ["cook cook Cook 1", "nurse nurse Nurse 1"]
}

test "the section fits a phone, with offers, a preview and a long rule" {
  set_time_limit(120s)
  long = "Teachers, lecturers and everyone else who works in education"
  tab = start_with(times(2, "teacher") + ["head teacher", "night nurse"])
  tab.resize(360, 740)
  name_it(tab, long)
  add_rule(tab, "pneumonoultramicroscopicsilicovolcanoconiosis nurse", long, exceptions: long)
  tab.click(css(".offers button"))
  expect preview(tab).size == 2 and not tab.overflows_horizontally(css("html"))
  tab.click("Save rule")
  expect coverage_key(tab) == "2 by hand, 1 automatic, 0 tied, 1 to name"
}
