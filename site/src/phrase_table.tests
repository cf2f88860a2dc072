import test_tabs { BrowserTab, css, in_row, role }
import ./page_helpers {
  add_rule, add_wave, counts, coverage_key, name_it, open_section, queue, start_with, table_rows,
}

with test_tabs

fn second_wave() -> BrowserTab {
  tab = start_with(["baker", "cook"])
  name_it(tab, "Baker")
  name_it(tab, "Chef")
  add_wave(tab, ["bakr", "banker", "banker", "COOK", "baker / baker", "baker"])
  open_section(tab, "Check matches")
  tab
}

fn select(tab: BrowserTab, phrase: Str) { tab.click(in_row(phrase, role(:checkbox))) }

test "a match that's moved by hand stays where it was put" {
  tab = second_wave()
  expect table_rows(tab) == ["banker Baker 2", "bakr Baker 1", "COOK Chef 1"]
  expect tab.texts(css("[role=tab] .badge")) == ["3"] and tab.is_disabled("Move to…")
  select(tab, "banker")
  tab.click("Move to…")
  tab.type(css("dialog input"), "Finance")
  tab.click("Move")
  open_section(tab, "Codebook")
  expect table_rows(tab) == ["baker Baker 3", "cook Chef 0", "banker Finance 2"]
  expect tab.has_text(css(".summary"), "3 phrases in 3 categories")
}

test "confirmed matches outlast the steps that found them, and a rejected one waits" {
  tab = second_wave()
  select(tab, "banker")
  tab.click("Send back")
  expect table_rows(tab) == ["bakr Baker 1", "COOK Chef 1"]
  tab.click(css("thead input"))
  tab.click("Confirm")
  for step in ["Gather near spellings", "Fold case"] { tab.click(step) }
  expect coverage_key(tab) == "3 by hand, 2 automatic, 0 tied, 2 to name"
  open_section(tab, "Counts")
  expect table_rows(tab) == ["Baker 3 50.0%", "Chef 1 16.7%"]
}

test "a decision can be sent back from the codebook" {
  tab = second_wave()
  open_section(tab, "Codebook")
  select(tab, "cook")
  tab.click("Send back")
  open_section(tab, "Name clusters")
  expect queue(tab) == ["COOK 1"]
}

test "what a rule coded is listed with it, and stays where it's confirmed or moved" {
  set_time_limit(120s)
  tab = start_with(["cook"])
  name_it(tab, "Chef")
  add_rule(tab, "Nurse", "Nurse", exceptions: "dental")
  add_rule(tab, "midwife", "Nurse")
  add_wave(tab, ["night nurse", "night nurse", "vet nurse", "nurse midwife", "COOK"])
  open_section(tab, "Check matches")
  expect table_rows(tab) == [
    "night nurse Nurse Nurse (except dental) 2",
    "vet nurse Nurse Nurse (except dental) 1",
    "nurse midwife Nurse Nurse (except dental); midwife 1",
    "COOK Chef 1",
  ]
  select(tab, "night nurse")
  tab.click("Confirm")
  select(tab, "vet nurse")
  tab.click("Move to…")
  tab.type(css("dialog input"), "Vet")
  tab.click("Move")
  expect coverage_key(tab) == "3 by hand, 2 automatic, 0 tied, 0 to name"
  expect counts(tab) == ["Nurse 3 60.0%", "Chef 1 20.0%", "Vet 1 20.0%"]
}

test "a phrase that's sent back keeps its whole spelling from the rules, in the next wave too" {
  tab = start_with(["vet nurse", "night nurse"])
  add_rule(tab, "nurse", "Nurse")
  open_section(tab, "Check matches")
  select(tab, "vet nurse")
  tab.click("Send back")
  add_wave(tab, ["vet nurse", "Vet Nurse", "senior vet nurse"])
  expect counts(tab) == ["Nurse 1 33.3%"]
  open_section(tab, "Name clusters")
  expect queue(tab) == ["vet nurse 2"]
}
