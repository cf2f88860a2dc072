import test_tabs
import ./page_helpers {
  add_wave, choose_wave, coverage_key, name_it, open_section, queue, start_over, start_with,
  table_rows,
}

with test_tabs

test "the next wave is coded by the first one's decisions, and has its own counts" {
  tab = start_with(["nurse", "cook"])
  name_it(tab, "Nurse")
  name_it(tab, "Cook")
  add_wave(tab, ["nurse", "NURSE!", "nusre / vet"])
  expect coverage_key(tab) == "1 by hand, 2 automatic, 0 tied, 1 to name"
  open_section(tab, "Counts")
  expect table_rows(tab) == ["Nurse 3 100.0%", "Cook 0 0.0%"]
  expect tab.is_visible("Waves: Wave 2")
  choose_wave(tab, "Wave 1")
  expect table_rows(tab) == ["Cook 1 50.0%", "Nurse 1 50.0%"]
  tab.reload()
  expect tab.is_visible("Waves: Wave 1")
}

test "a wave with a name that's taken doesn't replace the first, and can be removed alone" {
  tab = start_with(["nurse"])
  tab.click("Next wave")
  tab.type("Answers", "vet")
  tab.type("Name of this wave", "Wave 1")
  tab.click("Start coding")
  for answer in ["Cancel", "Remove"] {
    expect queue(tab) == ["vet 1"]
    tab.click("Waves: Wave 1 (2)")
    tab.click("Remove this wave…")
    tab.click(answer)
  }

  expect queue(tab) == ["nurse 1"]
}

test "starting over forgets the decisions too" {
  tab = start_with(["nurse"])
  name_it(tab, "Nurse")
  start_over(tab)
  tab.type("Answers", "nurse")
  tab.click("Start coding")
  expect queue(tab) == ["nurse 1"] and tab.is_disabled("Undo")
}
