import test_tabs { open_tab }
import ./page_helpers { name_it, queue, start_with }

with test_tabs

test "a decision can be undone and redone, by button or by key" {
  tab = start_with(["nurse", "cook", "vet"])
  expect tab.is_disabled("Undo") and tab.is_disabled("Redo")
  name_it(tab, "Nurse")
  name_it(tab, "Cook")
  tab.click("Undo that")
  expect queue(tab) == ["cook 1", "vet 1"] and tab.is_focused("Category")
  tab.press("ctrl+z")
  expect queue(tab) == ["nurse 1", "cook 1", "vet 1"]
  tab.click("Redo")
  tab.press("ctrl+shift+z")
  expect queue(tab) == ["vet 1"]
  tab.click("Undo")
  expect queue(tab) == ["cook 1", "vet 1"]
}

test "two tabs share their decisions, and neither can undo the other's" {
  first = start_with(["nurse", "cook", "vet"])
  second = open_tab("/")
  name_it(first, "Nurse")
  name_it(second, "Cook")
  expect queue(first) == ["vet 1"] and queue(second) == ["vet 1"]
  expect first.is_disabled("Undo")
}
