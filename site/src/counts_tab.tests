import test_tabs { css }
import ./page_helpers { coverage_key, downloaded, name_it, start_with, table_rows }

with test_tabs

test "someone who says the same thing twice is counted once" {
  tab = start_with(["nurse, RN", "nurse / nurse", "", "cook and nurse", "cook", "vet", "RN"])
  name_it(tab, "Nurse")
  name_it(tab, "Nurse")
  name_it(tab, "Cook")
  tab.click("Counts")
  expect table_rows(tab) == ["Nurse 4 66.7%", "Cook 2 33.3%"]
  expect tab.has_text(css(".summary"), "of the 6 who answered")
  expect tab.has_text(css(".summary"), "with 1 not yet fully coded")
  expect tab.texts(css(`tr:has(.bar[style*=" 50"])`)) == ["Cook 2 33.3%"]
  tab.click("Download counts")
  expect downloaded(tab)
    == ["Category,Respondents,Percent of those who answered", "Nurse,4,66.7", "Cook,2,33.3"]
}

test "with no categories, the counts say what to do" {
  tab = start_with(["nurse"])
  tab.click("Counts")
  expect tab.is_visible("Name a cluster, and its category will be counted here.")
}

test "merging two categories doesn't count someone who was in both twice" {
  tab = start_with(["chef, cook", "chef", "chef", "cook"])
  name_it(tab, "Chef")
  name_it(tab, "cook")
  tab.click("Counts")
  tab.click("Rename Chef")
  name_it(tab, "COOK")
  expect table_rows(tab) == ["cook 4 100.0%"]
  tab.click("Rename cook")
  name_it(tab, "Cook")
  expect table_rows(tab) == ["Cook 4 100.0%"]
}

test "a blank or abandoned name changes nothing, and a deletion can be undone" {
  tab = start_with(["chef"])
  name_it(tab, "Chef")
  tab.click("See the counts")
  tab.click("Rename Chef")
  name_it(tab, "  ")
  tab.type("Category", "Zoo")
  tab.click("Cancel")
  tab.click("Delete Chef")
  expect coverage_key(tab) == "0 by hand, 0 automatic, 0 tied, 1 to name"
  tab.click("Undo")
  expect table_rows(tab) == ["Chef 1 100.0%"]
}
