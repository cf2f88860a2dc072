import test_tabs
import ./page_helpers { queue, start_with, table_rows }

test "the example in README.md runs as it's shown" with test_tabs {
  tab = start_with(["nurse", "Nurse", "nusre", "nurse / NURSE", "cook and nurse", "cook", "vet"])
  expect queue(tab) == ["nurse 6", "cook 2", "vet 1"]
  for button in ["Create Nurse", "Create Cook", "Create Vet"] { tab.click(button) }
  expect tab.is_visible("100% coded")
  tab.click("See the counts")
  expect table_rows(tab) == ["Nurse 5 71.4%", "Cook 2 28.6%", "Vet 1 14.3%"]
}
