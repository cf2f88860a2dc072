// A double click on a button that codes or removes something does just what one click does.
import test_tabs { BrowserTab, css }
import ./helpers { times }
import ./page_helpers { add_rule, counts, name_it, queue, rule_list, start_with }

with test_tabs

// The card's top spelling is unticked, so it still leads a cluster once this one is named.
fn start_with_teachers() -> BrowserTab {
  tab = start_with(times(9, "head teacher") + times(4, "art teacher") + times(2, "art preacher"))
  name_it(tab, "Teacher")
  tab.click("Include art teacher")
  tab
}

test "a double click on an offered category doesn't code the unticked top spelling" {
  tab = start_with_teachers()
  tab.double_click(css(".choices button", text: "Teacher"))
  expect queue(tab) == ["art teacher 4"] and counts(tab) == ["Teacher 11 73.3%"]
}

test "a double click on the main button doesn't make a category of the unticked top spelling" {
  tab = start_with(times(9, "bank clerk") + times(4, "baker") + times(2, "banker"))
  name_it(tab, "Banker")
  tab.click("Include baker")
  tab.type("Category", "Banker")
  tab.double_click("Add to Banker")
  expect queue(tab) == ["baker 4"] and counts(tab) == ["Banker 11 73.3%"]
}

test "a double click on Remove takes one rule" {
  set_time_limit(120s)
  tab = start_with(times(3, "staff nurse") + times(2, "head cook") + ["farm vet"])
  for name in ["Cook", "Nurse", "Vet"] { add_rule(tab, name.lower_ascii(), name) }
  tab.double_click("Remove cook for Cook")
  expect rule_list(tab) == ["nurse nurse Nurse 3", "vet vet Vet 1"]
}
