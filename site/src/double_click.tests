// A double click on a button that codes or removes something does just what one click does.
import json
import test_tabs { BrowserTab, css, open_tab }
import ./codebook { Codebook }
import ./helpers { book_of, rule_for, times, wave_of }
import ./page_helpers {
  add_rule, counts, name_it, open_section, queue, rule_list, start_with, wave_names, write_rule,
}

with test_tabs

test "a double click codes one cluster" {
  tab = start_with(["cook", "vet", "nurse", "baker"])
  tab.double_click("Create Cook")
  tab.double_click("Not codable")
  expect queue(tab) == ["nurse 1", "baker 1"] and tab.is_visible("Coded 1 mention as Not codable.")
}

// The card's top spelling is unticked, so it still leads a cluster once this one is named.
fn start_with_teachers() -> BrowserTab {
  tab = start_with(times(9, "head teacher") + times(4, "art teacher") + times(2, "art preacher"))
  name_it(tab, "Teacher")
  tab.click("Include art teacher")
  tab
}

test "a double click on an offered category doesn't code the unticked top spelling" {
  set_time_limit(120s)
  tab = start_with_teachers()
  tab.double_click(css(".choices button", text: "Teacher"))
  expect queue(tab) == ["art teacher 4"] and counts(tab) == ["Teacher 11 73.3%"]
}

test "a double click on the main button doesn't make a category of the unticked top spelling" {
  set_time_limit(120s)
  tab = start_with(times(9, "bank clerk") + times(4, "baker") + times(2, "banker"))
  name_it(tab, "Banker")
  tab.click("Include baker")
  tab.type("Category", "Banker")
  tab.double_click("Add to Banker")
  expect queue(tab) == ["baker 4"] and counts(tab) == ["Banker 11 73.3%"]
}

test "a double click on Remove takes one rule" {
  set_time_limit(120s)
  tab = start_with(times(3, "staff nurse") + times(2, "head cook") + ["farm vet"])
  for name in ["Cook", "Nurse", "Vet"] { add_rule(tab, name.lower_ascii(), name) }
  tab.double_click("Remove cook for Cook")
  expect rule_list(tab) == ["nurse nurse Nurse 3", "vet vet Vet 1"]
}

test "a double click on Start coding adds one wave" {
  set_time_limit(120s)
  tab = open_tab("/")
  tab.type("Answers", "nurse")
  tab.double_click("Start coding")
  expect wave_names(tab) == ["Wave 1"]
  tab.click("Next wave")
  tab.type("Answers", "cook")
  tab.double_click("Start coding")
  expect wave_names(tab) == ["Wave 1", "Wave 2"]
}

// The buttons that code or remove something, each with its section.
table Button  | section: Str    | selector: Str {
  main        | "Name clusters" | ".cluster form .primary"
  offered     | "Name clusters" | ".choices button"
  suggested   | "Name clusters" | "[role=option]:first-child"
  uncodable   | "Name clusters" | ".cluster footer button:first-of-type"
  save_rule   | "Keyword rules" | "form footer .primary"
  remove      | "Keyword rules" | "[aria-label='Remove cook for Cook']"
  remove_twin | "Keyword rules" | "tr:has(+ tr [aria-label*=vet]) [aria-label^='Remove vet']"
  confirm     | "Check matches" | "[role=tabpanel] button.primary"
  delete      | "Counts"        | "[aria-label='Delete Cook']"
}

// In a browser of its own, with all made ready for the button.
fn start_before(button: Button, browser: Str) -> BrowserTab {
  answers = times(4, "art teacher") + times(2, "art preacher") + ["head cook", "farm vet", "pilot"]
  rules = [
    rule_for("cook", "Cook"), rule_for("nurse", "Nurse"), rule_for("vet", "Vet"),
    rule_for("vet", "Vet"),
  ]
  book = Codebook { ..book_of([("head teacher", "Teacher")]), rules }
  tab = open_tab("/", browser: browser)
  tab.store(:local, "waves", json.encode([wave_of(answers)]))
  tab.store(:unsent, "codebook", json.encode(book))
  tab.reload()
  tab.click("Include art teacher")
  open_section(tab, button.section)
  match button {
    :suggested => tab.type("Category", "Tea")
    :save_rule => write_rule(tab, "zebra", "Zoo")
    :confirm => tab.click(css("thead input[type=checkbox]"))
    else => {}
  }

  tab
}

fn outcome(tab: BrowserTab) -> (Text?, Text, Int) {
  (tab.stored(:unsent, "codebook"), tab.screen(), tab.count(css("#category:focus")))
}

test "a double tap on a button that stays in its place changes the codebook as one tap does" {
  set_time_limit(120s)
  button = each(Button.main, Button.offered, Button.uncodable, Button.remove_twin)
  (once, twice) = (start_before(button, "once"), start_before(button, "twice"))
  box = twice.bounding_box(css(button.selector))
  once.tap(css(button.selector))
  for _ in 0..2 {
    twice.finger_down(css("html"), box.x + box.width / 2.0, box.y + box.height / 2.0)
    twice.finger_up()
  }

  expect outcome(twice).0 == outcome(once).0
}

test "quick Enters still name a cluster each, and quick clicks on Undo take back one each" {
  set_time_limit(120s)
  tab = start_with_teachers()
  tab.press_in("Category", "enter")
  tab.press("enter")
  expect queue(tab).is_empty()
  tab.double_click("Undo")
  expect queue(tab) == ["art teacher 6"]
}

test "a double click on any button that codes or removes leaves all as one click does" {
  set_time_limit(120s)
  button = each(Button.all)
  (once, twice) = (start_before(button, "once"), start_before(button, "twice"))
  before = outcome(once)
  once.click(css(button.selector))
  twice.double_click(css(button.selector))
  expect outcome(once).0 != before.0 and outcome(twice) == outcome(once)
}
