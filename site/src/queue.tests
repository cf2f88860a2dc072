import test_tabs { css }
import ./helpers { times }
import ./page_helpers { add_wave, counts, coverage_key, name_it, queue, start_with }

with test_tabs

test "clusters are named from the most common down, by the keyboard alone" {
  tab = start_with(["cook", "nurse", "nurse", "NURSE", "nusre", "Cook / RN"])
  expect queue(tab) == ["nurse 4", "cook 2", "RN 1"]
  expect tab.texts(css(".groups .typed")) == ["nurse ×2", "NURSE", "nusre"]
  expect tab.texts(css(".groups .count")) == ["3", "1"]
  tab.press_in("Category", "enter")
  expect tab.is_visible("Coded 4 mentions as Nurse.") and tab.is_visible("57% coded")
  expect tab.has_text(css(".coverage"), "4 of 6 respondents fully coded")
  tab.press("enter")
  expect queue(tab) == ["RN 1"] and tab.is_visible("Create RN")
  tab.type("Category", " nurse")
  tab.click("Add to Nurse")
  expect tab.is_visible("Every answer is coded") and tab.is_visible("100% coded")
  expect tab.is_focused("See the counts")
  tab.reload()
  expect coverage_key(tab) == "7 by hand, 0 automatic, 0 tied, 0 to name"
}

test "an unticked spelling isn't coded, not even automatically" {
  tab = start_with(["baker", "baker", "banker"])
  tab.click("Include banker")
  expect tab.texts(css(".mentions")) == ["2 mentions"]
  tab.click("Create Baker")
  expect queue(tab) == ["banker 1"] and tab.is_checked("Include banker")
}

test "an unticked spelling still waits when a step is changed, or it's typed another way" {
  tab = start_with(["baker", "baker", "banker,"])
  tab.click("Include banker")
  tab.click("Create Baker")
  tab.click("Split multiple answers")
  expect queue(tab) == ["banker, 1"]
  add_wave(tab, ["Banker", "a BANKER!", "bakr"])
  expect queue(tab) == ["Banker 2"]
  expect coverage_key(tab) == "0 by hand, 1 automatic, 0 tied, 2 to name"
}

test "the name follows what's ticked, and nothing can be coded with no ticks" {
  tab = start_with(["baker", "baker", "BANKER"])
  tab.click("Include baker")
  tab.click("Create Banker")
  expect queue(tab) == ["baker 2"] and tab.is_checked("Include baker")
  tab.click("Include baker")
  name_it(tab, "Baker")
  expect queue(tab) == ["baker 2"] and tab.is_disabled("Not codable")
}

test "a tie waits for a person, and Enter doesn't settle it" {
  tab = start_with(List.filled(6, Text("waiter")) + List.filled(5, Text("writer")) + ["witer"])
  tab.click("Create Waiter")

  // So far "witer" is near just one category, and "writer" is too common to be taken for a typo.
  expect coverage_key(tab) == "6 by hand, 1 automatic, 0 tied, 5 to name"
  tab.click("Create Writer")
  tab.press("enter")
  expect coverage_key(tab) == "11 by hand, 0 automatic, 1 tied, 0 to name"
  expect queue(tab) == ["witer tie 1"] and tab.texts(css(".choices button")) == ["Waiter", "Writer"]
  tab.click("Writer")
  expect coverage_key(tab) == "12 by hand, 0 automatic, 0 tied, 0 to name"
}

test "a half-typed name doesn't follow a skip, and skipping wraps around" {
  tab = start_with(["cook", "cook", "vet"])
  tab.type("Category", "Che")
  tab.click("Skip")
  expect tab.value("Category") == "" and tab.is_visible("Create Vet")
  tab.click("Skip")
  expect tab.is_visible("Create Cook")
}

test "a category is offered if it shares a word, or as its name is typed" {
  tab = start_with(["nurse", "cook", "school nurse", "RN", "???"])
  name_it(tab, "Health")
  name_it(tab, "Food")
  expect tab.texts(css(".choices button")) == ["Health"]
  tab.click("Health")
  tab.type("Category", "hea")
  tab.press("down")
  tab.press("enter")
  expect queue(tab) == ["??? 1"] and tab.is_visible("Coded 1 mention as Health.")
}

test "clusters that a search finds can be named together" {
  tab = start_with(["cook", "school nurse", "nurse", "nurse", "nursery teacher", "vet"])
  tab.type("Find clusters", "zebra")
  expect tab.is_visible("Nothing that's left to name has “zebra” in it.")
  tab.type("Find clusters", "NURSE")
  expect queue(tab) == ["nurse 2", "school nurse 1", "nursery teacher 1"]
  tab.click("Name these together")
  tab.click("Include nursery teacher")
  tab.click("Create Nurse")
  expect tab.is_visible("Coded 3 mentions as Nurse.") and queue(tab) == ["nursery teacher 1"]

  // The search ends by itself once it has nothing left to show.
  name_it(tab, "Teacher")
  expect queue(tab) == ["cook 1", "vet 1"]
}

test "a tie that a search finds isn't named together with the rest" {
  set_time_limit(120s)
  tab = start_with(times(6, "waiter") + times(5, "writer"))
  name_it(tab, "Waiter")
  name_it(tab, "Writer")
  add_wave(tab, ["witer", "wiper cook", "table wiper"])
  tab.type("Find clusters", "wi")
  expect queue(tab) == ["witer tie 1", "wiper cook 1", "table wiper 1"]
  tab.click("Name these together")
  name_it(tab, "Cleaner")
  expect queue(tab) == ["witer tie 1"]
  expect counts(tab) == ["Cleaner 2 66.7%", "Waiter 0 0.0%", "Writer 0 0.0%"]
}

test "a fragment shows the answer that it was split out of" {
  tab = start_with(["bed and breakfast", "bed", "vet / cook"])
  expect tab.texts(css(".sources")) == ["Split out of “bed and breakfast”"]
  tab.click("Split multiple answers")
  expect tab.count(css(".sources")) == 0
}
