// What the page shows when an answer is spelled nearly like another job.
import test_tabs { BrowserTab, css }
import ./helpers { times }
import ./page_helpers {
  add_wave, counts, coverage_key, name_it, open_section, queue, start_with, table_rows,
}

with test_tabs

// Opens the page on a first wave of these answers, and gives each its category.
fn start_coded(decisions: List<(Text, Text)>) -> BrowserTab {
  tab = start_with(decisions.map(decision => decision.0))
  for (_, category) in decisions { name_it(tab, category) }
  tab
}

test "a short word isn't taken for another inside a phrase" {
  tab = start_coded([("IT manager", "IT")])
  add_wave(tab, ["HR manager", "IT manger", "Manager (IT)"])
  expect coverage_key(tab) == "0 by hand, 2 automatic, 0 tied, 1 to name"
  expect queue(tab) == ["HR manager 1"]
  expect counts(tab) == ["IT 2 66.7%"]
}

test "a word can't borrow the allowance of the words beside it" {
  tab = start_coded([("full time barber", "Barber"), ("junior waiter", "Waiter")])
  add_wave(tab, ["full time carer", "junior painter", "full time barbr"])
  expect queue(tab) == ["full time carer 1", "junior painter 1"]
  expect counts(tab) == ["Barber 1 33.3%", "Waiter 0 0.0%"]
}

test "phrases that differ in a short word are two clusters" {
  tab = start_with(["IT manager", "IT manager", "IT manager", "HR manager"])
  expect queue(tab) == ["IT manager 3", "HR manager 1"]
  expect tab.texts(css(".steps .left")).last() == "2"
}

test "a lost space is forgiven, and so is a typo in each word that's long enough" {
  tab = start_coded([("bus driver", "Driver"), ("office manager", "Office")])
  add_wave(tab, ["busdriver", "ofice manger", "bu driver"])
  expect queue(tab) == ["bu driver 1"]
  expect counts(tab) == ["Driver 1 33.3%", "Office 1 33.3%"]
}

test "a word that many people typed isn't taken for a slip" {
  tab = start_coded([("unemployed", "Unemployed")])
  add_wave(tab, times(30, "unemployed") + times(3, "employed") + times(2, "Employed"))
  expect coverage_key(tab) == "30 by hand, 0 automatic, 0 tied, 5 to name"
  expect queue(tab) == ["employed 5"]
  expect counts(tab) == ["Unemployed 30 85.7%"]
}

test "an uncoded word is offered ticked beside a far more common one, and the card shows both" {
  tab = start_with(times(30, "unemployed") + times(5, "employed"))
  expect queue(tab) == ["unemployed 35"] and tab.is_checked("Include employed")
  expect tab.texts(css(".groups .typed")) == ["unemployed ×30", "employed ×5"]
}

test "the same spelling is matched however common it is, and so is a slip with four mentions" {
  tab = start_coded([("nurse", "Nurse")])
  add_wave(tab, times(6, "NURSE") + times(4, "nusre"))
  expect coverage_key(tab) == "0 by hand, 10 automatic, 0 tied, 0 to name"
  expect counts(tab) == ["Nurse 10 100.0%"]
}

test "a common spelling that's equally close to two categories is still a tie" {
  tab = start_with(times(5, "head waiter") + times(5, "head writer"))
  name_it(tab, "Waiter")
  name_it(tab, "Writer")
  add_wave(tab, times(5, "head witer"))
  expect coverage_key(tab) == "0 by hand, 0 automatic, 5 tied, 0 to name"
  expect tab.texts(css(".choices button")) == ["Waiter", "Writer"]
}

test "only the open wave says how common a spelling is" {
  tab = start_with(times(6, "waiter") + times(5, "writer"))
  name_it(tab, "Waiter")
  expect queue(tab) == ["writer 5"]
  add_wave(tab, times(4, "writer"))
  open_section(tab, "Check matches")
  expect table_rows(tab) == ["writer Waiter 4"]
  expect counts(tab) == ["Waiter 4 100.0%"]
}

test "jobs that differ in a + or a # are different clusters" {
  tab = start_with(times(9, "C# developer") + times(7, "C++ developer") + times(5, "C developer"))
  expect queue(tab) == ["C# developer 9", "C++ developer 7", "C developer 5"]
}

test "a job with a # is matched however it's typed, but not to one with a +" {
  tab = start_coded([("C# developer", "C#")])
  add_wave(tab, ["c# Developer!", "Developer (C#)", "C# develper", "C++ developer"])
  expect coverage_key(tab) == "0 by hand, 3 automatic, 0 tied, 1 to name"
  expect queue(tab) == ["C++ developer 1"]
  expect counts(tab) == ["C# 3 75.0%"]
}

test "a + or a # that ends no word is still dropped" {
  tab = start_with(["nurse+teacher", "nurse + teacher", "#nurse teacher"])
  expect queue(tab) == ["nurse+teacher 3"] and tab.texts(css(".groups .count")) == ["3"]
}

test "a deleted category's people wait, and don't move to one that's spelled nearly like it" {
  tab = start_with(times(8, "waiter") + times(5, "writer"))
  name_it(tab, "Waiter")
  name_it(tab, "Writer")
  add_wave(tab, times(3, "waiter") + ["writer", "Writer"])
  open_section(tab, "Counts")
  tab.click("Delete Writer")
  expect table_rows(tab) == ["Waiter 3 60.0%"]
  open_section(tab, "Name clusters")
  expect queue(tab) == ["writer 2"]
  tab.click("Undo")
  expect counts(tab) == ["Waiter 3 60.0%", "Writer 2 40.0%"]
}
