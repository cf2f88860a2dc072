// What the page shows when the words of two phrases are compared one by one for typos.
import test_tabs { css }
import ./page_helpers { add_wave, counts, coverage_key, queue, start_coded, start_with }

with test_tabs

test "a short word isn't taken for another inside a phrase" {
  tab = start_coded([("IT manager", "IT")])
  add_wave(tab, ["HR manager", "IT manger", "Manager (IT)"])
  expect coverage_key(tab) == "0 by hand, 2 automatic, 0 tied, 1 to name"
  expect queue(tab) == ["HR manager 1"]
  expect counts(tab) == ["IT 2 66.7%"]
}

test "a word can't borrow the allowance of the words beside it" {
  tab = start_coded([("full time barber", "Barber"), ("junior waiter", "Waiter")])
  add_wave(tab, ["full time carer", "junior painter", "full time barbr"])
  expect queue(tab) == ["full time carer 1", "junior painter 1"]
  expect counts(tab) == ["Barber 1 33.3%", "Waiter 0 0.0%"]
}

test "phrases that differ in a short word are two clusters" {
  tab = start_with(["IT manager", "IT manager", "IT manager", "HR manager"])
  expect queue(tab) == ["IT manager 3", "HR manager 1"]
  expect tab.texts(css(".steps .left")).last() == "2"
}

test "a lost space is forgiven, and so is a typo in each word that's long enough" {
  tab = start_coded([("bus driver", "Driver"), ("office manager", "Office")])
  add_wave(tab, ["busdriver", "ofice manger", "bu driver"])
  expect queue(tab) == ["bu driver 1"]
  expect counts(tab) == ["Driver 1 33.3%", "Office 1 33.3%"]
}
