import test_tabs { css }
import ./helpers { times }
import ./page_helpers {
  add_wave, counts, coverage_key, name_it, open_section, queue, start_coded, start_with, table_rows,
}

with test_tabs

test "a word that many people typed isn't taken for a slip" {
  tab = start_coded([("unemployed", "Unemployed")])
  add_wave(tab, times(30, "unemployed") + times(3, "employed") + times(2, "Employed"))
  expect coverage_key(tab) == "30 by hand, 0 automatic, 0 tied, 5 to name"
  expect queue(tab) == ["employed 5"]
  expect counts(tab) == ["Unemployed 30 85.7%"]
}

test "an uncoded word is offered ticked beside a far more common one, and the card shows both" {
  tab = start_with(times(30, "unemployed") + times(5, "employed"))
  expect queue(tab) == ["unemployed 35"] and tab.is_checked("Include employed")
  expect tab.texts(css(".groups .typed")) == ["unemployed ×30", "employed ×5"]
}

test "the same spelling is matched however common it is, and so is a slip with four mentions" {
  tab = start_coded([("nurse", "Nurse")])
  add_wave(tab, times(6, "NURSE") + times(4, "nusre"))
  expect coverage_key(tab) == "0 by hand, 10 automatic, 0 tied, 0 to name"
  expect counts(tab) == ["Nurse 10 100.0%"]
}

test "a common spelling that's equally close to two categories is still a tie" {
  tab = start_with(times(5, "head waiter") + times(5, "head writer"))
  name_it(tab, "Waiter")
  name_it(tab, "Writer")
  add_wave(tab, times(5, "head witer"))
  expect coverage_key(tab) == "0 by hand, 0 automatic, 5 tied, 0 to name"
  expect tab.texts(css(".choices button")) == ["Waiter", "Writer"]
}

test "only the open wave says how common a spelling is" {
  tab = start_with(times(6, "waiter") + times(5, "writer"))
  name_it(tab, "Waiter")
  expect queue(tab) == ["writer 5"]
  add_wave(tab, times(4, "writer"))
  open_section(tab, "Check matches")
  expect table_rows(tab) == ["writer Waiter 4"]
  expect counts(tab) == ["Waiter 4 100.0%"]
}
