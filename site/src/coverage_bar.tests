import test_tabs { css }
import ./page_helpers { add_wave, coverage_key, name_it, start_with }

test "each part of the bar is as wide as its share of the mentions" with test_tabs {
  tab = start_with(["baker", "banker"])
  tab.click("Include banker")
  name_it(tab, "Baker")
  name_it(tab, "Banker")
  add_wave(tab, ["baker", "Baker, BANKER", "baner/baner/baner", "vet, vet, vet and vet", ""])
  expect coverage_key(tab) == "1 by hand, 2 automatic, 3 tied, 4 to name"
  expect tab.is_visible("30% coded")
    and tab.is_visible("10 mentions · 2 of 4 respondents fully coded")
  for (segment, percent) in [("by_hand", 10), ("automatic", 20), ("tied", 30), ("open", 40)] {
    expect tab.attribute(css(".coverage-bar .is-{segment}"), "style") == "width: {percent}%;"
  }

  expect tab.is_visible("2 clusters to name")
  expect tab.attribute(css("#queue button:has(.badge) .share"), "style") == "width: 75%;"
}

test "coding one phrase doesn't turn another answer's match into hand work" with test_tabs {
  tab = start_with(["nurse"])
  name_it(tab, "Nurse")
  add_wave(tab, ["nurse,", "cook"])
  expect coverage_key(tab) == "0 by hand, 1 automatic, 0 tied, 1 to name"
  name_it(tab, "Cook")
  expect coverage_key(tab) == "1 by hand, 1 automatic, 0 tied, 0 to name"
}
