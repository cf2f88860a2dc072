// How long an untick lasts, and what it keeps out of the counts.
import test_tabs { BrowserTab }
import ./helpers { times }
import ./page_helpers { counts, name_it, queue, start_with }

with test_tabs

// "banker" is offered in the first cluster, and is unticked there.
fn start_unticked() -> BrowserTab {
  tab = start_with(times(9, "baker") + times(2, "banker") + times(3, "nurse"))
  tab.click("Include banker")
  tab
}

fn visit_counts(tab: BrowserTab) {
  tab.click("Counts")
  tab.click("Name clusters")
}

test "an untick outlasts a skip, another cluster's naming and a look at the counts" {
  tab = start_unticked()
  tab.click("Skip")
  name_it(tab, "Nurse")
  visit_counts(tab)
  expect not tab.is_checked("Include banker")
  name_it(tab, "Baker")
  expect queue(tab) == ["banker 2"] and tab.is_checked("Include banker")
  expect counts(tab) == ["Baker 9 64.3%", "Nurse 3 21.4%"]
}

test "a spelling that's ticked again is coded with its cluster" {
  tab = start_unticked()
  visit_counts(tab)
  tab.click("Include banker")
  name_it(tab, "Baker")
  expect counts(tab) == ["Baker 11 78.6%"]
}
