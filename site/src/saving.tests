// What happens to work that the browser has no room for.
import test_tabs { BrowserTab, css, role }
import ./helpers { times }
import ./page_helpers { add_wave, counts, name_it, start_with }

with test_tabs

fn start_with_two_waves() -> BrowserTab {
  tab = start_with(["farmer"])
  add_wave(tab, times(5, "nurse") + times(3, "cook") + times(2, "vet") + ["pilot"])
  tab
}

// What the page warns of, once everything that can be dismissed has been.
fn warning(tab: BrowserTab) -> Text {
  if tab.count(role(:button, "Dismiss")) > 0 { tab.click("Dismiss") }
  tab.texts(role(:alert)).join(" ")
}

fn remove_first_wave(tab: BrowserTab, makes_room: Bool) {
  tab.click(css(".wave-menu"))
  tab.click(role(:menuitemradio, "Wave 1"))
  tab.click(css(".wave-menu"))
  tab.click("Remove this wave…")
  tab.set_storage_full(not makes_room)
  tab.click("Remove")
}

test "the warning stays through each naming, until removing a wave makes enough room" {
  set_time_limit(120s)
  makes_room = each(true, false)
  tab = start_with_two_waves()
  tab.set_storage_full(true)
  for category in ["Nurse", "Cook", "Vet"] {
    name_it(tab, category)
    expect warning(tab).contains("aren't saved") and warning(tab).contains("Remove a wave")
  }

  remove_first_wave(tab, makes_room)
  expect warning(tab).is_empty() == makes_room
  tab.reload()
  expect counts(tab)
    == (if makes_room { ["Nurse 5 45.5%", "Cook 3 27.3%", "Vet 2 18.2%"] } else { [] })
}
