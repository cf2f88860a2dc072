import test_tabs { BrowserTab }
import ./page_helpers {
  add_wave, coverage_key, name_it, open_section, queue, start_with, table_rows,
}

with test_tabs

test "the next wave is coded by the first one's decisions, and has its own counts" {
  tab = start_with(["nurse", "cook"])
  name_it(tab, "Nurse")
  name_it(tab, "Cook")
  add_wave(tab, ["nurse", "NURSE!", "nusre / vet"])
  expect coverage_key(tab) == "1 by hand, 2 automatic, 0 tied, 1 to name"
  open_section(tab, "Counts")
  expect table_rows(tab) == ["Nurse 3 100.0%", "Cook 0 0.0%"]
  tab.click("Waves: Wave 2")
  tab.click("Wave 1")
  expect table_rows(tab) == ["Cook 1 50.0%", "Nurse 1 50.0%"]
  tab.reload()
  expect tab.is_visible("Waves: Wave 1")
}

test "a wave with a name that's taken doesn't replace the first, and can be removed alone" {
  tab = start_with(["nurse"])
  tab.click("Next wave")
  tab.type("Answers", "vet")
  tab.type("Name of this wave", "Wave 1")
  tab.click("Start coding")
  for answer in ["Cancel", "Remove"] {
    expect queue(tab) == ["vet 1"]
    tab.click("Waves: Wave 1 (2)")
    tab.click("Remove this wave…")
    tab.click(answer)
  }

  expect queue(tab) == ["nurse 1"]
}

test "starting over forgets the decisions too" {
  tab = start_with(["nurse"])
  name_it(tab, "Nurse")
  tab.click("Waves: Wave 1")
  tab.click("Start over…")
  tab.click("Erase everything")
  tab.type("Answers", "nurse")
  tab.click("Start coding")
  expect queue(tab) == ["nurse 1"] and tab.is_disabled("Undo")
}

test "coding goes on when the browser's storage is full" {
  tab = start_with(["nurse"])
  tab.set_storage_full(true)
  add_wave(tab, ["vet", "cook", "baker"])
  name_it(tab, "Vet")
  name_it(tab, "Cook")
  expect queue(tab) == ["baker 1"]
  expect tab.screen().contains("save")
}

// Removes a wave, which gives the browser room again.
fn make_room(tab: BrowserTab, open_name: Str, removed: Str) {
  tab.click("Waves: {open_name}")
  tab.click(removed)
  tab.click("Waves: {removed}")
  tab.click("Remove this wave…")
  tab.set_storage_full(false)
  tab.click("Remove")
}

test "decisions that couldn't be saved are saved once a wave is removed to make room" {
  tab = start_with(["nurse"])
  add_wave(tab, ["vet", "cook", "baker"])
  tab.set_storage_full(true)
  name_it(tab, "Vet")
  name_it(tab, "Cook")
  make_room(tab, "Wave 2", "Wave 1")
  tab.reload()
  expect queue(tab) == ["baker 1"]
}

test "a number to fold under that couldn't be saved is saved once there's room" {
  set_time_limit(120s)
  tab = start_with(["nurse"])
  add_wave(tab, ["vet"])
  open_section(tab, "Counts")
  tab.set_storage_full(true)
  tab.type("Fold categories under", "3")
  make_room(tab, "Wave 2", "Wave 1")
  tab.reload()
  open_section(tab, "Counts")
  expect tab.value("Fold categories under") == "3"
}

type Work = naming | changing_a_step | undoing | adding_a_wave

test "whatever was done while the storage was full outlasts a reload once there's room" {
  set_time_limit(120s)
  tab = start_with(["nurse"])
  add_wave(tab, ["vet", "cook", "Cook", "baker"])
  name_it(tab, "Cook")
  tab.set_storage_full(true)
  work = each(Work.all)
  match work {
    :naming => name_it(tab, "Vet")
    :changing_a_step => tab.click("Fold case")
    :undoing => tab.click("Undo")
    :adding_a_wave => add_wave(tab, ["pilot"])
  }

  make_room(tab, if work == :adding_a_wave { "Wave 3" } else { "Wave 2" }, "Wave 1")
  shown = (queue(tab), coverage_key(tab), tab.is_checked("Fold case"))
  tab.reload()
  expect (queue(tab), coverage_key(tab), tab.is_checked("Fold case")) == shown
}
