// What happens to work that the browser has no room for.
import json
import random { Rng }
import test_tabs { BrowserTab, css, open_tab, role }
import ./codebook_file
import ./helpers { book_of, times }
import ./page_helpers {
  add_wave, choose_wave, counts, coverage_key, downloaded_codebook, name_it, open_section,
  open_wave_menu, queue, saved_codebook, sections, start_over, start_with, wave_names,
}
import ./wave { Wave }

with test_tabs

fn start_with_two_waves() -> BrowserTab {
  tab = start_with(["farmer"])
  add_wave(tab, times(5, "nurse") + times(3, "cook") + times(2, "vet") + ["pilot"])
  tab
}

// What the page warns of, once everything that can be dismissed has been.
fn warning(tab: BrowserTab) -> Text {
  if tab.count(role(:button, "Dismiss")) > 0 { tab.click("Dismiss") }
  tab.texts(role(:alert)).join(" ")
}

fn remove_first_wave(tab: BrowserTab, makes_room: Bool) {
  choose_wave(tab, "Wave 1")
  open_wave_menu(tab)
  tab.click("Remove this wave…")
  tab.set_storage_full(not makes_room)
  tab.click("Remove")
}

test "coding goes on when the browser's storage is full" {
  tab = start_with(["nurse"])
  tab.set_storage_full(true)
  add_wave(tab, ["vet", "cook", "baker"])
  name_it(tab, "Vet")
  name_it(tab, "Cook")
  expect queue(tab) == ["baker 1"]
  expect warning(tab).contains("aren't saved, since the browser's storage is full")
}

test "the warning stays through each naming, until removing a wave makes enough room" {
  set_time_limit(120s)
  makes_room = each(true, false)
  tab = start_with_two_waves()
  tab.set_storage_full(true)
  for category in ["Nurse", "Cook", "Vet"] {
    name_it(tab, category)
    expect warning(tab).contains("aren't saved") and warning(tab).contains("Remove a wave")
  }

  remove_first_wave(tab, makes_room)
  expect warning(tab).is_empty() == makes_room
  tab.reload()
  if makes_room { expect queue(tab) == ["pilot 1"] }
  expect counts(tab)
    == (if makes_room { ["Nurse 5 45.5%", "Cook 3 27.3%", "Vet 2 18.2%"] } else { [] })
}

test "the warning is in sight in every section, above all else, however far that's scrolled" {
  set_time_limit(120s)
  tab = start_with_two_waves()
  tab.resize(each(390, 1280), 600)
  tab.set_storage_full(true)
  tab.click("Gather near spellings")
  expect 0.0 < tab.bounding_box("Gather near spellings").y < 600.0
  for section in sections {
    open_section(tab, section)
    tab.hover("Gather near spellings")
    notice = tab.bounding_box(role(:alert))
    expect notice.y == 0.0 and not notice.overlaps(tab.bounding_box(css(".screen")))
    expect not tab.overflows_horizontally(css("html, .screen"))
  }
}

test "a number to fold under is warned of too, and starting over ends the warning" {
  set_time_limit(120s)
  tab = start_with_two_waves()
  open_section(tab, "Counts")
  tab.set_storage_full(true)
  tab.type("Fold categories under", "3")
  expect warning(tab).contains("aren't saved")
  add_wave(tab, ["baker"])
  tab.set_storage_full(false)
  start_over(tab)
  expect warning(tab).is_empty()
}

test "a number to fold under that couldn't be saved is saved once there's room" {
  set_time_limit(120s)
  tab = start_with_two_waves()
  open_section(tab, "Counts")
  tab.set_storage_full(true)
  tab.type("Fold categories under", "3")
  remove_first_wave(tab, true)
  tab.reload()
  open_section(tab, "Counts")
  expect tab.value("Fold categories under") == "3"
}

test "a tab that couldn't save refuses to save over another's decisions, and says why" {
  set_time_limit(120s)
  first = start_with_two_waves()
  first.set_storage_full(true)
  name_it(first, "Nurse")
  second = open_tab("/")
  remove_first_wave(second, true)
  for category in ["RN", "Cook", "Vet"] { name_it(second, category) }
  name_it(first, "Chef")
  expect queue(second) == ["pilot 1"] and warning(second).is_empty()
  expect warning(first).contains("aren't saved, since another tab has saved the codebook.")
  expect saved_codebook(first).categories() == ["Chef", "Nurse"]
  for tab in [first, second] {
    tab.reload()
    expect queue(tab) == ["pilot 1"] and warning(tab).is_empty()
    expect counts(tab) == ["RN 5 45.5%", "Cook 3 27.3%", "Vet 2 18.2%"]
  }
}

test "the same refusal protects waves, heard of or not, and starting over still erases everything" {
  set_time_limit(120s)
  tab = start_with(["farmer"])
  tab.set_storage_full(true)
  add_wave(tab, ["nurse", "cook"])
  name_it(tab, "Nurse")
  tab.set_storage_full(false)
  is_heard = each(true, false)
  tab.store(
    :local,
    "waves",
    json.encode([Wave { name: "Theirs", respondents: Map() }]),
    is_heard: is_heard,
  )
  tab.store(
    :unsent,
    "codebook",
    codebook_file.encode(book_of([("vet", "Vet")])),
    is_heard: is_heard,
  )
  if not is_heard { tab.click("Try again") }
  expect warning(tab).contains("another tab has saved the codebook and the waves.")
  remove_first_wave(tab, true)
  expect saved_names(tab) == ["Vet", "Theirs"] and queue(tab) == ["cook 1"]
  tab.click("Download the codebook")
  expect downloaded_codebook(tab).categories() == ["Nurse"]
  start_over(tab)
  expect saved_names(tab) == [] and warning(tab).is_empty()
}

test "the warning gives both of its reasons, and trying again ends just the one about room" {
  set_time_limit(120s)
  (overtaken, full) = ("another tab has saved the codebook.", "the browser's storage is full")
  first = start_with(["nurse", "nurse", "cook"])
  first.set_storage_full(true)
  name_it(first, "Nurse")
  first.set_storage_full(false)
  name_it(open_tab("/"), "RN")
  first.set_storage_full(true)
  add_wave(first, ["vet"])
  expect warning(first).contains(overtaken) and warning(first).contains(full)
  first.set_storage_full(false)
  first.click("Try again")
  expect warning(first).contains(overtaken) and not warning(first).contains(full)
  first.reload()
  expect warning(first).is_empty() and wave_names(first) == ["Wave 1", "Wave 2"]
  expect counts(first) == ["RN 0 0.0%"]
}

test "undoing the only unsaved change ends the warning, even if no codebook was ever saved" {
  tab = start_with(["nurse", "cook"])
  tab.set_storage_full(true)
  name_it(tab, "Nurse")
  tab.click("Undo")
  expect warning(tab).is_empty()
  tab.click("Redo")
  expect warning(tab).contains("storage is full")
}

type Work = naming | changing_a_step | undoing | adding_a_wave | removing_a_wave | choosing_a_wave

// Whatever is made has the number in it, so that it's unlike all that was made before.
fn do_work(tab: BrowserTab, work: Work, number: Int) {
  match work {
    :naming => if not queue(tab).is_empty() { name_it(tab, "Category {number}") }
    :changing_a_step => tab.click("Fold case")
    :undoing => if tab.is_enabled("Undo") { tab.click("Undo") }
    :adding_a_wave => {
      tab.click("Next wave")
      tab.paste("Answers", "job {number}a\njob {number}b")
      tab.paste("Name of this wave", "Batch {number}")
      tab.click("Start coding")
    }
    :removing_a_wave => if wave_names(tab).size > 1 {
      open_wave_menu(tab)
      tab.click("Remove this wave…")
      tab.click("Remove")
    }
    :choosing_a_wave => {
      open_wave_menu(tab)
      tab.click(css("[role=menuitemradio]:first-child"))
    }
  }
}

fn work_shown(tab: BrowserTab) -> (List<Text>, List<Text>, List<Text>, Text, Bool) {
  open_wave = tab.texts(css(".wave-menu"))
  (wave_names(tab), open_wave, queue(tab), coverage_key(tab), tab.is_checked("Fold case"))
}

test "whatever was done while the storage was full outlasts a reload once there's room" {
  set_time_limit(120s)
  tab = start_with_two_waves()
  name_it(tab, "Nurse")
  tab.set_storage_full(true)
  do_work(tab, each(Work.naming, Work.changing_a_step, Work.undoing, Work.adding_a_wave), 1)
  remove_first_wave(tab, true)
  shown = work_shown(tab)
  tab.reload()
  expect work_shown(tab) == shown
}

// Each kind of work twice, in a drawn order.
fn drawn_work(edit rng: Rng) -> List<Work> {
  var works = Work.all.map(work => work) + Work.all.map(work => work)
  rng.shuffle(edit works)
  works
}

test "a tab that gives no warning shows just what a new tab would" {
  set_time_limit(5m)
  var rng = random.new(each(0..4))
  tab = start_with_two_waves()
  fresh = open_tab("/")
  for number, work in drawn_work(edit rng) {
    is_full = rng.chance(0.5)
    tab.set_storage_full(is_full)
    do_work(tab, work, number)
    fresh.reload()
    expect not warning(tab).is_empty() or work_shown(tab) == work_shown(fresh)
  }

  tab.set_storage_full(false)
  if not warning(tab).is_empty() { tab.click("Try again") }
  fresh.reload()
  expect warning(tab).is_empty() and work_shown(tab) == work_shown(fresh)
}

// The names of the categories and of the waves that the browser has kept.
fn saved_names(tab: BrowserTab) -> List<Text> {
  book = codebook_file.decode(tab.stored(:unsent, "codebook") else "")
  waves = json.decode<List<Wave>>(tab.stored(:local, "waves") else "[]")
  (book?.categories() else []) + waves.map(wave => wave.name)
}

test "whatever a tab couldn't save, and whatever it does next, another tab's work is kept" {
  set_time_limit(5m)
  unsaved = each(Work.all)
  var rng = random.new(Int(unsaved))
  first = start_with_two_waves()
  name_it(first, "Nurse")
  first.set_storage_full(true)
  do_work(first, unsaved, 100)
  first.set_storage_full(false)
  second = open_tab("/")
  do_work(second, :naming, 101)
  do_work(second, :adding_a_wave, 102)
  second.close()
  var theirs: List<Text> = ["Category 101", "Batch 102"]
  for number, work in drawn_work(edit rng) {
    // She may remove the other tab's wave, if she's looking at it.
    if work == :removing_a_wave { theirs.retain(name => not first.is_visible("Waves: {name}")) }
    do_work(first, work, number)
    saved = saved_names(first)
    expect theirs.filter(name => not saved.has(name)) == []
  }
}
