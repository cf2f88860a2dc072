import test_tabs { BrowserTab, css, open_tab }
import ./codebook_file
import ./helpers { book_of }
import ./page_helpers { name_it, open_section, queue, sections, start_with }

with test_tabs

test "a decision can be undone and redone, by button or by key" {
  tab = start_with(["nurse", "cook", "vet"])
  expect tab.is_disabled("Undo") and tab.is_disabled("Redo")
  name_it(tab, "Nurse")
  name_it(tab, "Cook")
  tab.click("Undo that")
  expect queue(tab) == ["cook 1", "vet 1"] and tab.is_focused("Category")
  tab.press("ctrl+z")
  expect queue(tab) == ["nurse 1", "cook 1", "vet 1"]
  tab.click("Redo")
  tab.press("ctrl+shift+z")
  expect queue(tab) == ["vet 1"]
  tab.click("Undo")
  expect queue(tab) == ["cook 1", "vet 1"]
}

test "two tabs share their decisions, and neither can undo the other's" {
  first = start_with(["nurse", "cook", "vet"])
  second = open_tab("/")
  name_it(first, "Nurse")
  name_it(second, "Cook")
  expect queue(first) == ["vet 1"] and queue(second) == ["vet 1"]
  expect first.is_disabled("Undo")
}

// Another tab codes "nurse" and "vet", and the news hasn't reached this one yet.
fn code_elsewhere(tab: BrowserTab) {
  book = book_of([("nurse", "Nurse"), ("vet", "Vet")])
  tab.store(:unsent, "codebook", codebook_file.encode(book), is_heard: false)
}

test "Undo spares a decision that this tab hasn't yet heard of" {
  tab = start_with(["nurse", "cook", "vet"])
  name_it(tab, "Nurse")
  code_elsewhere(tab)
  tab.click("Undo")
  tab.reload()
  expect queue(tab) == ["cook 1"]
}

test "no way of saving the codebook erases a decision that this tab hasn't yet heard of" {
  set_time_limit(120s)
  tab = start_with(["nurse", "cook", "baker", "vet"])
  name_it(tab, "Nurse")
  name_it(tab, "Cook")
  tab.click("Undo")
  code_elsewhere(tab)
  tab.click(each("Redo", "Undo", "Create Cook", "Fold case"))
  tab.reload()
  expect queue(tab).has("baker 1") and not queue(tab).has("vet 1")
}

test "every section fits a phone, with the whole sample loaded" {
  set_time_limit(120s)
  tab = open_tab("/")
  tab.resize(390, 800)
  expect not tab.overflows_horizontally(css("html"))
  tab.click("Try it on a sample survey")
  name_it(tab, "Teachers, lecturers and everyone else who works in education")
  for section in sections {
    open_section(tab, section)
    expect not tab.overflows_horizontally(css("html"))
  }
}

test "random use never breaks the page" {
  set_time_limit(5m)
  start_with(["waiter", "writer, witer", "", "Nurse and nurse", "???"]).run_random_steps(150)
}
