// How long an untick lasts, and what it keeps out of the counts.
import random
import test_tabs { BrowserTab, css, open_tab }
import ./codebook_file
import ./helpers { rule_for, times }
import ./page_helpers {
  add_rule, add_wave, choose_wave, counts, coverage_key, name_it, open_file, open_section, preview,
  queue, saved_codebook, sections, start_with, write_rule,
}

with test_tabs

// "banker" is offered in the first cluster, and is unticked there.
fn start_unticked() -> BrowserTab {
  tab = start_with(times(9, "baker") + times(2, "banker") + times(3, "nurse"))
  tab.click("Include banker")
  tab
}

fn visit_counts(tab: BrowserTab) {
  open_section(tab, "Counts")
  open_section(tab, "Name clusters")
}

test "an untick outlasts a skip, another cluster's naming and a look at the counts" {
  tab = start_unticked()
  tab.click("Skip")
  name_it(tab, "Nurse")
  visit_counts(tab)
  expect not tab.is_checked("Include banker")
  name_it(tab, "Baker")
  expect queue(tab) == ["banker 2"] and tab.is_checked("Include banker")
  expect counts(tab) == ["Baker 9 64.3%", "Nurse 3 21.4%"]
}

test "a spelling that's ticked again is coded with its cluster" {
  tab = start_unticked()
  visit_counts(tab)
  tab.click("Include banker")
  name_it(tab, "Baker")
  expect counts(tab) == ["Baker 11 78.6%"]
}

type Detour =
  | skip
  | choose_another
  | name_another
  | name_a_neighbor
  | name_in_another_tab
  | search
  | combine
  | visit_sections
  | choose_the_same_wave
  | name_and_undo

fn choose(tab: BrowserTab, title: Str) { tab.click(css("#queue .title", text: title)) }

fn combine(tab: BrowserTab) {
  tab.type("Find clusters", "ba")
  tab.click("Name these together")
}

// Leaves the card of "baker", and comes back to it.
fn take_detour(tab: BrowserTab, detour: Detour) {
  match detour {
    :skip => tab.click("Skip")
    :choose_another => choose(tab, "barista")
    :name_another => {
      choose(tab, "nurse")
      name_it(tab, "Nurse")
    }
    :name_a_neighbor => {
      choose(tab, "tankers")
      name_it(tab, "Tanker")
    }
    :name_in_another_tab => {
      other = open_tab("/")
      choose(other, "bakeryst")
      name_it(other, "Other")
      other.close()
    }
    :search => tab.type("Find clusters", "zebra")
    :combine => combine(tab)
    :visit_sections => for section in sections[1..] + sections[..1] { open_section(tab, section) }
    :choose_the_same_wave => choose_wave(tab, "Wave 1")
    :name_and_undo => {
      name_it(tab, "Mistake")
      tab.click("Undo")
    }
  }

  tab.type("Find clusters", "")
  choose(tab, "baker")
}

test "whatever is done in between, a cluster is named without what was unticked in it" {
  set_time_limit(5m)
  seed = each(0..4)
  var rng = random.new(seed), detours = Detour.all.map(detour => detour)
  rng.shuffle(edit detours)

  // "banker" is one typo from "tanker", and "bakery" from "bakerys", which are in other clusters.
  bakers = times(9, "baker") + times(2, "banker") + ["bakery"]
  others = times(3, "tankers") + times(3, "bakeryst") + ["tanker", "bakerys", "nurse", "barista"]
  tab = start_with(bakers + others)
  tab.click("Include banker")
  tab.click("Include bakery")
  for detour in detours {
    take_detour(tab, detour)
    expect (detour, tab.texts(css(".unticked .typed"))) == (detour, ["banker ×2", "bakery"])
  }

  is_combined = seed % 2 == 1
  if is_combined { combine(tab) }
  name_it(tab, "Baker")
  tab.reload()
  expect counts(tab)[0] == (if is_combined { "Baker 10 45.5%" } else { "Baker 9 40.9%" })
}

test "an untick on the card of several clusters is there on its own cluster's" {
  tab = start_with(times(9, "baker") + times(2, "banker") + ["barista"])
  combine(tab)
  tab.click("Include banker")
  choose(tab, "barista")
  name_it(tab, "Barista")
  name_it(tab, "Baker")
  expect counts(tab) == ["Baker 9 75.0%", "Barista 1 8.3%"]
}

test "Redo doesn't code what was unticked after the Undo" {
  tab = start_with(times(9, "baker") + times(2, "banker") + times(3, "nurse"))
  name_it(tab, "Baker")
  name_it(tab, "Nurse")
  tab.click("Undo")
  tab.click("Undo")
  tab.click("Include banker")
  tab.click("Redo")
  tab.click("Redo")
  expect counts(tab) == ["Baker 9 64.3%", "Nurse 3 21.4%"]
}

// The holds in the codebook's file. It comes back to the clusters, whose ticks are checked next.
fn held(tab: BrowserTab) -> List<Text> {
  book = saved_codebook(tab)
  open_section(tab, "Name clusters")
  book.held.keys()
}

test "an untick is no step to undo, and is a hold only while its cluster is named" {
  tab = start_unticked()
  expect tab.is_disabled("Undo")
  tab.click("Skip")
  name_it(tab, "Nurse")
  expect held(tab).is_empty()
  name_it(tab, "Baker")
  expect held(tab) == ["banker"]
  tab.click("Undo")
  expect held(tab).is_empty() and not tab.is_checked("Include banker")
  tab.click("Redo")
  expect held(tab) == ["banker"] and tab.is_checked("Include banker")
}

// "banker" is unticked while Tanker, which is one typo away, is named.
fn start_beside_tanker(others: List<Text> = []) -> BrowserTab {
  bakers = times(9, "baker") + times(2, "banker")
  tab = start_with(bakers + times(3, "tankers") + ["tanker"] + others)
  tab.click("Include banker")
  tab.click("Skip")
  name_it(tab, "Tanker")
  tab
}

test "a tick alone codes nothing, even beside a category that's one typo away" {
  tab = start_beside_tanker()
  tab.click("Include banker")
  expect queue(tab) == ["baker 11"]
  name_it(tab, "Baker")
  expect counts(tab) == ["Baker 11 73.3%", "Tanker 4 26.7%"]
}

test "an untick whose cluster wasn't named doesn't follow into the next wave" {
  tab = start_unticked()
  tab.click("Skip")
  name_it(tab, "Nurse")
  add_wave(tab, ["baker"])
  name_it(tab, "Baker")
  add_wave(tab, ["banker"])
  expect coverage_key(tab) == "0 by hand, 1 automatic, 0 tied, 0 to name"
}

test "undoing a deletion lifts the holds that it made, and no others" {
  tab = start_unticked()
  name_it(tab, "Baker")
  open_section(tab, "Counts")
  tab.click("Delete Baker")
  expect held(tab) == ["banker", "baker"] and tab.is_checked("Include banker")
  tab.click("Undo")
  expect held(tab) == ["banker"] and counts(tab) == ["Baker 9 64.3%"]
}

test "a rule takes no part in an unticked spelling, until it's ticked again" {
  tab = start_unticked()
  write_rule(tab, "banker", "Finance")
  expect preview(tab) == ["Saving this would change nothing in this wave."]
  tab.click("Save rule")
  expect coverage_key(tab) == "0 by hand, 0 automatic, 0 tied, 14 to name"
  open_section(tab, "Name clusters")
  tab.click("Include banker")
  expect counts(tab) == ["Finance 2 14.3%"]
}

test "an unticked tie of a rule and a typo goes to neither, even once the rule is removed" {
  set_time_limit(120s)
  tab = start_with(["nursery nurse"])
  name_it(tab, "Childcare")
  add_rule(tab, "nurse", "Nurse")
  add_wave(tab, ["nursey nurse"])
  open_section(tab, "Name clusters")
  tab.click("Include nursey nurse")
  expect coverage_key(tab) == "0 by hand, 0 automatic, 0 tied, 1 to name"
  tab.click("Include nursey nurse")
  expect coverage_key(tab) == "0 by hand, 0 automatic, 1 tied, 0 to name"
  tab.click("Include nursey nurse")
  open_section(tab, "Keyword rules")
  tab.click("Remove nurse for Nurse")
  expect coverage_key(tab) == "0 by hand, 0 automatic, 0 tied, 1 to name"
}

test "adding a rule and taking it out again codes nothing that was ticked again" {
  set_time_limit(120s)
  words = each("banker", "zebra")
  tab = start_beside_tanker()
  tab.click("Include banker")
  for way_out in ["Remove {words} for Other", Text("Undo")] {
    add_rule(tab, words, "Other")
    tab.click(way_out)
    expect coverage_key(tab) == "4 by hand, 0 automatic, 0 tied, 11 to name"
  }
}

fn is_banker_matched(tab: BrowserTab) -> Bool { coverage_key(tab).contains(" 2 automatic") }

test "renaming or deleting a category that has only rules codes nothing that was ticked again" {
  set_time_limit(120s)
  tab = start_beside_tanker()
  tab.click("Include banker")
  add_rule(tab, "zebra", "Other")
  open_section(tab, "Counts")
  tab.click("Rename Other")
  name_it(tab, "Zoo")
  for button in ["Delete Zoo", "Undo", "Undo", "Redo"] {
    tab.click(button)
    expect not is_banker_matched(tab)
  }

  tab.click("Rename Tanker")
  name_it(tab, "Ship")
  expect is_banker_matched(tab)
}

test "saving a rule just as it was is no change of rules, so what was ticked again is matched" {
  set_time_limit(120s)
  tab = start_beside_tanker()
  tab.click("Include banker")
  add_rule(tab, "zebra", "Other")
  tab.click("Edit zebra for Other")
  expect not is_banker_matched(tab)
  tab.click("Save rule")
  expect is_banker_matched(tab)
}

test "undoing and redoing a file that differs only in its rules is a change of rules" {
  set_time_limit(120s)
  tab = start_beside_tanker()
  var book = saved_codebook(tab)
  book.save_rule(rule_for("zebra", "Other"))
  is_about_rules = each(true, false)
  if not is_about_rules { book.held.add("zebra") }
  open_file(tab, codebook_file.encode(book))
  tab.click("Replace")
  expect is_banker_matched(tab)
  for button in ["Undo", "Redo"] { tab.click(button) }
  expect is_banker_matched(tab) == not is_about_rules
}

test "redoing a rule is more than a change of rules, if it brings back what was left out" {
  set_time_limit(120s)
  tab = start_beside_tanker(others: times(3, "nurse") + ["nurze"])
  choose(tab, "nurse")
  name_it(tab, "Nurse")
  add_rule(tab, "zebra", "Other")
  open_section(tab, "Name clusters")
  for button in ["Undo", "Undo"] { tab.click(button) }
  choose(tab, "nurse")
  tab.click("Include nurze")
  tab.click("Redo")
  for (title, phrase) in [("nurze", "nurze"), ("baker", "banker")] {
    choose(tab, title)
    tab.click("Include {phrase}")
  }

  expect not is_banker_matched(tab)
  tab.click("Redo")
  expect is_banker_matched(tab)
}

test "opening a codebook ends an untick, and Undo brings it back" {
  set_time_limit(120s)
  tab = start_with(times(9, "baker") + times(2, "banker") + ["vet"])
  tab.click("Include banker")
  open_section(tab, "Codebook")
  open_file(tab, `{"recipe": {}, "decisions": {"vet": "Vet"}}`)
  open_section(tab, "Name clusters")
  expect tab.is_checked("Include banker") and queue(tab) == ["baker 11"]
  tab.click("Undo")
  expect not tab.is_checked("Include banker") and queue(tab) == ["baker 11", "vet 1"]
  name_it(tab, "Baker")
  expect queue(tab) == ["banker 2", "vet 1"] and counts(tab) == ["Baker 9 75.0%"]
}
