import test_tabs { open_tab }
import ./page_helpers {
  counts, coverage_key, downloaded, name_it, open_file, open_section, queue, start_with,
}

with test_tabs

test "a saved codebook codes the next wave on another computer" {
  tab = start_with(["nurse", "Nurse", "Nurse"])
  name_it(tab, "Health")
  tab.click("Strip accents")
  open_section(tab, "Codebook")
  tab.click("List as CSV")
  expect downloaded(tab) == ["Category,Typed as", "Health,Nurse", "Health,nurse"]
  tab.click("Save codebook")

  other = open_tab("/", browser: "other")
  open_file(other, downloaded(tab).join("\n"))
  expect other.screen().contains("Your codebook of 2 phrases in 1 category will be applied.")
  other.type("Answers", "nurse\nnusre\nvet")
  other.press_in("Name of this wave", "enter")
  expect coverage_key(other) == "1 by hand, 1 automatic, 0 tied, 1 to name"
  expect not other.is_checked("Strip accents")
}

test "a wrong file changes nothing, and a right one asks before it replaces any work" {
  tab = start_with(["nurse", "vet"])
  name_it(tab, "Nurse")
  open_section(tab, "Codebook")
  open_file(tab, `{"name": "something else"}`)
  expect tab.screen().contains("That isn't a codebook.") and tab.is_visible("50% coded")
  open_file(tab, `{"recipe": {}, "decisions": {"vet": "Vet"}}`)
  tab.click("Replace")
  open_section(tab, "Name clusters")
  expect queue(tab) == ["nurse 1"]
  tab.click("Undo")
  expect queue(tab) == ["vet 1"]
}

test "a codebook that has only rules is work too, and isn't replaced without a yes" {
  tab = open_tab("/")
  open_file(tab, `{"recipe": {}, "decisions": {}, "rules": [{"words": "vet", "category": "Vet"}]}`)
  expect tab.screen().contains("Your codebook of 0 phrases and 1 rule in 1 category will be")
  open_file(tab, `{"recipe": {}, "decisions": {"vet": "Vet"}}`)
  expect tab.is_visible("Replace your codebook?")
}

test "an opened codebook's decisions, holds, cuts and rules all apply, after a reload too" {
  set_time_limit(120s)
  file = """
    \{"recipe": \{}, "decisions": \{"nurse": "Nurse"}, "held": ["nusre"],
    "cuts": \{"nurse, cook and vet": ["nurse", "cook and vet"]},
    "rules": [\{"words": "cook", "category": "Cook"}]}
    """
  tab = start_with(["nurse, cook and vet", "nusre", "NURSE"])
  open_section(tab, "Codebook")
  open_file(tab, file)
  tab.reload()
  expect coverage_key(tab) == "1 by hand, 2 automatic, 0 tied, 2 to name"
  expect queue(tab) == ["vet 1", "nusre 1"]
  expect counts(tab) == ["Nurse 2 66.7%", "Cook 1 33.3%"]
  open_section(tab, "Codebook")
  tab.click("List as CSV")
  expect downloaded(tab) == ["Category,Typed as", "Nurse,nurse"]
}
