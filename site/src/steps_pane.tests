import test_tabs { BrowserTab, css, open_tab, role }
import ./codebook { Codebook }
import ./page_helpers { coverage_key, name_it, open_section, queue, saved_codebook, start_with }

with test_tabs

fn funnel(tab: BrowserTab) -> Text { tab.texts(css(".steps .left")).join(" ") }

fn open_settings(tab: BrowserTab, example: Str) { tab.click(css("summary span", text: example)) }

test "each step shows how many different texts it leaves" {
  tab = start_with([
    "cafe manager", "cafe manager / vet", "vet", "Cafe manager", "café manager", "cafe-manager",
    "a cafe manager", "cafe mgr", "manager cafe", "cafe manger",
  ])
  expect funnel(tab) == "10 9 8 7 6 5 4 3 2"
  tab.click("Strip accents")
  expect funnel(tab) == "10 9 8 off 7 6 5 4 2"
  tab.click("Gather near spellings")
  expect queue(tab) == ["cafe manager 7", "vet 2", "café manager 1", "cafe manger 1"]
  tab.click("Undo")
  expect tab.is_checked("Gather near spellings") and queue(tab) == ["cafe manager 9", "vet 2"]
}

test "what was coded by hand survives every step being turned off" {
  tab = start_with(["nurse", "NURSE", "nusre", "a nurse!, cook and vet"])
  name_it(tab, "Nurse")
  titles = Tidy.all.map(kind => Text(kind.title))
  for title in titles + ["Split multiple answers", "Gather near spellings"] { tab.click(title) }
  expect coverage_key(tab) == "4 by hand, 0 automatic, 0 tied, 1 to name"
  expect queue(tab) == ["cook and vet 1"]
}

test "a step's settings apply when their field is left" {
  tab = start_with(["cook or vet", "senior cook", "dr", "doctor"])
  open_settings(tab, "cook / vet → cook + vet")
  tab.type(css("details[open] input"), "or")
  open_settings(tab, Tidy.drop_fillers.example)
  tab.type("Filler words", "senior, junior")
  open_settings(tab, Tidy.expand.example)
  tab.type("Short forms", "dr = doctor\noops")
  tab.press("tab")
  expect queue(tab) == ["cook 2", "dr 2", "vet 1"]
  expect tab.has_text(role(:alert), "“oops” is skipped")
}

test "short forms and fillers work as they're typed, with capitals, points and accents" {
  tab = start_with([
    "HR manager",
    "human resources manager",
    "Sr. cook",
    "senior cook",
    "très vet",
    "vet",
  ])
  open_settings(tab, Tidy.drop_fillers.example)
  tab.type("Filler words", "très")
  open_settings(tab, Tidy.expand.example)
  tab.type("Short forms", "HR = Human Resources\nsr. = senior")
  tab.press("tab")
  expect queue(tab) == ["HR manager 2", "Sr. cook 2", "très vet 2"]
}

test "a phrase that was coded by mistake stops cutting its answer once it's taken back" {
  tab = start_with(["bed and breakfast, nurse", "bed and breakfast", "nurse", "nurse"])
  name_it(tab, "Nurse")
  name_it(tab, "Mistake")
  open_section(tab, "Counts")
  tab.click("Delete Mistake")
  open_settings(tab, "cook / vet → cook + vet")
  tab.type("Never split", "bed and breakfast")
  open_section(tab, "Name clusters")
  expect queue(tab) == ["bed and breakfast 2"]
}

test "fewer typos can be forgiven" {
  tab = start_with(["electrician", "elektrican"])
  expect queue(tab) == ["electrician 2"]
  open_settings(tab, "nusre ≈ nurse")
  tab.click("1 typo")
  expect queue(tab) == ["electrician 1", "elektrican 1"]
}

test "steps can be put in another order" {
  tab = start_with(["manager", "mgr."])
  expect queue(tab) == ["manager 2"]
  tab.press_in(css(".tidying li:nth-child(5) button"), "space")
  for key in ["up", "up", "space"] { tab.press(key) }
  expect queue(tab) == ["manager 1", "mgr. 1"]
}

test "changing the steps keeps the decisions, cuts and holds, even another tab's" {
  tab = start_with(["baker", "baker / cook", "banker"])
  other = open_tab("/")
  other.click("Include banker")
  name_it(other, "Baker")
  was = saved_codebook(other)
  expect was.decisions.keys() == ["baker"] and was.held.keys() == ["banker"]
  expect was.cuts.keys() == ["baker / cook"]

  for title in ["Split multiple answers", "Fold case"] { tab.click(title) }
  open_settings(tab, "nusre ≈ nurse")
  tab.click("3 typos")
  tab.reload()
  now = saved_codebook(tab)
  expect now == Codebook { ..was, recipe: now.recipe }
  expect not now.recipe.splits and now.recipe.max_typos == 3
  expect coverage_key(tab) == "2 by hand, 0 automatic, 0 tied, 2 to name"
}
