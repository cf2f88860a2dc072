import ./recipe { TidyStep }

fn spelled(phrase: Str, steps: [Tidy]) -> Text {
  Tidier(Recipe { tidying: steps.map(kind => TidyStep { kind }) }).spelling(phrase)
}

test "each step does its own job" {
  expect spelled(" Bus   DRIVER", []) == "Bus DRIVER"
  expect spelled("Bus DRIVER", [:fold_case]) == "bus driver"
  expect spelled("Pâtissière", [:strip_accents]) == "Patissiere"
  expect spelled("R.N. (bus-driver)", [:drop_punctuation]) == "RN bus driver"
  expect spelled("I am a Cook", [:drop_fillers]) == "Cook"
  expect spelled("ASST mgr mgrs", [:expand]) == "assistant manager mgrs"
  expect spelled("driver bus", [:sort_words]) == "bus driver"
}

test "the usual steps work together" {
  expect Tidier(Recipe {}).spelling("I’m a Café Asst. MGR!") == "assistant cafe manager"
}

test "steps run in their order, and only if they're on" {
  expect spelled("mgr.", [:drop_punctuation, :expand]) == "manager"
  expect spelled("mgr.", [:expand, :drop_punctuation]) == "mgr"
  expect Tidier(Recipe { tidying: [TidyStep { kind: :fold_case, is_on: false }] }).spelling("RN")
    == "RN"
}

test "no step erases a whole phrase" {
  expect Tidier(Recipe {}).spelling("???") == "???"
  expect Tidier(Recipe {}).spelling("I work") == "i work"
}

test "the vowel signs of other scripts are kept" {
  expect Tidier(Recipe {}).spelling("किसान") == "किसान"
  expect Tidier(Recipe {}).spelling("간호사") == "간호사"
}

test "a short form needs one word, an equals sign and a meaning" {
  expect read_short_form(" HR = human resources ") == some(("hr", "human resources"))
  for line in ["", "hr", "hr =", "= x", "h r = x"] { expect read_short_form(line) is none }
}
