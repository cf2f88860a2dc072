import random
import ./recipe { TidyStep }

fn spelled(phrase: Str, steps: [Tidy]) -> Text {
  Tidier(Recipe { tidying: steps.map(kind => TidyStep { kind }) }).spelling(phrase)
}

test "each step does its own job" {
  expect spelled(" Bus   DRIVER", []) == "Bus DRIVER"
  expect spelled("Bus DRIVER", [:fold_case]) == "bus driver"
  expect spelled("Pâtissière", [:strip_accents]) == "Patissiere"
  expect spelled("R.N. (bus-driver)", [:drop_punctuation]) == "RN bus driver"
  expect spelled("I am a Cook", [:drop_fillers]) == "Cook"
  expect spelled("ASST mgr mgrs", [:expand]) == "assistant manager mgrs"
  expect spelled("driver bus", [:sort_words]) == "bus driver"
}

// What can stand before a run of signs or after it, and what "Drop punctuation" makes of that.
table Neighbor | typed: Str | tidied: Str | is_letter: Bool | is_digit: Bool {
  nothing      | ""         | ""          | false           | false
  letter       | "c"        | "c"         | true            | false
  cyrillic     | "С"        | "С"         | true            | false
  accented     | "e\u{301}" | "e\u{301}"  | true            | false
  digit        | "7"        | "7"         | false           | true
  wide_digit   | "７"       | "７"        | false           | true
  space        | " "        | " "         | false           | false
  bracket      | ")"        | " "         | false           | false
  point        | "."        | ""          | false           | false
}

test "a run of + and # is kept whole after a letter or a digit, unless a letter follows it" {
  for before in Neighbor.all {
    for after in Neighbor.all {
      for signs in ["+", "#", "++", "#+", "+#+"] {
        is_kept = (before.is_letter or before.is_digit) and not after.is_letter
        typed = "{before.typed}{signs}{after.typed}"
        tidied = "{before.tidied}{if is_kept { signs } else { " " }}{after.tidied}"
        expect spelled("{typed} job {typed}", [:drop_punctuation])
          == single_spaced("{tidied} job {tidied}")
      }
    }
  }
}

test "a point that closes up doesn't move a sign next to a letter, or away from one" {
  expect spelled("C.# C#.NET", [:drop_punctuation]) == "C C#NET"
}

test "kept signs are part of their word wherever the step stands" (seed: Int) {
  tidier = Tidier(Recipe { tidying: draw_steps(seed, :drop_punctuation) })
  jobs = ["a", "a+", "a++", "a#"].map(word => tidier.spelling("{word} technician"))
  expect Set.of(jobs).size == 4
}

test "the usual steps work together" {
  expect Tidier(Recipe {}).spelling("I’m a Café Asst. MGR!") == "assistant cafe manager"
}

test "steps run in their order, and only if they're on" {
  expect spelled("mgr.", [:drop_punctuation, :expand]) == "manager"
  expect spelled("mgr.", [:expand, :drop_punctuation]) == "mgr"
  expect Tidier(Recipe { tidying: [TidyStep { kind: :fold_case, is_on: false }] }).spelling("RN")
    == "RN"
}

const words: List<Text> = ["hr", "HR", "Sr.", "très", "I’m", "Straße"]
const meanings: List<Text> = ["senior", "Human Resources", "Vice-Président", "head of IT"]

// Some of the steps in a drawn order, always with this one.
fn draw_steps(seed: Int, needed: Tidy) -> List<TidyStep> {
  var rng = random.new(seed)
  var steps = Tidy.all.map(kind => TidyStep { kind, is_on: kind == needed or rng.chance(0.7) })
  rng.shuffle(edit steps)
  steps
}

test "a filler is dropped wherever its step stands" (seed: Int) {
  for word in words {
    tidier = Tidier(Recipe { tidying: draw_steps(seed, :drop_fillers), fillers: word })
    expect tidier.spelling("{word} cook") == "cook"
  }
}

test "a short form is spelled like its meaning wherever its step stands" (seed: Int) {
  tidying = draw_steps(seed, :expand)
  for word in words {
    for meaning in meanings {
      tidier = Tidier(Recipe { tidying, fillers: "of", short_forms: "{word} = {meaning}" })
      expect tidier.spelling(word) == tidier.spelling(meaning)
    }
  }
}

test "a short form that needs no tidying keeps its meaning beside one that does" {
  for short_forms in ["pa = aide\np.a. = yearly", "p.a. = yearly\npa = aide"] {
    expect Tidier(Recipe { short_forms }).spelling("PA") == "aide"
  }
}

test "a filler that's also a short form doesn't drop its meaning" {
  tidying = [Tidy.expand, Tidy.drop_fillers].map(kind => TidyStep { kind })
  tidier = Tidier(Recipe { tidying, fillers: "as", short_forms: "as = assistant" })
  expect tidier.spelling("shop assistant") == "shop assistant"
}

test "no step erases a whole phrase" {
  expect Tidier(Recipe {}).spelling("???") == "???"
  expect Tidier(Recipe {}).spelling("I work") == "i work"
}

test "the vowel signs of other scripts are kept" {
  expect Tidier(Recipe {}).spelling("किसान") == "किसान"
  expect Tidier(Recipe {}).spelling("간호사") == "간호사"
}

test "a short form needs one word, an equals sign and a meaning" {
  expect read_short_form(" HR = human resources ") == some(("hr", "human resources"))
  for line in ["", "hr", "hr =", "= x", "h r = x"] { expect read_short_form(line) is none }
}
