// A keyword rule, as a person typed it.
import ./tidying { single_spaced }

// Its words and its exceptions are each one text, which goes through the steps as a phrase does.
pub data Rule { words: Text, exceptions: Text = "", category: Text }

// A blank one, for a form to fill in.
pub fn Rule.new() -> Rule { Rule { words: "", category: "" } }

pub fn Rule.title(self) -> Text {
  (words, exceptions) = (single_spaced(@words), single_spaced(@exceptions))
  if exceptions.is_empty() { words } else { "{words} (except {exceptions})" }
}

// Why the rule can't be saved, if it can't.
pub fn Rule.refusal(self) -> Text? {
  match (single_spaced(@words).is_empty(), single_spaced(@category).is_empty()) {
    (true, true) => "A rule needs at least one word, and a category."
    (true, false) => "A rule needs at least one word."
    (false, true) => "A rule needs a category."
    (false, false) => none
  }
}

expect Rule { words: "nurse", category: "Nurse" }.refusal() is none
expect Rule { words: " \u{a0}", category: "Nurse" }.refusal() == "A rule needs at least one word."
expect Rule { words: "nurse", category: " " }.refusal() == "A rule needs a category."
