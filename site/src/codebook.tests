import ./helpers { book_of, rule_for }

fn set(items: [Text]) -> Set<Text> { Set.of(items) }

test "a decision cuts its phrase out of an answer, and leaves the rest whole" {
  var book = Codebook()
  answer = "bed and breakfast, nurse / cook"
  book.assign(all_as("Nurse", ["nurse"]), set([answer, "nurse", "cook, waiter"]))
  expect book.parts(answer) == ["bed and breakfast", "nurse", "cook"]
  expect book.cuts.keys() == [answer]
}

test "an answer with none of the phrases isn't cut, even if it has a stray separator" {
  var book = Codebook()
  book.assign(all_as("Cook", ["cook"]), set(["nurse,", "and vet", "/ baker, vet;", "cook,"]))
  expect book.cuts.into_list() == [("cook,", ["cook"])]
}

test "a phrase that's sent back is held, until it's assigned again" {
  var book = Codebook()
  book.assign(all_as("Nurse", ["nurse", "RN"]), set(["nurse, cook"]))
  book.send_back(set(["nurse"]))
  expect book.decisions.keys() == ["RN"] and book.held.has("nurse") and book.cuts.is_empty()
  book.assign(all_as("Carer", ["nurse"]), Set())
  expect book.held.is_empty()
}

// "an" is also the start of a separator.
table Token   | text: Str {
  nurse       | "nurse"
  cafe        | "café"
  an          | "an"
  comma       | ","
  conjunction | "and"
}

test "taking back a mistake leaves each answer cut as if it had never been made" (
  drawn: List<List<Token>>,
  is_mistake_first: Bool,
  is_deleted: Bool,
) {
  answers = set(drawn.map(tokens => tokens.map(token => token.text).join(" ")))
  mistake: Text = each("nurse", "an")
  (right, wrong) = (all_as("Right", ["café"]), all_as("Wrong", [mistake]))
  var clean = Codebook(), mended = Codebook()
  clean.assign(right, answers)
  if is_mistake_first { mended.assign(wrong, answers) }
  mended.assign(right, answers)
  mended.assign(wrong, answers)
  if is_deleted { mended.delete("Wrong") } else { mended.send_back(set([mistake])) }
  for answer in answers { expect mended.parts(answer) == clean.parts(answer) }
}

test "an unticked phrase stays held while others are coded, renamed and deleted" {
  var book = Codebook()
  book.assign(all_as("Baker", ["baker"]), Set(), unticked: set(["banker"]))
  book.assign(all_as("Cook", ["cook"]), Set())
  book.rename("Cook", "Baker")
  expect book.held == set(["banker"])
  book.delete("Baker")
  expect book.held == set(["banker", "baker", "cook"])
}

test "renaming onto another category merges them, and deleting one spares the others" {
  var book = Codebook()
  for name in ["chef", "Cook", "Baker"] { book.assign(all_as(name, [name]), Set()) }
  expect book.categories() == ["Baker", "chef", "Cook"]
  book.rename("chef", "Cook")
  expect book.categories() == ["Baker", "Cook"]
  book.delete("Cook")
  expect book.decisions.keys() == ["Baker"]
}

test "a category's rules follow it when it's merged, and go when it's deleted" {
  var book = book_of([("RN", "Nurse")])
  book.rules = [rule_for("nurse", "Nurse"), rule_for("care", "Carer"), rule_for("vet", "Vet")]
  expect book.categories() == ["Carer", "Nurse", "Vet"]
  expect book.size_in_words() == "1 phrase and 3 rules in 3 categories"
  book.rename("Carer", "Nurse")
  expect book.rules.map(rule => rule.category) == ["Nurse", "Nurse", "Vet"]
  book.delete("Nurse")
  expect book.rules == [rule_for("vet", "Vet")] and book.held == set(["RN"])
}

test "editing or removing a rule spares its twin, and a rule that has gone is saved anew" {
  (nurse, vet, cook) = (rule_for("nurse", "N"), rule_for("vet", "V"), rule_for("cook", "C"))
  var book = Codebook { ..Codebook(), rules: [nurse, nurse, vet, nurse] }
  book.remove_rule(nurse)
  book.save_rule(cook, edited: nurse)
  expect book.rules == [nurse, cook, vet]
  book.remove_rule(vet)
  book.remove_rule(vet)
  book.save_rule(nurse, edited: vet)
  expect book.rules == [nurse, cook, nurse]
}
