import ./codebook { all_as }
import ./helpers { book_of, rule_for }

test "a codebook reads back with its steps, its cuts, its rules and what it holds" {
  var book = Codebook()
  book.assign(all_as("Nurse", ["nurse", "7"]), Set.of(["cook, vet / nurse"]))
  book.held.add("purse")
  book.save_rule(rule_for(" Mgr.", "Manager", exceptions: "asst, deputy"))
  book.recipe.tidying.reverse()
  expect decode(encode(book)) == book
}

test "a codebook from before there were rules opens with its decisions, and no rules" {
  expect decode(`{"recipe": {}, "decisions": {"a": "A"}, "held": [], "cuts": {}}`)
    == book_of([("a", "A")])
}

test "a codebook is refused if a rule has no words or no category" {
  rule = each(`{"words": " ", "category": "A"}`, `{"words": "a", "category": ""}`)
  expect decode(`{"recipe": {}, "decisions": {}, "rules": [` + rule + "]}") is none
}

test "anything else is refused" {
  expect decode(`{"recipe": {}, "decisions": {"a": "A"}}`) is not none
  expect decode("nurse") is none and decode(`{}`) is none
  expect decode(`{"recipe": {"tidying": []}, "decisions": {}}`) is none
  expect decode(`{"recipe": {"max_typos": 9}, "decisions": {}}`) is none
  expect decode(`{"recipe": {}, "decisions": {"a": " "}}`) is none
  expect decode(`{"recipe": {}, "decisions": {}, "cuts": {"a": []}}`) is none
}
