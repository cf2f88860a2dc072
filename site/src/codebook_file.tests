import ./codebook { all_as }

test "a codebook reads back with its steps, its cuts and what it holds" {
  var book = Codebook()
  book.assign(all_as("Nurse", ["nurse", "7"]), Set.of(["cook, vet / nurse"]))
  book.held.add("purse")
  book.recipe.tidying.reverse()
  expect decode(encode(book)) == book
}

test "anything else is refused" {
  expect decode(`{"recipe": {}, "decisions": {"a": "A"}}`) is not none
  expect decode("nurse") is none and decode(`{}`) is none
  expect decode(`{"recipe": {"tidying": []}, "decisions": {}}`) is none
  expect decode(`{"recipe": {"max_typos": 9}, "decisions": {}}`) is none
  expect decode(`{"recipe": {}, "decisions": {"a": " "}}`) is none
  expect decode(`{"recipe": {}, "decisions": {}, "cuts": {"a": []}}`) is none
}
