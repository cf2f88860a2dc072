fn nearest(text: Str, limit: Int) -> List<Text> {
  known = [("waitress", "Waiter"), ("waiter", "Waiter"), ("writer", "Writer"), ("waitor", "Waiter")]
  examples = known.map(((spelling, label)) => Example { spelling: Spelling(spelling), label })
  nearest_labels(Spelling(text), examples, limit).into_list()
}

test "the closest example wins, wherever it is in the list" {
  expect nearest("writer", 3) == ["Writer"]
  expect nearest("waiters", 3) == ["Waiter"]
}

test "a tie between labels gives both, and a tie within one gives it once" {
  expect nearest("wniter", 1) == ["Waiter", "Writer"]
  expect nearest("waitar", 1) == ["Waiter"]
}

test "nothing past the limit is found" {
  expect nearest("wniter", 0).is_empty()
  expect nearest("plumber", 2).is_empty()
}
