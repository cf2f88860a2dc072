import ./helpers { book_of }

fn jobs() -> Codebook {
  book_of([("writer", "Writer"), ("waiter", "Waiter"), ("bus driver", "Driver")])
}

test "a phrase that's spelled like a decided one, or nearly, gets its category" {
  matcher = Matcher(jobs())
  expect matcher.verdict("Driver (BUS)") == :matched("Driver")
  expect matcher.verdict("Writter") == :matched("Writer")
  expect matcher.verdict("plumber") == :open
}

test "the same spelling beats one that's a typo away" {
  expect Matcher(jobs()).verdict("WAITER") == :matched("Waiter")
}

test "a phrase that's equally close to two categories waits" {
  expect Matcher(jobs()).verdict("wariter") == :tied(["Waiter", "Writer"])
  expect Matcher(book_of([("PA", "Assistant"), ("pa", "Parent")])).verdict("Pa")
    == :tied(["Assistant", "Parent"])
}

test "a spelling that isn't near neither wins nor ties" {
  book = book_of([("IT director", "IT"), ("HR directers", "HR"), ("PR director", "PR")])
  expect Matcher(book).verdict("HR director") == :matched("HR")
}

test "more examples don't break a tie" {
  book = book_of([
    ("writer", "Writer"), ("Writer", "Writer"), ("WRITER", "Writer"), ("waiter", "Waiter"),
  ])
  expect Matcher(book).verdict("witer") == :tied(["Waiter", "Writer"])
}

test "without gathering, only the same spelling matches" {
  var book = jobs()
  book.recipe.gathers = false
  expect Matcher(book).verdict("Writter") == :open
  expect Matcher(book).verdict("Writer") == :matched("Writer")
}

test "a held phrase isn't matched" {
  var book = jobs()
  book.held.add("Writter")
  expect Matcher(book).verdict("Writter") == :open
}
