import ./helpers { book_of }

fn jobs() -> Codebook {
  book_of([("writer", "Writer"), ("waiter", "Waiter"), ("bus driver", "Driver")])
}

test "a phrase that's spelled like a decided one, or nearly, gets its category" {
  matcher = Matcher(jobs())
  expect matcher.mention("Driver (BUS)").verdict == :matched("Driver")
  expect matcher.mention("Writter").verdict == :matched("Writer")
  expect matcher.mention("plumber").verdict == :open
}

test "the same spelling beats one that's a typo away" {
  expect Matcher(jobs()).mention("WAITER").verdict == :matched("Waiter")
}

test "a phrase that's equally close to two categories waits" {
  expect Matcher(jobs()).mention("wariter").verdict == :tied(["Waiter", "Writer"])
  expect Matcher(book_of([("PA", "Assistant"), ("pa", "Parent")])).mention("Pa").verdict
    == :tied(["Assistant", "Parent"])
}

test "a spelling that isn't near neither wins nor ties" {
  book = book_of([("IT director", "IT"), ("HR directers", "HR"), ("PR director", "PR")])
  expect Matcher(book).mention("HR director").verdict == :matched("HR")
}

test "more examples don't break a tie" {
  book = book_of([
    ("writer", "Writer"), ("Writer", "Writer"), ("WRITER", "Writer"), ("waiter", "Waiter"),
  ])
  expect Matcher(book).mention("witer").verdict == :tied(["Waiter", "Writer"])
}

test "without gathering, only the same spelling matches" {
  var book = jobs()
  book.recipe.gathers = false
  expect Matcher(book).mention("Writter").verdict == :open
  expect Matcher(book).mention("Writer").verdict == :matched("Writer")
}

test "a held phrase isn't matched" {
  var book = jobs()
  book.held.add("Writter")
  expect Matcher(book).mention("Writter").verdict == :open
}

test "a hold stops typos for its whole spelling, but not a match to that very spelling" {
  var book = jobs()
  book.held.add_all(Set.of(["Writter", "Waiter"]))
  expect Matcher(book).mention("writter!").verdict == :open
  expect Matcher(book).mention("Waiter").verdict == :open
  expect Matcher(book).mention("WAITER").verdict == :matched("Waiter")
}
