import ./clusters { propose }
import ./coding { code_wave }
import ./helpers { book_of, rule_for, times, wave_of }
import ./wordings { count_wordings }

fn offered(answers: [Text], book: Codebook) -> List<Text> {
  clusters = propose(count_wordings(code_wave(wave_of(answers), book)), book.recipe)
  offers(clusters, book).map(it => "{it.rule.words} for {it.rule.category}, {it.mentions}")
}

test "offers are ranked by the mentions that they'd fit, and then alphabetically" {
  book = book_of([
    ("Vet", "Vet"), ("VET", "Vet"), ("cook", "Chef"), ("Driver (bus)", "Driver"),
    ("pilot", "Pilot"),
  ])
  answers = times(2, "night bus driver") + ["zoo vet/head cook", "bus guard", "vet", "copilot x"]
  expect offered(answers, book)
    == ["driver bus for Driver, 2", "cook for Chef, 1", "vet for Vet, 1"]
}

test "an offer has the tidied words in the order of the first phrase that was coded" {
  book = book_of([("I am a Sales Asst.", "Sales"), ("assistant, sales", "Sales")])
  expect offered(["senior sales assistant"], book) == ["sales assistant for Sales, 1"]
}

test "the order of an offer's words has no part in its rank, or in which ten are offered" {
  jobs = List.filled_by(10, at => "job{at}") + ["sales assistant"]
  book = book_of(jobs.map(job => (job, Text("Job"))))
  expect offered(jobs.map(job => "senior {job}"), book)
    == ["sales assistant for Job, 1"] + jobs[..9].map(job => "{job} for Job, 1")
}

test "two spellings never read as the same offer, even if sorting comes before folding case" {
  var book = book_of([("Sales assistant", "Sales"), ("sales assistant", "Shop")])
  book.recipe.tidying.swap(0, 5)
  expect offered(["senior sales assistant"], book)
    == ["sales assistant for Shop, 1", "Sales assistant for Sales, 1"]
}

test "a spelling isn't offered if it's in two categories, or in Not codable" {
  book = book_of([
    ("PA", "Assistant"), ("pa", "Parent"), ("none", "Not codable"), ("no", "not codable"),
    ("vet", "Vet"), ("Vet", "Not codable"),
  ])
  expect offered(["senior pa", "none really", "no job", "zoo vet"], book).is_empty()
}

test "held, tied and coded mentions don't count" {
  var book = book_of([("nurse", "Nurse")])
  book.held.add("vet nurse")
  book.rules = [rule_for("night", "Night"), rule_for("head", "Boss")]
  expect offered(["Vet Nurse", "night nurse", "head night nurse", "staff nurse"], book)
    == ["nurse for Nurse, 1"]
}

test "only a rule with exactly its words keeps a spelling from being offered" {
  var book = book_of([("bus driver", "Driver")])
  book.rules = [
    rule_for("driver", "Other", exceptions: "night"),
    rule_for("school bus driver", "Other"),
  ]
  expect offered(["night bus driver"], book) == ["bus driver for Driver, 1"]
  book.rules.push(rule_for("the DRIVER, bus", "Other", exceptions: "night"))
  expect offered(["night bus driver"], book).is_empty()
}

test "the best ten are offered" {
  jobs = List.filled_by(12, at => "job{at + 10}")
  answers = jobs.map(job => "senior {job}") + ["junior job21"]
  listed = offered(answers, book_of(jobs.map(job => (job, Text("Job")))))
  expect listed == ["job21 for Job, 2"] + jobs[..9].map(job => "{job} for Job, 1")
}

test "an offer has the typed phrase, if the steps would change its spelling a second time" {
  var book = book_of([("A-level tutor", "Tutor")])
  book.recipe.tidying.swap(2, 3)
  expect offered(["private A-level tutor", "top level tutor"], book)
    == ["A-level tutor for Tutor, 1"]
}
