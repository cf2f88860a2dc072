import ./codebook { Codebook }
import ./coding { code_wave }
import ./helpers { book_of, rule_for, times, wave_of }

// The verdict of each mention, in order.
fn verdicts(answers: [Text], rules: [Rule], book: Codebook = Codebook()) -> List<Verdict> {
  coded = code_wave(wave_of(answers), Codebook { ..book, rules })
  coded.flat_map(respondent => respondent.mentions.map(mention => mention.verdict))
}

fn nurse() -> Rule { rule_for("nurse", "Nurse") }

test "a rule's words have to be there whole and without typos, in any order" {
  rules = [rule_for("Bus DRIVER", "Driver")]
  expect verdicts(["driver of a bus", "minibus driver", "bus drivr", "bus", "bus/driver"], rules)
    == [:by_rule("Driver", [0]), :open, :open, :open, :open, :open]
}

test "a rule's words are never split" {
  var book = Codebook()
  book.recipe.never_split = "bed and breakfast"
  expect verdicts(
    ["bed and breakfast owner", "bed"],
    [rule_for("breakfast and bed", "Host")],
    book: book,
  ) == [:by_rule("Host", [0]), :open]
}

test "any one exception keeps a rule from fitting, and then no other gives way to it" {
  rules = [nurse(), rule_for("dental nurse", "Dental", exceptions: "Asst, student")]
  expect verdicts(["dental nurse", "assistant dental nurse", "student dental nurse"], rules)
    == [:by_rule("Dental", [1]), :by_rule("Nurse", [0]), :by_rule("Nurse", [0])]
}

test "a rule gives way only to one with all of its words and more" {
  same = [nurse(), rule_for("NURSE nurse", "Carer")]
  longer = [nurse(), rule_for("head senior", "Boss")]
  expect verdicts(["night nurse"], same) == [:tied(["Carer", "Nurse"])]
  expect verdicts(["senior head nurse"], longer) == [:tied(["Boss", "Nurse"])]
}

test "rules that agree code a phrase together, however common it is" {
  expect verdicts(times(5, "nurse midwife"), [nurse(), rule_for("midwife", "Nurse")])[0]
    == :by_rule("Nurse", [0, 1])
}

test "rules take no part in a spelling that's coded by hand or held" {
  var book = book_of([("nursery nurse", "Childcare")])
  book.held.add("vet nurse")
  expect verdicts(
    ["nursery nurse", "Nurse (nursery)", "vet nurse", "Nurse - Vet"],
    [nurse()],
    book: book,
  ) == [:by_hand("Childcare"), :matched("Childcare"), :open, :open]
}

test "typos have their say beside the rules, unless the spelling is too common for a slip" {
  book = book_of([("nurse writer", "Writer"), ("nurse waiter", "Waiter"), ("nurse aide", "Nurse")])
  expect verdicts(["nurse writter", "nurse witer", "nurse aides"], [nurse()], book: book)
    == [:tied(["Nurse", "Writer"]), :tied(["Nurse", "Waiter", "Writer"]), :by_rule("Nurse", [0])]
  expect verdicts(times(5, "nurse writter"), [nurse()], book: book)[0] == :by_rule("Nurse", [0])
}

test "a phrase that a rule codes is no example for typos" {
  expect verdicts(["senior nurse", "senior nusre"], [nurse()]) == [:by_rule("Nurse", [0]), :open]
}
