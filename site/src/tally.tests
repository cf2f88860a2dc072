import ./coding { code_wave }
import ./helpers { book_of, wave_of }

fn coded(answers: [Text]) -> List<Respondent> {
  book = book_of([("nurse", "Nurse"), ("RN", "Nurse"), ("writer", "Writer"), ("waiter", "Waiter")])
  code_wave(wave_of(answers), book)
}

test "a respondent counts once in each of her categories, and a tie counts in none" {
  counts = count_respondents(coded(["nurse, RN and Nurse", "RN / writer", "witer", ""]))
  expect counts.into_list() == [("Nurse", 2), ("Writer", 1)]
}

test "coverage counts each kind of mention, and leaves out blank answers" {
  respondents = coded(["nurse", "NURSE, RN", "nurs, cook, vet, vet", "witer", "witer/cook", ""])
  expect respondents.map(status) == [:coded, :coded, :partly_coded, :uncoded, :uncoded, :blank]
  coverage = Coverage.of(respondents)
  expect coverage
    == Coverage { by_hand: 1, automatic: 3, tied: 2, open: 4, answered: 5, finished: 2 }
  expect coverage.percent() == 40
}

test "coverage is only 100% when nothing is left" {
  expect Coverage { by_hand: 9999, tied: 1 }.percent() == 99
  expect Coverage {}.percent() == 0
}
