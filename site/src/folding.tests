import random
import ./coding { code_wave }
import ./counts { count_rows }
import ./helpers { book_of, times, wave_of }

// The rows for these answers, where each of the categories has its own name coded into it.
fn rows_for(answers: [Text], categories: [Text], threshold: Size) -> List<CountRow> {
  book = book_of(categories.map(category => (category, category)))
  respondents = code_wave(wave_of(answers), book)
  fold_rows(count_rows(respondents, book.categories()), respondents, threshold)
}

fn shown(answers: [Text], categories: [Text], threshold: Size) -> List<Text> {
  rows = rows_for(answers, categories, threshold)
  rows.map(row => "{row.category} {row.respondents} {row.percent.to_fixed(1)}")
}

test "the field takes a whole number of any size, or nothing" {
  expect read_threshold(each("", " ", "0")) == 0
  expect read_threshold(each("12", " 12\u{a0}", "012")) == 12
  expect read_threshold("9".repeat(30)) == Size.largest()
  expect read_threshold(each("2.5", "2,5", "-1", "1e3", "3 4", "3x", "three")) is none
}

test "someone in two folded categories counts once, and a blank answer isn't in the share" {
  answers = times(2, "Nurse") + ["Vet, Cook", "Nurse, Pilot", "astronaut", ""]
  expect shown(answers, ["Nurse", "Vet", "Cook", "Pilot"], 3)
    == ["Nurse 3 60.0", "All others (3 categories) 2 40.0"]
}

test "categories that nobody is in are folded under 1, and not under 0" {
  expect shown(["Vet"], ["Vet", "Cook", "Pilot"], 1)
    == ["Vet 1 100.0", "All others (2 categories) 0 0.0"]
  expect shown(["Vet"], ["Vet", "Cook", "Pilot"], 0) == ["Vet 1 100.0", "Cook 0 0.0", "Pilot 0 0.0"]
  expect shown([""], ["Vet", "Cook"], 1) == ["All others (2 categories) 0 0.0"]
  expect shown(["Vet"], [], 5).is_empty()
}

test "Not codable isn't folded, whatever its capitals, and doesn't make up the two" {
  name: Text = each("Not codable", "NOT CODABLE")
  expect shown(["Vet"], ["Vet", name], 9) == ["Vet 1 100.0", "{name} 0 0.0"]
  expect shown(["Vet"], ["Vet", "Cook", name], 9)
    == ["{name} 0 0.0", "All others (2 categories) 1 100.0"]
}

test "drawn surveys are folded as a count by hand would have it" (seed: Int) {
  var rng = random.new(seed)
  categories: List<Text> = ["Cook", "Judge", "Not codable", "Pilot", "Vet"]
  said = List.filled_by(rng.between(1, 12), _ => categories.filter(_ => rng.chance(0.3)))
  threshold = rng.below(7)
  small = categories.filter(category => {
    category != "Not codable" and said.count(hers => hers.has(category)) < threshold
  })

  folded = if small.size == 1 { [] } else { small }
  var expected = categories
    .filter(category => not folded.has(category))
    .map(category => (category, said.count(hers => hers.has(category))))
    .sorted_by(row => -row.1)
  if not folded.is_empty() {
    count = said.count(hers => hers.any(category => folded.has(category)))
    expected.push(("All others ({folded.size} categories)", count))
  }

  rows = rows_for(said.map(hers => hers.join(", ")), categories, threshold)
  expect rows.map(row => (row.category, row.respondents)) == expected
  expect rows.flat_map(row => if row.kind is :folded(names) { names } else { [] }).sorted()
    == folded
  expect folded_categories(rows).sorted() == folded
}
