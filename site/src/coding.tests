import ./codebook { all_as }
import ./helpers { book_of, times, wave_of }
import ./matching { Verdict }
import ./recipe { Recipe }

// Each phrase of the answer, with its verdict.
fn verdicts_in(answer: Str, book: Codebook) -> List<(Text, Verdict)> {
  code_wave(wave_of([answer]), book)[0].mentions.map(mention => (mention.phrase, mention.verdict))
}

test "a hand-made assignment outranks the spelling" {
  book = book_of([("Nurse", "Nurse"), ("NURSE", "Nurse"), ("nurse", "Nanny")])
  expect verdicts_in("nurse", book) == [("nurse", :by_hand("Nanny"))]
}

test "an assignment inside an answer survives the split being turned off" {
  var book = Codebook()
  book.assign(all_as("Nurse", ["nurse"]), Set.of(["nurse, cook and baker"]))
  book.recipe.splits = false
  expect verdicts_in("nurse, cook and baker", book)
    == [("nurse", :by_hand("Nurse")), ("cook and baker", :open)]
}

test "an assignment of a whole answer survives the split being turned on" {
  var book = Codebook()
  book.recipe.splits = false
  book.assign(all_as("Host", ["bed and breakfast"]), Set.of(["bed and breakfast"]))
  book.recipe.splits = true
  expect verdicts_in("bed and breakfast", book) == [("bed and breakfast", :by_hand("Host"))]
}

test "a known phrase that's split out of a new answer is an automatic match" {
  expect verdicts_in("cook/nurse", book_of([("nurse", "Nurse")]))
    == [("cook", :open), ("nurse", :matched("Nurse"))]
}

test "a known phrase counts as by hand once the rest of its answer is cut away" {
  var book = book_of([("nurse", "Nurse")])
  book.assign(all_as("Cook", ["cook"]), Set.of(["cook/nurse"]))
  expect verdicts_in("cook/nurse", book)
    == [("cook", :by_hand("Cook")), ("nurse", :by_hand("Nurse"))]
}

test "pieces that are rejoined into a text that was coded by hand get its category" {
  answer = "bed and breakfast, nurse"
  var book = book_of([("bed and breakfast", "Host")])
  book.assign(Map.of_pairs([("bed", "Mistake"), ("nurse", "Nurse")]), Set.of([Text(answer)]))
  book.delete("Mistake")
  expect verdicts_in(answer, book)
    == [("bed and breakfast", :by_hand("Host")), ("nurse", :by_hand("Nurse"))]
}

fn first_verdict(answers: [Text], book: Codebook) -> Verdict {
  code_wave(wave_of(answers), book)[0].mentions[0].verdict
}

test "a spelling's mentions are counted after the steps, held ones and repeats too" {
  var book = book_of([("unemployed", "Unemployed")])
  answers: List<Text> = ["employed", "employed / employed", "cook, employed", "Employed"]
  expect first_verdict(answers, book) == :open
  book.held.add("Employed")
  expect first_verdict(answers, book) == :open
  book.recipe.tidying.retain(step => step.kind != :fold_case)
  expect first_verdict(answers, book) == :matched("Unemployed")
}

test "a common slip that was coded by hand stays coded, and takes its spelling along" {
  book = book_of([("nurse", "Nurse"), ("nusre", "Nurse")])
  expect first_verdict(times(5, "nusre"), book) == :by_hand("Nurse")
  expect first_verdict(times(5, "NUSRE"), book) == :matched("Nurse")
}

test "a lost space is a typo, so it waits if it's common" {
  book = book_of([("bus driver", "Driver")])
  expect first_verdict(times(4, "busdriver"), book) == :matched("Driver")
  expect first_verdict(times(5, "busdriver"), book) == :open
}

test "kept signs count as letters for typos" {
  book = book_of([("bio", "Biology"), ("c", "C")])
  expect first_verdict(["bio+"], book) == :matched("Biology")
  expect first_verdict(["bio++"], book) == :open and first_verdict(["c#"], book) == :open
}

test "phrases that were coded together stay so, though their signs now tell them apart" {
  book = book_of([("C# developer", "Developer"), ("C++ developer", "Developer")])
  for phrase, _ in book.decisions {
    expect first_verdict([phrase], book) == :by_hand("Developer")
  }
}

table Token   | text: Str {
  nurse       | "nurse"
  capital     | "Nurse"
  slip        | "nurs"
  cook        | "cook"
  comma       | ","
  conjunction | "and"
}

type Move = assign(position: u8, category: Token) | change_steps(Recipe, separators: List<Token>)

fn joined(tokens: [Token]) -> Text { tokens.map(token => token.text).join(" ") }

// Each mention in the wave that's coded by hand, under its respondent's id.
fn assignments_in(wave: Wave, book: Codebook) -> List<(Text, (Text, Verdict))> {
  code_wave(wave, book).flat_map(respondent => {
    by_hand = respondent.mentions.filter(it => it.verdict is :by_hand(_))
    by_hand.map(it => (respondent.id, (it.phrase, it.verdict)))
  })
}

test "in any session, changing the steps changes nothing that was done by hand" (
  answers: List<List<Token>>,
  moves: List<Move>,
) {
  wave = wave_of(answers.map(tokens => joined(tokens)))
  var book = Codebook()
  for move in moves {
    match move {
      :assign(position, category) => {
        mentions = code_wave(wave, book).flat_map(respondent => respondent.mentions)
        if mentions.is_empty() { continue }
        phrase = mentions[Int(position) % mentions.size].phrase
        book.assign(all_as(category.name, [phrase]), wave.distinct_answers())
        assigned = (phrase, Verdict.by_hand(category.name))
        expect assignments_in(wave, book).count(it => it.1 == assigned)
          == mentions.count(it => it.phrase == phrase)
      }
      :change_steps(recipe, separators) => {
        before = assignments_in(wave, book)
        book.recipe = Recipe { ..recipe, separators: joined(separators) }
        expect assignments_in(wave, book) == before
      }
    }
  }
}
