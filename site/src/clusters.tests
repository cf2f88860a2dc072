import ./codebook { Codebook }
import ./coding { code_wave }
import ./helpers { book_of, times, wave_of }
import ./wordings { count_wordings }

fn clusters_for(answers: [Text], book: Codebook) -> List<Cluster> {
  propose(count_wordings(code_wave(wave_of(answers), book)), book.recipe)
}

// Each cluster as its spellings and its count.
fn proposed(answers: [Text], book: Codebook = Codebook()) -> List<Text> {
  clusters_for(answers, book)
    .map(it => "{it.groups.map(group => group.spelling).join(" ")} {it.count}")
}

test "near spellings gather round the most common, and the largest cluster comes first" {
  expect proposed(["cook", "cook", "cook", "nurs", "Nurse", "nurse", "nrse"])
    == ["nurse nurs nrse 4", "cook 3"]
}

test "a chain of typos doesn't link two words" {
  expect proposed(["baker", "baker", "banker", "banter"]) == ["baker 2", "banker 1", "banter 1"]
}

test "two common words stay apart, and a slip that's as close to both joins neither" {
  expect proposed(times(20, "waiter") + times(5, "writer") + ["witer"])
    == ["waiter 20", "writer 5", "witer 1"]
  expect proposed(times(21, "waiter") + times(5, "waitor")) == ["waiter waitor 26"]
}

test "coded phrases are left out, and a tied one is never swept into a cluster" {
  book = book_of([("writer", "Writer"), ("waiter", "Waiter")])
  expect proposed(["writer", "wiper", "wiper", "witer"], book) == ["wiper 2", "witer 1"]
}

test "combining clusters leaves out the ties" {
  book = book_of([("writer", "Writer"), ("waiter", "Waiter")])
  combined =
    combine(clusters_for(["witer", "vet", "cook", "cook"], book)) else panic("two are untied")
  expect phrases_of(combined.groups).keys() == ["cook", "vet"] and combined.count == 3
  expect combine(clusters_for(["witer", "vet"], book)) is none
}

type Letter = a | b | c

test "every uncoded phrase is in exactly one cluster" (words: List<(Letter, Letter, Letter)>) {
  answers = words.map(word => "x{word.0.name}{word.1.name}{word.2.name}")
  clusters = clusters_for(answers, Codebook())
  spellings = clusters.flat_map(cluster => cluster.groups.map(group => group.spelling))
  expect spellings.sorted() == Set.of(answers).keys().sorted()
  expect clusters.sum(cluster => cluster.count) == answers.size
}
