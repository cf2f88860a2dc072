fn splitter() -> Splitter { Splitter(", / & and and/or", "n/a\n\n Health and Safety ") }

fn split(answer: Str) -> List<Text> { splitter().split(answer) }

test "an answer is cut at each separator, and keeps its spelling" {
  expect split("Nurse / TEACHER,cook") == ["Nurse", "TEACHER", "cook"]
  expect split("İşçi AND pâtissière") == ["İşçi", "pâtissière"]
}

test "a word only separates when it stands alone" {
  expect split("handyman and android developer") == ["handyman", "android developer"]
}

test "the longest separator wins" { expect split("cook and/or waiter") == ["cook", "waiter"] }

test "a protected phrase isn't cut" {
  expect split("N/A") == ["N/A"]
  expect split("health and safety officer and cook") == ["health and safety officer", "cook"]
  expect split("electrician/actor") == ["electrician", "actor"]
}

test "empty phrases are dropped, but an answer of separators alone is kept" {
  expect split(", nurse,, and ") == ["nurse"]
  expect split(" / ") == ["/"]
  expect split(" \u{a0}").is_empty()
}

test "only a blank answer has no phrases, and each phrase is part of it" (answer: Text) {
  phrases = split(answer)
  expect phrases.is_empty() == unicode.trim(answer).is_empty()
  expect phrases.all(phrase => answer.contains(phrase))
}

// Some of the words change their size in bytes when they're lowered.
table Token | text: Str           | separates: Bool {
  nurse     | "nurse"             | false
  turkish   | "İşçi"              | false
  handyman  | "handyman"          | false
  protected | "health AND safety" | false
  comma     | ","                 | true
  word      | "And"               | true
  longest   | "and/or"            | true
}

fn joined(tokens: [Token]) -> Text { tokens.map(token => token.text).join(" ") }

test "the phrases are all that lies between the separators" (tokens: List<Token>) {
  if tokens.all(token => token.separates) { return }
  runs = tokens.split_where(token => token.separates).filter(run => not run.is_empty())
  expect split(joined(tokens)) == runs.map(run => joined(run))
}

test "cutting around some phrases loses and changes none" (
  tokens: List<Token>,
  chosen: List<Token>,
) {
  answer = joined(tokens)
  parts = splitter().cut_around(answer, Set.of(chosen.map(token => Text(token.text))))
  expect parts.flat_map(part => split(part)) == split(answer)
  expect parts.all(part => answer.contains(part))
}

test "parts are joined as they were typed, unless they aren't in the answer in that order" {
  (answer, chosen) = ("vet AND an / cook", Set.of([Text("cook")]))
  expect rejoin_around(answer, ["vet", "an", "cook"], chosen) == ["vet AND an", "cook"]
  expect rejoin_around(answer, ["an", "vet", "cook"], chosen) == ["an", "vet", "cook"]
  expect rejoin_around(answer, ["vet", "", "cook"], chosen) == ["vet", "", "cook"]
}
