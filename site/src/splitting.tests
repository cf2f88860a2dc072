fn split(answer: Str) -> List<Text> {
  Splitter(", / & and and/or", "n/a\n\n Health and Safety ").split(answer)
}

test "an answer is cut at each separator, and keeps its spelling" {
  expect split("Nurse / TEACHER,cook") == ["Nurse", "TEACHER", "cook"]
  expect split("İşçi AND pâtissière") == ["İşçi", "pâtissière"]
}

test "a word only separates when it stands alone" {
  expect split("handyman and android developer") == ["handyman", "android developer"]
}

test "the longest separator wins" { expect split("cook and/or waiter") == ["cook", "waiter"] }

test "a protected phrase isn't cut" {
  expect split("N/A") == ["N/A"]
  expect split("health and safety officer and cook") == ["health and safety officer", "cook"]
  expect split("electrician/actor") == ["electrician", "actor"]
}

test "empty phrases are dropped, but an answer of separators alone is kept" {
  expect split(", nurse,, and ") == ["nurse"]
  expect split(" / ") == ["/"]
  expect split(" \u{a0}").is_empty()
}

test "only a blank answer has no phrases, and each phrase is part of it" (answer: Text) {
  phrases = split(answer)
  expect phrases.is_empty() == unicode.trim(answer).is_empty()
  expect phrases.all(phrase => answer.contains(phrase))
}
