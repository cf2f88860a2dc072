import ./coding { code_wave }
import ./helpers { book_of, rule_for, times, wave_of }
import ./wordings { count_wordings }

fn preview(answers: [Text], book: Codebook, rules: [Rule]) -> List<Text> {
  wave = wave_of(answers)
  rows = Unruled(wave, book).changes(rules, count_wordings(code_wave(wave, book)))
  rows.map(row => "{row.phrase} ×{row.mentions}, {row.now} → {row.then}")
}

test "a preview has just the phrases whose result changes, with the most common first" {
  var book = book_of([("nurse aide", "Nurse"), ("nursery nurse", "Childcare")])
  book.held.add("vet nurse")
  spared: List<Text> = ["nurse aide", "nurse aides", "Nursery nurse", "Vet Nurse", "cook"]
  answers = spared + ["nursey nurse", "night nurse/night nurse"] + times(3, "Night nurse")
  expect preview(answers, book, [rule_for("nurse", "Nurse")]) == [
    "Night nurse ×3, To name → Nurse",
    "night nurse ×2, To name → Nurse",
    "nursey nurse ×1, Childcare → Tie: Childcare or Nurse",
  ]
}

test "the preview of an edit has what the rule would no longer code or tie" {
  teacher = rule_for("teacher", "Teacher")
  book = Codebook { ..Codebook(), rules: [teacher, rule_for("nurse", "Nurse")] }
  edited = [teacher, rule_for("night nurse", "Nurse")]
  expect preview(["night nurse", "vet nurse", "nurse teacher"], book, edited)
    == ["vet nurse ×1, Nurse → To name", "nurse teacher ×1, Tie: Nurse or Teacher → Teacher"]
}
