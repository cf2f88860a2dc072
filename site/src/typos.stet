// Measures how far apart two spellings are. A typo adds, drops or changes a letter, or swaps two.

const letters_per_typo = 4

// `letter_bits` has a bit for each letter that's used, which rules out most pairs at a glance.
pub type Spelling { letters: List<Char>, letter_bits: u32 }

pub fn Spelling.new(text: Str) -> Spelling {
  var letters = List<Char>(), letter_bits: u32 = 0
  for letter in text.chars {
    letters.push(letter)
    letter_bits |= u32(1) << (Int(letter) % 32)
  }

  Spelling { letters, letter_bits }
}

// Short spellings are forgiven less, since "CEO" isn't a slip for "CFO". Nor is one number a slip
// for another, as in "grade 3" and "grade 4".
pub fn Spelling.allowance(self, max_typos: Int) -> Int {
  if @letters.any(letter => letter.is_digit()) { return 0 }
  min(max_typos, @letters.size / letters_per_typo)
}

// Returns none if it takes more than `limit` typos.
pub fn typos_between(a: Spelling, b: Spelling, limit: Int) -> Int? {
  if (a.letters.size - b.letters.size).abs() > limit { return none }
  if (a.letter_bits & ~b.letter_bits).count_ones() > limit { return none }
  if (b.letter_bits & ~a.letter_bits).count_ones() > limit { return none }
  edit_distance(a.letters, b.letters, limit)
}

// Fills the usual table a row at a time, and gives up once a whole row is past the limit.
fn edit_distance(a: [Char], b: [Char], limit: Int) -> Int? {
  var two_above = List<Int>(), above = List.filled_by(b.size + 1, j => Int(j))
  for i, letter in a {
    var row: List<Int> = [i + 1]
    for j, other in b {
      change = above[j] + (if letter == other { 0 } else { 1 })
      var cost = min(change, min(above[j + 1], row[j]) + 1)
      is_swap = i > 0 and j > 0 and letter == b[j - 1] and other == a[i - 1]
      if is_swap { cost = min(cost, two_above[j - 1] + 1) }
      row.push(cost)
    }

    if row.all(cost => cost > limit) { return none }
    two_above = replace(edit above, row)
  }

  if above[b.size] <= limit { above[b.size] } else { none }
}
