// Measures how far apart two spellings are. A typo adds, drops or changes a letter, or swaps two.

const letters_per_typo = 4

// `letter_bits` has a bit for each letter that's used, which rules out most pairs at a glance.
pub type Spelling { letters: List<Char>, letter_bits: u32 }

pub fn Spelling.new(text: Str) -> Spelling {
  var letters = List<Char>(), letter_bits: u32 = 0
  for letter in text.chars {
    letters.push(letter)
    letter_bits |= u32(1) << (Int(letter) % 32)
  }

  Spelling { letters, letter_bits }
}

// Short spellings are forgiven less, since "CEO" isn't a slip for "CFO". Nor is one number a slip
// for another, as in "grade 3" and "grade 4".
pub fn Spelling.allowance(self, max_typos: Int) -> Int {
  if @letters.any(letter => letter.is_digit()) { return 0 }
  min(max_typos, @letters.size / letters_per_typo)
}

// Returns none if it takes more than `limit` typos.
pub fn typos_between(a: Spelling, b: Spelling, limit: Int) -> Int? {
  if (a.letters.size - b.letters.size).abs() > limit { return none }
  if (a.letter_bits & ~b.letter_bits).count_ones() > limit { return none }
  if (b.letter_bits & ~a.letter_bits).count_ones() > limit { return none }
  for typos in 0..=limit {
    if is_within(a.letters, b.letters, typos) { return typos }
  }

  none
}

// Tries each kind of typo at the first difference. With a limit of three at most, that's much
// quicker than filling the usual table, above all for long answers.
fn is_within(first: [Char], second: [Char], typos: Int) -> Bool {
  decreases first.size + second.size

  if (first.size - second.size).abs() > typos { return false }
  var at = 0
  while at < first.size and at < second.size and first[at] == second[at] { at += 1 }
  if at == first.size or at == second.size { return true }
  if typos == 0 { return false }

  (a, b, left) = (first[at..], second[at..], typos - 1)
  is_swap = a.size > 1 and b.size > 1 and a[0] == b[1] and a[1] == b[0]
  if is_swap and is_within(a[2..], b[2..], left) { return true }
  is_within(a[1..], b[1..], left) or is_within(a[1..], b, left) or is_within(a, b[1..], left)
}
