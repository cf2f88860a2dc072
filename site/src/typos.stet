// Measures how far apart two spellings are. A typo adds, drops or changes a letter, or swaps two.
import unicode
import ./nearness { distance, distance_if_near, is_forgiven, is_forgiven_word_by_word, letters_of }

part proofs/typos

const letters_per_typo = 4

// `letter_bits` has a bit for each letter that's used, which rules out most pairs at a glance.
pub type Spelling {
  pub readonly text: Text,
  letters: List<Char>,
  letter_bits: u32,
  most_typos: Int,
}
  claim @most_typos == most_typos_in(@letters)
  claim @letters == letters_of(@text) and @letter_bits == bits_of(@letters)

pub fn Spelling.new(text: Str) -> Spelling {
  claim result.text == text

  var letters = List<Char>(), letter_bits: u32 = 0
  for letter in text.chars {
    invariant letter_bits == bits_of(letters)

    proof bits_grow(letters, letter)
    letters.push(letter)
    letter_bits |= bit_of(letter)
  }

  most_typos = most_typos_in(letters)
  Spelling { text, letters, letter_bits, most_typos }
}

fn bit_of(letter: Char) -> u32 { u32(1) << (Int(letter) % 32) }

// How many of the first bits the others lack.
fn missing(bits: u32, others: u32) -> Int { (bits & ~others).count_ones() }

fn Spelling.allowance(self, max_typos: Int) -> Int { min(max_typos, @most_typos) }

// Short spellings are forgiven less, since "CEO" isn't a slip for "CFO". Nor is one number a slip
// for another, as in "grade 3" and "grade 4".
fn most_typos_in(letters: [Char]) -> Int {
  if letters.any(letter => unicode.is_digit(letter)) { return 0 }
  letters.size / letters_per_typo
}

// The typos between two spellings, if the one that's being placed is near the known one. The whole
// phrase has an allowance. Each word has its own too, or "HR manager" would be a slip for "IT
// manager".
pub fn typos_if_near(placed: Spelling, known: Spelling, max_typos: Size) -> Int? {
  claim result == distance_if_near(placed.text, known.text, max_typos)

  proof no_typos_means_the_same(placed.letters, known.letters)
  typos = try typos_between(placed, known, placed.allowance(max_typos))
  is_near = typos == 0
    or is_each_word_forgiven(placed, known, max_typos)
    or placed.without_spaces() == known.without_spaces()
  if is_near { typos } else { none }
}

fn is_each_word_forgiven(placed: Spelling, known: Spelling, max_typos: Size) -> Bool {
  claim result == is_forgiven_word_by_word(placed.letters, known.letters, max_typos)

  (words, others) = (placed.words(), known.words())
  if words.size != others.size { return false }
  for at, word in words {
    if not is_within(word, others[at], min(max_typos, most_typos_in(word))) { return false }
  }

  true
}

fn Spelling.words(self) -> List<[Char]> { @letters.split_where(letter => letter == ' ') }

fn Spelling.without_spaces(self) -> List<Char> { @letters.filter(letter => letter != ' ') }

// Returns none if it takes more than `limit` typos.
fn typos_between(a: Spelling, b: Spelling, limit: Int) -> Int? {
  spec fewest = distance(a.letters, b.letters)
  claim if result is some(typos) { typos == fewest and typos <= limit } else { fewest > limit }

  proof missing_letters_are_typos(a.letters, b.letters)
  if (a.letters.size - b.letters.size).abs() > limit { return none }
  if missing(a.letter_bits, b.letter_bits) > limit { return none }
  if missing(b.letter_bits, a.letter_bits) > limit { return none }
  for typos in 0..=limit {
    if is_within(a.letters, b.letters, typos) { return typos }
  }

  none
}

// Tries each kind of typo at the first difference. With a limit of three at most, that's much
// quicker than filling the usual table, above all for long answers.
fn is_within(first: [Char], second: [Char], typos: Int) -> Bool {
  decreases first.size + second.size
  claim result == (distance(first, second) <= typos)

  if (first.size - second.size).abs() > typos { return false }
  var at = 0
  while at < first.size and at < second.size and first[at] == second[at] {
    invariant distance(first[at..], second[at..]) == distance(first, second)

    proof shared_letter_is_free(first[at..], second[at..])
    at += 1
  }

  if at == first.size or at == second.size { return true }
  if typos == 0 { return false }

  (a, b, left) = (first[at..], second[at..], typos - 1)
  is_swap = a.size > 1 and b.size > 1 and a[0] == b[1] and a[1] == b[0]
  if is_swap and is_within(a[2..], b[2..], left) { return true }
  is_within(a[1..], b[1..], left) or is_within(a[1..], b, left) or is_within(a, b[1..], left)
}
