// What it means for one spelling to be near another, as README.md says it. Only proofs use these
// definitions, and they call none of the code that they judge.
import unicode

// The fewest typos that turn one text into the other. A typo adds, drops or changes a letter, or
// swaps two.
pub spec fn distance(a: [Char], b: [Char]) -> Int {
  decreases a.size + b.size
  claim result >= a.size - b.size and result >= b.size - a.size

  if a.is_empty() or b.is_empty() { return a.size + b.size }
  changed = distance(a[1..], b[1..]) + (if a[0] == b[0] { 0 } else { 1 })
  fewest = min(changed, min(distance(a[1..], b), distance(a, b[1..])) + 1)
  is_swap = a.size > 1 and b.size > 1 and a[0] == b[1] and a[1] == b[0]
  if is_swap { min(fewest, distance(a[2..], b[2..]) + 1) } else { fewest }
}

pub spec fn letters_of(text: Str) -> [Char] { text.chars.list() }

// One typo is forgiven in every four whole letters, up to the limit, and none if there's a digit.
pub spec fn is_forgiven(placed: [Char], known: [Char], max_typos: Int) -> Bool {
  typos = distance(placed, known)
  typos == 0
    or (typos <= max_typos
      and typos * 4 <= placed.size
      and not placed.any(letter => unicode.is_digit(letter)))
}

pub spec fn words_of(letters: [Char]) -> List<[Char]> {
  letters.split_where(letter => letter == ' ')
}

pub spec fn differ_in_spaces_alone(a: [Char], b: [Char]) -> Bool {
  a.filter(letter => letter != ' ') == b.filter(letter => letter != ' ')
}

// Whether each word would be forgiven alone, beside the known word in the same position.
pub spec fn is_forgiven_word_by_word(placed: [Char], known: [Char], max_typos: Int) -> Bool {
  (words, others) = (words_of(placed), words_of(known))
  words.size == others.size
    and every at in 0..words.size { is_forgiven(words[at], others[at], max_typos) }
}

pub spec fn is_near(placed: [Char], known: [Char], max_typos: Int) -> Bool {
  is_forgiven(placed, known, max_typos)
    and (differ_in_spaces_alone(placed, known)
      or is_forgiven_word_by_word(placed, known, max_typos))
}

// The distance from a spelling that's being placed to a known one, or none if it isn't near.
pub spec fn distance_if_near(placed: Str, known: Str, max_typos: Int) -> Int? {
  opaque

  (a, b) = (letters_of(placed), letters_of(known))
  if is_near(a, b, max_typos) { distance(a, b) } else { none }
}

// If a phrase is taken for another, each of its words would be taken for the other's by itself.
pub proof fn word_is_never_forgiven_more_in_a_phrase(
  placed: [Char],
  known: [Char],
  max_typos: Int,
) {
  require is_near(placed, known, max_typos) and not differ_in_spaces_alone(placed, known)
  claim words_of(placed).size == words_of(known).size
  claim every at, word in words_of(placed) { is_near(word, words_of(known)[at], max_typos) }

  prove every word in words_of(placed) { words_of(word) == [word] } by {
    words_have_no_spaces(placed)
  }

  prove every word in words_of(known) { words_of(word) == [word] } by {
    words_have_no_spaces(known)
  }
}

proof fn words_have_no_spaces(letters: [Char]) {
  decreases letters.size
  claim every word in words_of(letters) { not word.has(' ') }

  if letters.find_where(letter => letter == ' ') is some(at) {
    words_have_no_spaces(letters[at + 1..])
  }
}
