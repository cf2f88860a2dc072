// Cuts an answer that names several things, such as "nurse / teacher", into phrases.
import unicode

// The separators, and the phrases that are never cut, in lower case.
pub type Splitter { separators: List<List<Char>>, protected: List<List<Char>> }

// `separators` has spaces between its items, and `protected` has one phrase on each line.
pub fn Splitter.new(separators: Str, protected: Str) -> Splitter {
  phrases = protected.lines().map(line => lowered(unicode.trim(line)))
  Splitter {
    separators: unicode.words(separators).map(word => lowered(word)),
    protected: phrases.filter(phrase => not phrase.is_empty()),
  }
}

// Returns the phrases as they were typed, without the spaces around them.
pub fn Splitter.split(self, answer: Str) -> List<Text> {
  letters = lowered(answer)
  offsets = char_offsets(answer)
  var phrases = List<Text>(), start = 0, at = 0
  while at < letters.size {
    if longest_match(letters, at, @protected) is some(length) {
      at += length
    } else if longest_match(letters, at, @separators) is some(length) {
      add_phrase(edit phrases, answer[offsets[start]..offsets[at]])
      at += length
      start = at
    } else {
      at += 1
    }
  }

  add_phrase(edit phrases, answer[offsets[start]..])

  // An answer such as "/" is all separators, but it's still something that a person typed.
  if phrases.is_empty() { add_phrase(edit phrases, answer) }
  phrases
}

fn add_phrase(edit phrases: List<Text>, text: Str) {
  phrase = unicode.trim(text)
  if not phrase.is_empty() { phrases.push(phrase) }
}

fn lowered(text: Str) -> List<Char> {
  var letters = List<Char>()
  for letter in text.chars { letters.push(unicode.lower_char(letter)) }
  letters
}

// Where each character starts, and then where the text ends.
fn char_offsets(text: Str) -> List<Int> {
  var offsets = List<Int>()
  for (offset, _) in unicode.char_indices(text) { offsets.push(offset) }
  offsets.push(text.size)
  offsets
}

fn longest_match(letters: [Char], at: Int, patterns: [List<Char>]) -> Int? {
  var longest = 0
  for pattern in patterns {
    if pattern.size > longest and matches_at(letters, at, pattern) { longest = pattern.size }
  }

  if longest == 0 { none } else { longest }
}

// A match can't begin or end inside a word, so "and" doesn't cut "handyman".
fn matches_at(letters: [Char], at: Int, pattern: [Char]) -> Bool {
  end = at + pattern.size
  if end > letters.size or letters[at] != pattern[0] { return false }
  letters[at..end] == pattern
    and not is_inside_word(letters, at)
    and not is_inside_word(letters, end)
}

fn is_inside_word(letters: [Char], at: Int) -> Bool {
  0 < at < letters.size
    and unicode.is_word_char(letters[at - 1])
    and unicode.is_word_char(letters[at])
}
