// Cuts an answer that names several things, such as "nurse / teacher", into phrases.
import unicode

// The separators, and the phrases that are never cut, in lower case.
pub type Splitter { separators: List<List<Char>>, protected: List<List<Char>> }

// `separators` has spaces between its items, and `protected` has one phrase on each line.
pub fn Splitter.new(separators: Str, protected: Str) -> Splitter {
  phrases = protected.lines().map(line => lowered(unicode.trim(line)))
  Splitter {
    separators: unicode.words(separators).map(word => lowered(word)),
    protected: phrases.filter(phrase => not phrase.is_empty()),
  }
}

// A phrase, and the bytes of the answer that it came from.
type Piece { phrase: Text, start: Int, end: Int }

// Returns the phrases as they were typed, without the spaces around them.
pub fn Splitter.split(self, answer: Str) -> List<Text> {
  @pieces(answer).map(piece => piece.phrase)
}

pub spec fn Splitter.finds_any(self, phrases: Set<Text>, answer: Str) -> Bool {
  any phrase in @split(answer) { phrases.has(phrase) }
}

// Cuts out just the chosen phrases, and leaves each stretch between them as it was typed.
pub fn Splitter.cut_around(self, answer: Str, chosen: Set<Text>) -> List<Text> {
  claim every phrase in @split(answer) {
    if chosen.has(phrase) { result.has(phrase) }
  }

  claim if not @finds_any(chosen, answer) { result == [Text(answer)] }

  pieces = @pieces(answer)
  if not pieces.any(piece => chosen.has(piece.phrase)) { return [answer] }
  var parts = List<Text>(), first = 0
  for at, piece in pieces {
    if chosen.has(piece.phrase) {
      parts.push(piece.phrase)
      first = at + 1
    } else if at + 1 == pieces.size or chosen.has(pieces[at + 1].phrase) {
      parts.push(unicode.trim(answer[pieces[first].start..piece.end]))
    }
  }

  parts
}

// Undoes each cut that isn't beside a chosen part, and so brings back the separators that it took
// out. Parts that aren't in the answer in this order, as in an edited file, are left as they are.
pub fn rejoin_around(answer: Str, parts: [Text], chosen: Set<Text>) -> List<Text> {
  claim every part in parts {
    if chosen.has(part) { result.has(part) }
  }

  spans = find_in_order(answer, parts) else return parts
  var joined = List<Text>(), first = 0
  for at, part in parts {
    if chosen.has(part) {
      joined.push(part)
      first = at + 1
    } else if at + 1 == parts.size or chosen.has(parts[at + 1]) {
      joined.push(answer[spans[first].0..spans[at].1])
    }
  }

  joined
}

// The bytes at which each part starts and ends. The separators may have changed since the cut, so
// this can't ask the splitter.
fn find_in_order(answer: Str, parts: [Text]) -> List<(Int, Int)>? {
  (letters, offsets) = (answer.chars.list(), char_offsets(answer))
  var spans = List<(Int, Int)>(), at = 0
  for part in parts {
    pattern = part.chars.list()
    if pattern.is_empty() { return none }
    while not matches_at(letters, at, pattern) {
      if at == letters.size { return none }
      at += 1
    }

    spans.push((offsets[at], offsets[at + pattern.size]))
    at += pattern.size
  }

  spans
}

fn Splitter.pieces(self, answer: Str) -> List<Piece> {
  offsets = char_offsets(answer)
  var pieces = List<Piece>()
  for (start, end) in @stretches(lowered(answer)) {
    add_piece(edit pieces, answer, offsets[start], offsets[end])
  }

  // An answer such as "/" is all separators, but it's still something that a person typed.
  if pieces.is_empty() { add_piece(edit pieces, answer, 0, answer.size) }
  pieces
}

// Where each stretch between two separators starts and ends.
fn Splitter.stretches(self, letters: [Char]) -> List<(Int, Int)> {
  // They run from the first letter to the last, and leave out nothing but separators.
  claim result.size > 0 and result[0].0 == 0 and result[result.size - 1].1 == letters.size
  claim every stretch in result { stretch.0 <= stretch.1 }
  claim every i in 1..result.size { @is_separator(letters, result[i - 1].1, result[i].0) }

  var stretches = List<(Int, Int)>(), start = 0, at = 0
  while at < letters.size {
    invariant 0 <= start <= at <= letters.size

    // A separator follows each stretch so far, and the latest one ends at `start`.
    invariant every i in 1..stretches.size {
      @is_separator(letters, stretches[i - 1].1, stretches[i].0)
    }

    invariant if stretches.last() is some(latest) {
      stretches[0].0 == 0 and @is_separator(letters, latest.1, start)
    } else {
      start == 0
    }

    if longest_match(letters, at, @protected) is some(length) {
      at += length
    } else if longest_match(letters, at, @separators) is some(length) {
      stretches.push((start, at))
      at += length
      start = at
    } else {
      at += 1
    }
  }

  stretches.push((start, letters.size))
  stretches
}

// Whether these letters are one of the separators, and no part of a longer word.
spec fn Splitter.is_separator(self, letters: [Char], start: Int, end: Int) -> Bool {
  0 <= start < end <= letters.size <= Size.max_items()
    and (any separator in @separators { separator == letters[start..end] })
    and not is_inside_word(letters, start)
    and not is_inside_word(letters, end)
}

fn add_piece(edit pieces: List<Piece>, answer: Str, start: Int, end: Int) {
  phrase = unicode.trim(answer[start..end])
  if not phrase.is_empty() { pieces.push(Piece { phrase, start, end }) }
}

fn lowered(text: Str) -> List<Char> {
  var letters = List<Char>()
  for letter in text.chars { letters.push(unicode.lower_char(letter)) }
  letters
}

// Where each character starts, and then where the text ends.
fn char_offsets(text: Str) -> List<Int> {
  var offsets = List<Int>()
  for (offset, _) in unicode.char_indices(text) { offsets.push(offset) }
  offsets.push(text.size)
  offsets
}

fn longest_match(letters: [Char], at: Int, patterns: [List<Char>]) -> Int? {
  claim if result is some(length) {
    length > 0
      and any pattern in patterns { pattern.size == length and matches_at(letters, at, pattern) }
  }

  var longest = 0
  for pattern in patterns {
    if pattern.size > longest and matches_at(letters, at, pattern) { longest = pattern.size }
  }

  if longest == 0 { none } else { longest }
}

// A match can't begin or end inside a word, so "and" doesn't cut "handyman".
fn matches_at(letters: [Char], at: Int, pattern: [Char]) -> Bool {
  end = at + pattern.size
  if end > letters.size or letters[at] != pattern[0] { return false }
  letters[at..end] == pattern
    and not is_inside_word(letters, at)
    and not is_inside_word(letters, end)
}

fn is_inside_word(letters: [Char], at: Int) -> Bool {
  0 < at < letters.size
    and unicode.is_word_char(letters[at - 1])
    and unicode.is_word_char(letters[at])
}
