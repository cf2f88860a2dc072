// Rewrites a phrase into its spelling: the form in which it's compared with other phrases.
import unicode
import ./recipe { Recipe, Tidy }

pub type Tidier { steps: List<Tidy>, fillers: Set<Text>, long_forms: Map<Text, Text> }

// A step only sees what the earlier ones leave, so its settings have to go through those too.
pub fn Tidier.new(recipe: Recipe) -> Tidier {
  var tidier = Tidier { steps: [], fillers: Set(), long_forms: Map() }
  for step in recipe.tidying {
    if not step.is_on { continue }
    if step.kind == :drop_fillers { tidier.fillers = tidier.read_fillers(recipe.fillers) }
    if step.kind == :expand {
      tidier.long_forms = tidier.read_long_forms(recipe.short_forms)
    }

    tidier.steps.push(step.kind)
  }

  tidier
}

fn Tidier.read_fillers(self, typed: Str) -> Set<Text> {
  Set.of(unicode.words(typed.replace(",", " ")).map(word => @word_key(word)))
}

// If "pa" and "p.a." both have a meaning, and the steps make them one word, it's that of "pa".
fn Tidier.read_long_forms(self, typed: Str) -> Map<Text, Text> {
  var long_forms = Map<Text, Text>()
  for line in typed.lines() {
    (short, long) = read_short_form(line) else continue
    word = @word_key(short)
    if word == short or not long_forms.has(word) { long_forms[word] = @spelling(long) }
  }

  long_forms
}

// A word as it's looked up after these steps. It isn't expanded, or a filler that's also a short
// form would take its meaning out of every answer.
fn Tidier.word_key(self, word: Str) -> Text {
  var tidied: Text = word
  for step in @steps {
    if step != :expand { tidied = @apply(step, tidied) }
  }

  unicode.lower(tidied)
}

// Reads a line such as "mgr = manager". The short form has to be a single word.
pub fn read_short_form(line: Str) -> (Text, Text)? {
  (before, some(after)) = line.cut('=') else return none
  [short] = unicode.words(before) else return none
  long = unicode.trim(after)
  if long.is_empty() { none } else { (unicode.lower(short), long) }
}

pub fn Tidier.spelling(self, phrase: Str) -> Text {
  var spelling = single_spaced(phrase)
  for step in @steps { spelling = @apply(step, spelling) }
  spelling
}

pub fn Tidier.apply(self, step: Tidy, text: Str) -> Text {
  rewritten = single_spaced(match step {
    :fold_case => unicode.fold_full(text)
    :strip_accents => without_accents(text)
    :drop_punctuation => without_punctuation(text)
    :drop_fillers => unicode.words(text).filter(word => not @is_filler(word)).join(" ")
    :expand => unicode.words(text).map(word => @expanded(word)).join(" ")
    :sort_words => unicode.words(text).sorted().join(" ")
  })

  // If steps could erase a phrase, "???" and "I work" would end up with the same spelling.
  if rewritten.is_empty() { text } else { rewritten }
}

fn Tidier.is_filler(self, word: Str) -> Bool { @fillers.has(unicode.lower(word)) }

fn Tidier.expanded(self, word: Str) -> Text { @long_forms.get(unicode.lower(word)) else word }

pub fn single_spaced(text: Str) -> Text { unicode.words(text).join(" ") }

pub fn capitalized(text: Str) -> Text {
  first = unicode.first_graphemes(text, 1)
  "{unicode.upper(first)}{text[first.size..]}"
}

// Only the accents of Latin, Greek and Cyrillic go, since other scripts write vowels as marks.
fn without_accents(text: Str) -> Text {
  if text.bytes.all(byte => byte < 128) { return text }
  var plain = ""
  for letter in unicode.nfd(text).chars {
    if letter is not '\u{300}'..='\u{36f}' { plain.push_char(letter) }
  }

  unicode.nfc(plain)
}

// Points and apostrophes close up, as in "R.N." and "I'm", while other signs part two words. But
// a run of + and # belongs to the word before it, as in "C++", unless a letter comes next.
fn without_punctuation(text: Str) -> Text {
  var plain = "", signs = "", is_in_word = false
  for letter in text.chars {
    if is_in_word and letter is '+' | '#' {
      signs.push_char(letter)
      continue
    }

    if not signs.is_empty() {
      plain.add(if unicode.is_letter(letter) { " " } else { signs })
      signs.clear()
    }

    is_in_word = unicode.is_word_char(letter)
    if letter is '.' | '\'' | '’' { continue }
    plain.push_char(if is_in_word { letter } else { ' ' })
  }

  plain + signs
}
