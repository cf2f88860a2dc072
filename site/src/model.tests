// Codes drawn surveys, in which the answers are all much alike, and checks the outcome against a
// slow reading of README.md's rules. That shares only the tidying with the code.
import random { Rng }
import unicode
import ./clusters { propose }
import ./codebook { Codebook }
import ./coding { code_wave }
import ./funnel { Funnel }
import ./helpers { book_of, rule_for, wave_of }
import ./matching { Verdict }
import ./recipe { Recipe, Tidy, TidyStep, Typos }
import ./rule { Rule }
import ./tidying { Tidier, single_spaced }
import ./wordings { count_wordings }

const surveys_per_seed = 10

// The answers are made of the phrases.
data Survey { book: Codebook, phrases: List<Text>, answers: List<Text> }

fn surveys(seed: Int, max_typos: Typos) -> List<Survey> {
  var rng = random.new(seed)
  List.filled_by(surveys_per_seed, _ => draw_survey(edit rng, max_typos))
}

fn draw_survey(edit rng: Rng, max_typos: Typos) -> Survey {
  job = List.filled_by(rng.between(1, 3), _ => draw_word(edit rng)).join(" ")
  decisions = List.filled_by(3, _ => (mistyped(edit rng, job), pick(edit rng, "XYZ")))
  tidying = Tidy.all.map(kind => TidyStep { kind, is_on: rng.chance(0.7) })
  recipe = Recipe { tidying, max_typos, gathers: rng.chance(0.9) }
  phrases = List.filled_by(6, _ => mistyped(edit rng, job))
  answers = List.filled_by(20, _ => draw_answer(edit rng, phrases))
  Survey { book: Codebook { ..book_of(decisions), recipe }, phrases, answers }
}

// A spelling's mentions come in several wordings, and one respondent may make two of them.
fn draw_answer(edit rng: Rng, phrases: [Text]) -> Text {
  phrase = phrases[rng.below(phrases.size)]
  match rng.below(4) {
    0 => unicode.upper(phrase)
    1 => "{phrase}, {phrases[rng.below(phrases.size)]}"
    else => phrase
  }
}

fn draw_word(edit rng: Rng) -> Text {
  List.filled_by(rng.between(3, 12), _ => pick(edit rng, "bcde")).join("")
}

// Makes up to two typos, which may move a space or add a digit.
fn mistyped(edit rng: Rng, job: Str) -> Text {
  var text: Text = job
  for _ in 0..rng.between(0, 2) {
    at = rng.below(text.size - 1)
    letter = pick(edit rng, "bcdebcde  7")
    text = text[..at] + match rng.below(4) {
      0 => Text(text[at + 1..])
      1 => "{letter}{text[at..]}"
      2 => "{letter}{text[at + 1..]}"
      else => "{text[at + 1..at + 2]}{text[at..at + 1]}{text[at + 2..]}"
    }
  }

  single_spaced(text)
}

fn pick(edit rng: Rng, letters: Str) -> Text { "{Char(letters[rng.below(letters.size)])}" }

// The textbook's table.
fn distance(a: Str, b: Str) -> Int {
  var costs = List.filled_by(a.size + 1, i => List.filled_by(b.size + 1, j => i + j))
  for i in 1..=a.size {
    for j in 1..=b.size {
      change = costs[i - 1][j - 1] + (if a[i - 1] == b[j - 1] { 0 } else { 1 })
      best = min(change, min(costs[i - 1][j], costs[i][j - 1]) + 1)
      is_swap = i > 1 and j > 1 and a[i - 1] == b[j - 2] and a[i - 2] == b[j - 1]
      costs[i][j] = if is_swap { min(best, costs[i - 2][j - 2] + 1) } else { best }
    }
  }

  costs[a.size][b.size]
}

fn is_forgiven(placed: Str, known: Str, recipe: Recipe) -> Bool {
  typos = distance(placed, known)
  if typos == 0 { return true }
  recipe.gathers and typos <= recipe.max_typos and typos * 4 <= placed.size and not placed.has('7')
}

fn words_of(text: Str) -> List<Text> { text.split(' ').list().map(word => Text(word)) }

fn differ_in_spaces_alone(a: Str, b: Str) -> Bool { a.replace(" ", "") == b.replace(" ", "") }

fn is_near(placed: Str, known: Str, recipe: Recipe) -> Bool {
  if not is_forgiven(placed, known, recipe) { return false }
  if differ_in_spaces_alone(placed, known) { return true }
  (words, others) = (words_of(placed), words_of(known))
  if words.size != others.size { return false }
  for at, word in words {
    if not is_forgiven(word, others[at], recipe) { return false }
  }

  true
}

// The verdict for a phrase that nobody has decided on.
fn expected_verdict(phrase: Str, survey: Survey) -> Verdict {
  tidier = Tidier(survey.book.recipe)
  spelling = tidier.spelling(phrase)
  var near = List<(Int, Text)>()
  for decided, category in survey.book.decisions {
    known = tidier.spelling(decided)
    if is_near(spelling, known, survey.book.recipe) {
      near.push((distance(spelling, known), category))
    }
  }

  (fewest, _) = near.min() else return :open
  nearest = Set.of(near.filter(it => it.0 == fewest).map(it => it.1)).keys().sorted()
  if nearest.size > 1 { return :tied(nearest) }
  mentions = survey.answers.sum(answer => {
    answer.split(',').list().count(piece => tidier.spelling(piece) == spelling)
  })

  if fewest > 0 and mentions >= 5 { :open } else { :matched(nearest[0]) }
}

test "an answer is matched, tied or left open as the rules say" (seed: Int, max_typos: Typos) {
  for survey in surveys(seed, max_typos) {
    for mention in code_wave(wave_of(survey.answers), survey.book).flat_map(it => it.mentions) {
      phrase = mention.phrase
      if survey.book.decisions.has(phrase) { continue }
      expect (phrase, mention.verdict) == (phrase, expected_verdict(phrase, survey))
    }
  }
}

// A few words of the survey's own phrases, so that rules often fit, overlap and disagree.
fn draw_keywords(edit rng: Rng, survey: Survey, count: Size) -> Text {
  words = survey.phrases.flat_map(phrase => words_of(phrase) + words_of(unicode.upper(phrase)))
  List.filled_by(count, _ => words[rng.below(words.size)]).join(" ")
}

fn draw_rule(edit rng: Rng, survey: Survey) -> Rule {
  (words, exceptions) = (rng.between(1, 2), rng.between(0, 1) * rng.between(0, 2))
  category = pick(edit rng, "WXYZ")
  rule_for(
    draw_keywords(edit rng, survey, words),
    category,
    exceptions: draw_keywords(edit rng, survey, exceptions),
  )
}

// The categories that a phrase gets: none if it's open, and several if it's a tie.
fn expected_with_rules(phrase: Str, by_typos: [Text], book: Codebook) -> List<Text> {
  tidier = Tidier(book.recipe)
  spelling = tidier.spelling(phrase)
  for other in book.decisions.keys() + book.held.keys() {
    if tidier.spelling(other) == spelling { return by_typos }
  }

  var fitting = List<(List<Text>, Text)>(), categories = Set.of(by_typos)
  for rule in book.rules {
    (words, exceptions) = (tidier.spelling(rule.words), tidier.spelling(rule.exceptions))
    if words_of(words).all(word => " {spelling} ".contains(" {word} "))
        and not words_of(exceptions).any(word => " {spelling} ".contains(" {word} ")) {
      fitting.push((Set.of(words_of(words)).keys(), rule.category))
    }
  }

  for (words, category) in fitting {
    if not fitting.any(((more, _)) => more.size > words.size and words.all(it => more.has(it))) {
      categories.add(category)
    }
  }

  categories.keys().sorted()
}

test "keyword rules code, tie or leave a phrase as README.md says, in whichever order they come" (
  seed: Int,
  max_typos: Typos,
) {
  var rng = random.new(seed)
  for survey in surveys(seed, max_typos) {
    var book = copy survey.book
    book.held.add(survey.phrases[0])
    wave = wave_of(survey.answers)
    unruled = code_wave(wave, book).flat_map(it => it.mentions)
    book.rules = List.filled_by(rng.between(1, 6), _ => draw_rule(edit rng, survey))
    expected = unruled.map(it => {
      (it.phrase, expected_with_rules(it.phrase, it.verdict.candidates(), book))
    })

    rng.shuffle(edit book.rules)
    mentions = code_wave(wave, book).flat_map(it => it.mentions)
    expect mentions.map(it => (it.phrase, it.verdict.candidates())) == expected
    expect mentions.all(it => (it.verdict is :tied(_)) == (it.verdict.candidates().size > 1))
  }
}

test "two rare answers are one cluster just if the second is near the first" (
  seed: Int,
  max_typos: Typos,
) {
  for survey in surveys(seed, max_typos) {
    (recipe, first) = (survey.book.recipe, survey.book.decisions.key_at(0))
    tidier = Tidier(recipe)
    for second in survey.phrases {
      wave = wave_of([first, second])
      clusters = if is_near(tidier.spelling(second), tidier.spelling(first), recipe) {
        1
      } else {
        2
      }

      expect propose(count_wordings(code_wave(wave, Codebook())), recipe).size == clusters
      expect Funnel.of(wave, recipe).gathered == clusters
    }
  }
}

// Whether the code takes one text for another, with no tidying.
fn is_taken_for(answer: Str, decided: Str, max_typos: Typos) -> Bool {
  book = Codebook { ..book_of([(decided, "X")]), recipe: Recipe { tidying: [], max_typos } }
  code_wave(wave_of([answer]), book)[0].mentions[0].verdict.category() is not none
}

test "a word that's forgiven in a phrase is forgiven alone" (seed: Int, max_typos: Typos) {
  for survey in surveys(seed, max_typos) {
    decided = survey.book.decisions.key_at(0)
    for answer in survey.phrases {
      if differ_in_spaces_alone(answer, decided) { continue }
      if not is_taken_for(answer, decided, max_typos) { continue }
      (words, others) = (words_of(answer), words_of(decided))
      expect words.size == others.size
      for at, word in words { expect is_taken_for(word, others[at], max_typos) }
    }
  }
}
