// Plays drawn sessions over two waves, and checks after each move what must and mustn't have
// changed. The claims cover one call at a time, and this covers what they add up to.
import random { Rng }
import unicode
import ./clusters { phrases_of, propose }
import ./codebook { Codebook, all_as }
import ./codebook_file
import ./coding { code_wave }
import ./helpers { rule_for, wave_of }
import ./matching { Mention, Verdict }
import ./recipe { Recipe, Tidy, TidyStep }
import ./wave { Wave }
import ./wordings { count_wordings }

const moves_per_session = 16
const phrases: List<Text> = ["waiter", "Waiter", "writer", "witer", "waitor", "cook"]
const categories: List<Text> = ["X", "Y", "Z"]

fn pick(edit rng: Rng, texts: [Text]) -> Text { texts[rng.below(texts.size)] }

fn draw_answer(edit rng: Rng) -> Text {
  phrase = pick(edit rng, phrases)
  match rng.below(4) {
    0 => "{phrase},"
    1 => "{phrase}, {draw_answer(edit rng)}"
    2 => "{phrase} and {pick(edit rng, phrases)}"
    else => phrase
  }
}

fn draw_recipe(edit rng: Rng) -> Recipe {
  Recipe {
    splits: rng.chance(0.7),
    separators: pick(edit rng, [",", "and", ", and"]),
    tidying: Tidy.all.map(kind => TidyStep { kind, is_on: rng.chance(0.7) }),
    gathers: rng.chance(0.8),
  }
}

fn mentions_of(answer: Str, book: Codebook) -> List<Mention> {
  code_wave(wave_of([answer]), book)[0].mentions
}

// Each phrase of the answer that's coded by hand, with its category.
fn hand_work(answer: Str, book: Codebook) -> List<(Text, Text)> {
  mentions_of(answer, book).filter_map(mention => {
    :by_hand(category) = mention.verdict else return none
    some((mention.phrase, category))
  })
}

// `answers` has those of both waves, and `held` the phrases that a person has held back.
type Session { book: Codebook, answers: List<Text>, held: Set<Text> = Set() }

// Names the first spelling of a cluster, and unticks the others.
fn Session.name_cluster(edit self, wave: Wave, position: Int, category: Str) {
  clusters = propose(count_wordings(code_wave(wave, @book)), @book.recipe)
  if clusters.is_empty() { return }
  groups = clusters[position % clusters.size].groups
  (ticked, unticked) = (phrases_of(groups[..1]), phrases_of(groups[1..]))
  was = copy @book
  @book.assign(all_as(category, ticked.keys()), wave.distinct_answers(), unticked: unticked)
  @held.add_all(unticked)
  @held.remove_all(ticked)

  for answer in @answers {
    named = mentions_of(answer, was).filter(mention => ticked.has(mention.phrase))
    work = hand_work(answer, @book)
    expect hand_work(answer, was).all(earlier => work.has(earlier))
    if not wave.distinct_answers().has(answer) {
      expect work.filter(it => not ticked.has(it.0)) == hand_work(answer, was)
    } else if named.is_empty() {
      expect work == hand_work(answer, was)
    } else {
      expect work.filter(it => ticked.has(it.0)) == named.map(it => (it.phrase, Text(category)))
    }
  }
}

fn Session.send_back(edit self, phrase: Str) {
  was = copy @book
  @book.send_back(Set.of([Text(phrase)]))
  @held.add(phrase)
  for answer in @answers {
    @check_kept(answer, was, hand_work(answer, was).filter(it => it.0 != phrase))
  }
}

// An answer that loses a decision may be rejoined into a text that has one of its own. All the rest
// of its hand work has to be just what was kept.
fn Session.check_kept(self, answer: Str, was: Codebook, kept: [(Text, Text)]) {
  (parts, earlier) = (@book.parts(answer), was.parts(answer))
  rejoined = parts.filter(part => parts.count(it => it == part) > earlier.count(it => it == part))
  if kept == hand_work(answer, was) { expect parts == earlier }
  expect hand_work(answer, @book).filter(it => not rejoined.has(it.0))
    == kept.filter(it => not rejoined.has(it.0))
}

fn Session.rename(edit self, category: Str, new_name: Str) {
  was = copy @book
  @book.rename(category, new_name)
  for answer in @answers {
    expect hand_work(answer, @book) == hand_work(answer, was)
      .map(it => if it.1 == category { (it.0, Text(new_name)) } else { it })
  }
}

fn Session.delete(edit self, category: Str) {
  was = copy @book
  @book.delete(category)
  @held.extend(was.decisions.keys().filter(phrase => was.decisions[phrase] == category))
  for answer in @answers {
    @check_kept(answer, was, hand_work(answer, was).filter(it => it.1 != category))
  }
}

fn Session.change_steps(edit self, recipe: Recipe) {
  was = copy @book
  @book.recipe = recipe
  for answer in @answers { expect hand_work(answer, @book) == hand_work(answer, was) }
}

// A rule changes no hand work, and taking it out again brings back every result.
fn Session.add_rule(edit self, words: Text, category: Text) {
  (was, rule) = (copy @book, rule_for(words, category))
  @book.save_rule(rule)
  for answer in @answers { expect hand_work(answer, @book) == hand_work(answer, was) }
  var without = copy @book
  without.remove_rule(rule)
  expect code_wave(wave_of(@answers), without) == code_wave(wave_of(@answers), was)
}

// However an answer has been cut, its mentions still have each job that it names.
fn Session.check_nothing_is_lost(self) {
  for answer in @answers {
    expect mentions_of(answer, @book).flat_map(mention => jobs_in(mention.phrase))
      == jobs_in(answer)
  }
}

fn jobs_in(text: Str) -> List<Text> {
  plain = text.replace(",", " ")
  unicode.words(plain).filter(word => word != "and").map(word => Text(word))
}

// All that has no category is in the queue, where a tie stands alone.
fn Session.check_queue(self, wave: Wave) {
  respondents = code_wave(wave, @book)
  mentions = respondents.flat_map(respondent => respondent.mentions)
  clusters = propose(count_wordings(respondents), @book.recipe)
  expect clusters.sum(it => it.count) == mentions.count(it => it.verdict.category() is none)
  for mention in mentions {
    holders = clusters.filter(cluster => phrases_of(cluster.groups).has(mention.phrase))
    expect holders.size == (if mention.verdict.category() is none { 1 } else { 0 })
    if @held.has(mention.phrase) { expect holders.size == 1 }
    if mention.verdict is :tied(_) { expect holders[0].is_tied() and holders[0].groups.size == 1 }
  }
}

test "each move changes just the hand work that it's about, and the rest waits" (seed: Int) {
  var rng = random.new(seed)
  answers = List.filled_by(8, _ => draw_answer(edit rng))
  var session = Session { book: Codebook(), answers }
  for _ in 0..moves_per_session {
    wave = wave_of(if rng.chance(0.5) { answers[..5] } else { answers[3..] })
    category = pick(edit rng, categories)
    match rng.below(9) {
      0 => session.send_back(pick(edit rng, phrases + session.book.decisions.keys()))
      1 => session.rename(category, pick(edit rng, categories))
      2 => session.delete(category)
      3 => session.change_steps(draw_recipe(edit rng))
      4 => session.add_rule(pick(edit rng, phrases), category)
      else => session.name_cluster(wave, rng.below(answers.size), category)
    }

    session.check_queue(wave)
    session.check_nothing_is_lost()
    expect codebook_file.decode(codebook_file.encode(session.book)) == session.book
  }
}
