// Applies a codebook to a wave.
import ./codebook { Codebook }
import ./matching { Matcher, Mention, Verdict }
import ./splitting { Splitter }
import ./tidying { Tidier }
import ./wave { Wave }

// A spelling with this many mentions in a wave may be a word in its own right, as "employed" is
// beside "unemployed".
pub const common_count = 5

pub data Respondent { key id: Text, answers: List<Text>, mentions: List<Mention> }

// Whether each part of the answer that a person coded is there, with the category that she gave
// it. This doesn't read the recipe, so what it asks for is the same whatever the steps are.
spec fn keeps_assignments(book: Codebook, answer: Str, mentions: [Mention]) -> Bool {
  every part in book.parts(answer) { has_assignment(book, part, mentions) }
}

spec fn has_assignment(book: Codebook, part: Str, mentions: [Mention]) -> Bool {
  category = book.decisions.get(part) else return true
  any mention in mentions {
    mention.phrase == part and mention.verdict == :by_hand(category)
  }
}

spec fn are_sound(mentions: [Mention], matcher: Matcher) -> Bool {
  every mention in mentions {
    mention.spelling == matcher.tidier.spelling(mention.phrase) and match mention.verdict {
      :by_hand(category) => matcher.decisions.get(mention.phrase) == category
      else => matcher.allows(mention.phrase, mention.verdict)
    }
  }
}

spec fn mentions_spelled(spelling: Str, coded: [Respondent]) -> Int {
  coded.sum(it => it.mentions.count(mention => mention.spelling == spelling))
}

// Whether a person gave this category to a phrase with this very spelling.
spec fn was_given(book: Codebook, spelling: Str, category: Str) -> Bool {
  any phrase, hers in book.decisions {
    hers == category and Tidier(book.recipe).spelling(phrase) == spelling
  }
}

pub fn code_wave(wave: Wave, book: Codebook) -> List<Respondent> {
  claim lists_everyone(result, wave, wave.respondents.size)
  claim every respondent in result {
    every answer in respondent.answers { keeps_assignments(book, answer, respondent.mentions) }
  }

  claim every respondent in result { are_sound(respondent.mentions, Matcher(book)) }

  // Nothing ever overrules a person, or leaves uncoded a phrase that she has decided on.
  claim every respondent in result {
    every mention in respondent.mentions {
      if book.decisions.get(mention.phrase) is some(hers) { mention.verdict.category() == hers }
    }
  }

  claim every respondent in result {
    every mention in respondent.mentions {
      mention.spelling == Tidier(book.recipe).spelling(mention.phrase)
    }
  }

  // No spelling with five or more mentions gets its category by way of a typo.
  claim every respondent in result {
    every mention in respondent.mentions {
      if mention.verdict.category() is some(category) {
        mentions_spelled(mention.spelling, result) < 5
          or was_given(book, mention.spelling, category)
      }
    }
  }

  (matcher, splitter) = (Matcher(book), book.splitter())

  // Most answers are given many times, so each is coded just once.
  var known = Map<Text, List<Mention>>(), coded = List<Respondent>()
  for at in 0..wave.respondents.size {
    invariant is_well_coded(known, book, matcher) and lists_everyone(coded, wave, at)
    invariant every respondent in coded {
      are_sound(respondent.mentions, matcher) and every answer in respondent.answers {
        keeps_assignments(book, answer, respondent.mentions)
      }
    }

    answers = wave.respondents.value_at(at)
    mentions = code_answers(answers, book, matcher, splitter, edit known)
    coded.push(Respondent { id: wave.respondents.key_at(at), answers, mentions })
  }

  reviewed = without_common_typos(coded, matcher)
  prove every pair in matcher.decided_spellings() { was_given(book, pair.0, pair.1) }
  prove every respondent in reviewed {
    every mention in respondent.mentions {
      if mention.verdict is :by_hand(category) { was_given(book, mention.spelling, category) }
    }
  }

  reviewed
}

// Reopens each match that took a common spelling for a typo. It comes last, since the mentions can
// only be counted once every answer is split.
fn without_common_typos(take coded: List<Respondent>, matcher: Matcher) -> List<Respondent> {
  claim result.size == (old coded).size and every i in 0..result.size {
    is_reviewed(result[i], (old coded)[i], count_spellings(old coded), matcher.decided_spellings())
  }

  claim every spelling: Text {
    mentions_spelled(spelling, result) == mentions_spelled(spelling, old coded)
  }

  claim every respondent in result {
    every mention in respondent.mentions {
      if mention.verdict is :matched(category) {
        mentions_spelled(mention.spelling, result) < common_count
          or matcher.decided_spellings().has((mention.spelling, category))
      }
    }
  }

  (counts, decided) = (count_spellings(coded), matcher.decided_spellings())
  for edit respondent in coded { respondent.reopen_common_typos(counts, decided) }
  coded
}

fn Respondent.reopen_common_typos(edit self, counts: Map<Text, Int>, decided: Set<(Text, Text)>) {
  claim is_reviewed(self, old self, counts, decided)

  for edit mention in @mentions {
    if is_common_typo(mention, counts, decided) { mention.verdict = :open }
  }
}

fn is_common_typo(mention: Mention, counts: Map<Text, Int>, decided: Set<(Text, Text)>) -> Bool {
  :matched(category) = mention.verdict else return false
  (counts.get(mention.spelling) else 0) >= common_count
    and not decided.has((mention.spelling, category))
}

// Whether the common typos have been reopened, and nothing else has changed.
spec fn is_reviewed(
  now: Respondent,
  was: Respondent,
  counts: Map<Text, Int>,
  decided: Set<(Text, Text)>,
) -> Bool {
  now.id == was.id
    and identical(now.answers, was.answers)
    and now.mentions.size == was.mentions.size
    and every at in 0..was.mentions.size {
      mention = was.mentions[at]
      verdict = if is_common_typo(mention, counts, decided) {
        Verdict.open
      } else {
        mention.verdict
      }

      identical(now.mentions[at], Mention { ..mention, verdict })
    }
}

fn count_spellings(coded: [Respondent]) -> Map<Text, Int> {
  claim every spelling: Text {
    (result.get(spelling) else 0) == mentions_spelled(spelling, coded)
  }

  var counts = Map<Text, Int>()
  for respondent in coded { add_spellings(edit counts, respondent.mentions) }
  counts
}

fn add_spellings(edit counts: Map<Text, Int>, mentions: [Mention]) {
  claim every spelling: Text {
    (counts.get(spelling) else 0)
      == ((old counts).get(spelling) else 0)
        + mentions.count(mention => mention.spelling == spelling)
  }

  for mention in mentions { counts.get_or_insert(mention.spelling, 0) += 1 }
}

spec fn lists_everyone(coded: [Respondent], wave: Wave, count: Int) -> Bool {
  coded.size == count and count <= wave.respondents.size and every i in 0..count {
    coded[i].id == wave.respondents.key_at(i) and coded[i].answers == wave.respondents.value_at(i)
  }
}

spec fn is_well_coded(known: Map<Text, List<Mention>>, book: Codebook, matcher: Matcher) -> Bool {
  every answer, mentions in known {
    keeps_assignments(book, answer, mentions) and are_sound(mentions, matcher)
  }
}

fn code_answers(
  answers: [Text],
  book: Codebook,
  matcher: Matcher,
  splitter: Splitter,
  edit known: Map<Text, List<Mention>>,
) -> List<Mention> {
  proved require identical(matcher.decisions, book.decisions)
    and is_well_coded(known, book, matcher)
  claim is_well_coded(known, book, matcher) and are_sound(result, matcher)
  claim every answer in answers { keeps_assignments(book, answer, result) }

  var mentions = List<Mention>()
  for at, answer in answers {
    invariant is_well_coded(known, book, matcher) and are_sound(mentions, matcher)
    invariant every done in answers[..at] { keeps_assignments(book, done, mentions) }

    if not known.has(answer) { known[answer] = code_answer(answer, book, matcher, splitter) }
    mentions.extend(known[answer])
  }

  mentions
}

fn code_answer(answer: Str, book: Codebook, matcher: Matcher, splitter: Splitter) -> List<Mention> {
  proved require identical(matcher.decisions, book.decisions)
  claim keeps_assignments(book, answer, result) and are_sound(result, matcher)

  var mentions = List<Mention>()
  for part in book.parts(answer) {
    if book.decisions.get(part) is some(category) {
      spelling = matcher.spelling(part)
      mentions.push(Mention { phrase: part, spelling, verdict: :by_hand(category) })
    } else {
      mentions += match_each(splitter.split(part), matcher)
    }
  }

  mentions
}

fn match_each(phrases: [Text], matcher: Matcher) -> List<Mention> {
  claim are_sound(result, matcher)

  phrases.map(phrase => matcher.mention(phrase))
}
