// Applies a codebook to a wave.
import ./codebook { Codebook }
import ./common_spellings { is_reopened, without_common_typos }
import ./matching { Matcher, Mention, all_go_by_nearest, goes_by_nearest }
import ./pieces { are_pieces_of, pieces_in, pieces_of, pieces_of_part }
import ./respondent { Respondent, mentions_spelled }
import ./ruling { Ruler }
import ./splitting { Splitter }
import ./tidying { Tidier }
import ./wave { Wave }

// Whether each part of the answer that a person coded is there, with the category that she gave
// it. This doesn't read the recipe, so what it asks for is the same whatever the steps are.
spec fn keeps_assignments(book: Codebook, answer: Str, mentions: [Mention]) -> Bool {
  every part in book.parts(answer) { has_assignment(book, part, mentions) }
}

spec fn has_assignment(book: Codebook, part: Str, mentions: [Mention]) -> Bool {
  category = book.decisions.get(part) else return true
  any mention in mentions {
    mention.phrase == part and mention.verdict == :by_hand(category)
  }
}

// Whether a person gave this category to a phrase with this very spelling.
spec fn was_given(book: Codebook, spelling: Str, category: Str) -> Bool {
  any phrase, hers in book.decisions {
    hers == category and Tidier(book.recipe).spelling(phrase) == spelling
  }
}

spec fn is_spelled_like_held(book: Codebook, spelling: Str) -> Bool {
  any phrase in book.held { Tidier(book.recipe).spelling(phrase) == spelling }
}

// Whether the mention has the one verdict that decisions and typos give it, where its spelling has
// this many mentions.
spec fn goes_by_typos(mention: Mention, matcher: Matcher, count: Int) -> Bool {
  opaque
  spec (phrase, spelling) = (mention.phrase, mention.spelling)
  claim if result { spelling == matcher.tidier.spelling(phrase) }
  claim if result and matcher.decisions.get(phrase) is some(hers) {
    mention.verdict.category() == hers and matcher.has_example(spelling, hers)
  }

  claim if result and matcher.held.has(phrase) { matcher.held_spellings.has(spelling) }
  claim if result and mention.verdict is :by_hand(_) { matcher.decisions.has(phrase) }
  claim if result {
    (mention.verdict is :tied(_)) == matcher.is_tie(phrase, spelling)
  }

  claim if result and mention.verdict.category() is some(category) {
    (any _, hers in matcher.decisions { hers == category })
      and (matcher.decisions.has(phrase) or not matcher.held.has(phrase))
      and (matcher.has_example(spelling, category)
        or (count < 5 and not matcher.held_spellings.has(spelling)))
  }

  mention.spelling == matcher.tidier.spelling(mention.phrase)
    and (goes_by_nearest(mention, matcher) or (is_reopened(mention, matcher) and count >= 5))
    and (count < 5
      or if mention.verdict is :matched(category) {
        matcher.has_example(mention.spelling, category)
      })
}

// Whether it has the one verdict that those and the keyword rules give it between them.
spec fn goes_by_rules(mention: Mention, matcher: Matcher, ruler: Ruler, count: Int) -> Bool {
  claim if result and matcher.is_tie(mention.phrase, mention.spelling) {
    mention.verdict is :tied(_)
  }

  any unruled: Mention {
    unruled.phrase == mention.phrase
      and unruled.spelling == mention.spelling
      and goes_by_typos(unruled, matcher, count)
      and ruler.is_verdict_with_rules(unruled, mention.verdict)
  }
}

pub fn code_wave(wave: Wave, book: Codebook) -> List<Respondent> {
  spec ruler = Ruler(book.rules, Matcher(book))
  claim lists_everyone(result, wave, wave.respondents.size)
  claim every respondent in result {
    every answer in respondent.answers { keeps_assignments(book, answer, respondent.mentions) }
  }

  // Her mentions are the pieces of her own answers, with none added, dropped or repeated.
  claim every respondent in result {
    are_pieces_of(respondent.mentions, respondent.answers, book, book.splitter())
  }

  // Each mention has the one verdict that typos and the keyword rules give it between them.
  claim every respondent in result {
    every mention in respondent.mentions {
      goes_by_rules(mention, Matcher(book), ruler, mentions_spelled(mention.spelling, result))
    }
  }

  // A spelling that a person has coded or held goes as it would with no keyword rules, and so does
  // one that no rule fits.
  claim every respondent in result {
    every mention in respondent.mentions {
      if is_spelled_like_held(book, mention.spelling)
          or (any category: Text { was_given(book, mention.spelling, category) })
          or not ruler.has_a_say(mention.spelling) {
        goes_by_typos(mention, Matcher(book), mentions_spelled(mention.spelling, result))
      }
    }
  }

  // Where keyword rules disagree, the phrase waits for a person, who is shown both.
  claim every respondent in result {
    every mention in respondent.mentions {
      every one: Text {
        every other: Text {
          if one != other
              and ruler.proposes(mention.spelling, one)
              and ruler.proposes(mention.spelling, other) {
            mention.verdict is :tied(rivals) and rivals.has(one) and rivals.has(other)
          }
        }
      }
    }
  }

  // Nothing ever overrules a person, or leaves uncoded a phrase that she has decided on.
  claim every respondent in result {
    every mention in respondent.mentions {
      if book.decisions.get(mention.phrase) is some(hers) { mention.verdict.category() == hers }
    }
  }

  claim every respondent in result {
    every mention in respondent.mentions {
      mention.spelling == Tidier(book.recipe).spelling(mention.phrase)
    }
  }

  // Each category is one of the codebook's, so the counts have a row for it.
  claim every respondent in result {
    every mention in respondent.mentions {
      if mention.verdict.category() is some(category) { book.has_category(category) }
    }
  }

  // A phrase that was unticked or sent back has no category.
  claim every respondent in result {
    every mention in respondent.mentions {
      if book.holds_back(mention.phrase) { mention.verdict.category() is none }
    }
  }

  // Nor does a phrase that's spelled like it get one by way of a typo or a keyword rule.
  claim every respondent in result {
    every mention in respondent.mentions {
      if mention.verdict.category() is some(category) {
        not is_spelled_like_held(book, mention.spelling)
          or was_given(book, mention.spelling, category)
      }
    }
  }

  // A phrase that's equally close to two categories waits for a person, and is shown as a tie.
  claim every respondent in result {
    every mention in respondent.mentions {
      if Matcher(book).is_tie(mention.phrase, mention.spelling) {
        mention.verdict is :tied(_)
      } else {
        mention.verdict is not :tied(_) or ruler.has_a_say(mention.spelling)
      }
    }
  }

  // No spelling with five or more mentions gets its category by way of a typo.
  claim every respondent in result {
    every mention in respondent.mentions {
      if mention.verdict.category() is some(category) {
        mentions_spelled(mention.spelling, result) < 5
          or was_given(book, mention.spelling, category)
          or ruler.proposes(mention.spelling, category)
      }
    }
  }

  matcher = Matcher(book)
  unruled = match_wave(wave, book, matcher)
  ruled = Ruler(book.rules, matcher).apply(unruled)
  prove every respondent in ruled {
    every mention in respondent.mentions {
      goes_by_rules(mention, matcher, ruler, mentions_spelled(mention.spelling, ruled))
    }
  }

  prove every spelling: Text {
    every category: Text {
      matcher.has_example(spelling, category) == was_given(book, spelling, category)
    }
  }

  prove every spelling: Text {
    if is_spelled_like_held(book, spelling) { matcher.held_spellings.has(spelling) }
  }

  prove every respondent in ruled {
    every mention in respondent.mentions {
      if ruler.has_a_say(mention.spelling) {
        not book.decisions.has(mention.phrase) and not book.held.has(mention.phrase)
      } else {
        goes_by_typos(mention, matcher, mentions_spelled(mention.spelling, ruled))
      }
    }
  }

  prove every respondent in ruled {
    every mention in respondent.mentions {
      every category: Text {
        if ruler.proposes(mention.spelling, category) { mention.verdict.names(category) }
      }
    }
  }

  prove every respondent in ruled {
    every mention in respondent.mentions {
      if ruler.has_a_say(mention.spelling) and mention.verdict.category() is some(category) {
        ruler.proposes(mention.spelling, category)
      }
    }
  }

  prove every spelling: Text {
    every category: Text {
      if ruler.proposes(spelling, category) {
        any rule in book.rules { rule.category == category }
      }
    }
  }

  ruled
}

// The wave as it's coded by hand and by typos, before the keyword rules have their say.
pub fn match_wave(wave: Wave, book: Codebook, matcher: Matcher) -> List<Respondent> {
  proved require matcher.is_for(book)
  claim lists_everyone(result, wave, wave.respondents.size)
  claim every respondent in result {
    every answer in respondent.answers { keeps_assignments(book, answer, respondent.mentions) }
  }

  claim every respondent in result {
    are_pieces_of(respondent.mentions, respondent.answers, book, book.splitter())
  }

  claim every respondent in result {
    every mention in respondent.mentions {
      goes_by_typos(mention, matcher, mentions_spelled(mention.spelling, result))
    }
  }

  splitter = book.splitter()

  // Most answers are given many times, so each is coded just once.
  var known = Map<Text, List<Mention>>(), coded = List<Respondent>()
  for at in 0..wave.respondents.size {
    invariant is_well_coded(known, book, matcher, splitter) and lists_everyone(coded, wave, at)
    invariant every respondent in coded {
      all_go_by_nearest(respondent.mentions, matcher) and every answer in respondent.answers {
        keeps_assignments(book, answer, respondent.mentions)
      }
    }

    invariant every respondent in coded {
      are_pieces_of(respondent.mentions, respondent.answers, book, splitter)
    }

    answers = wave.respondents.value_at(at)
    mentions = code_answers(answers, book, matcher, splitter, edit known)
    coded.push(Respondent { id: wave.respondents.key_at(at), answers, mentions })
  }

  without_common_typos(coded, matcher)
}

spec fn lists_everyone(coded: [Respondent], wave: Wave, count: Int) -> Bool {
  coded.size == count and count <= wave.respondents.size and every i in 0..count {
    coded[i].id == wave.respondents.key_at(i) and coded[i].answers == wave.respondents.value_at(i)
  }
}

spec fn is_well_coded(
  known: Map<Text, List<Mention>>,
  book: Codebook,
  matcher: Matcher,
  splitter: Splitter,
) -> Bool {
  every answer, mentions in known {
    keeps_assignments(book, answer, mentions)
      and all_go_by_nearest(mentions, matcher)
      and pieces_in(mentions) == pieces_of(answer, book, splitter)
  }
}

fn code_answers(
  answers: [Text],
  book: Codebook,
  matcher: Matcher,
  splitter: Splitter,
  edit known: Map<Text, List<Mention>>,
) -> List<Mention> {
  proved require identical(matcher.decisions, book.decisions)
    and is_well_coded(known, book, matcher, splitter)
  claim is_well_coded(known, book, matcher, splitter) and all_go_by_nearest(result, matcher)
  claim every answer in answers { keeps_assignments(book, answer, result) }
  claim are_pieces_of(result, answers, book, splitter)

  var mentions = List<Mention>()
  for at, answer in answers {
    invariant is_well_coded(known, book, matcher, splitter) and all_go_by_nearest(mentions, matcher)
    invariant every done in answers[..at] { keeps_assignments(book, done, mentions) }
    invariant are_pieces_of(mentions, answers[..at], book, splitter)

    if not known.has(answer) { known[answer] = code_answer(answer, book, matcher, splitter) }
    mentions.extend(known[answer])
  }

  mentions
}

fn code_answer(answer: Str, book: Codebook, matcher: Matcher, splitter: Splitter) -> List<Mention> {
  proved require identical(matcher.decisions, book.decisions)
  claim keeps_assignments(book, answer, result) and all_go_by_nearest(result, matcher)
  claim pieces_in(result) == pieces_of(answer, book, splitter)

  var mentions = List<Mention>()
  parts = book.parts(answer)
  for at, part in parts {
    invariant pieces_in(mentions)
      == parts[..at].flat_map(done => pieces_of_part(done, book, splitter))

    if book.decisions.get(part) is some(category) {
      spelling = matcher.spelling(part)
      mentions.push(Mention { phrase: part, spelling, verdict: :by_hand(category) })
    } else {
      mentions += match_each(splitter.split(part), matcher)
    }
  }

  mentions
}

fn match_each(phrases: [Text], matcher: Matcher) -> List<Mention> {
  claim all_go_by_nearest(result, matcher)
  claim pieces_in(result) == phrases.map(phrase => (phrase, false))

  phrases.map(phrase => matcher.mention(phrase))
}
