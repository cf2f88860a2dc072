// What `code_wave` promises, spelled out. Only proofs use this file. Wherever there's a `count`,
// it's the number of mentions in the wave that have this one's spelling.
import ./codebook { Codebook }
import ./common_spellings { goes_by_typos }
import ./matching { Matcher, Mention }
import ./respondent { Respondent }
import ./ruling { Ruler }
import ./tidying { Tidier }
import ./wave { Wave }

// Whether these are all the wave's respondents, in order, with their own answers.
pub spec fn lists_everyone(coded: [Respondent], wave: Wave) -> Bool {
  coded.size == wave.respondents.size and every i in 0..coded.size {
    coded[i].id == wave.respondents.key_at(i) and coded[i].answers == wave.respondents.value_at(i)
  }
}

// Whether each part of the answer that a person coded is there, with the category that she gave
// it. This doesn't read the recipe, so what it asks for is the same whatever the steps are.
pub spec fn keeps_assignments(book: Codebook, answer: Str, mentions: [Mention]) -> Bool {
  every part in book.parts(answer) { has_assignment(book, part, mentions) }
}

spec fn has_assignment(book: Codebook, part: Str, mentions: [Mention]) -> Bool {
  category = book.decisions.get(part) else return true
  any mention in mentions {
    mention.phrase == part and mention.verdict == :by_hand(category)
  }
}

// Nothing ever overrules a person, or leaves uncoded a phrase that she has decided on.
pub spec fn follows_her_decision(mention: Mention, book: Codebook) -> Bool {
  if book.decisions.get(mention.phrase) is some(hers) { mention.verdict.category() == hers }
}

// A phrase that's equally close to two categories is a tie. Only a keyword rule can tie any other.
pub spec fn is_tied_if_equally_close(mention: Mention, matcher: Matcher, ruler: Ruler) -> Bool {
  if matcher.is_tie(mention.phrase, mention.spelling) {
    mention.verdict is :tied(_)
  } else {
    mention.verdict is not :tied(_) or ruler.has_a_say(mention.spelling)
  }
}

// A phrase that was unticked or sent back has no category.
pub spec fn is_uncoded_if_held(mention: Mention, book: Codebook) -> Bool {
  if book.holds_back(mention.phrase) { mention.verdict.category() is none }
}

// Nor does a phrase that's spelled like it get one by way of a typo or a keyword rule.
pub spec fn is_unguessed_if_spelled_like_held(mention: Mention, book: Codebook) -> Bool {
  if mention.verdict.category() is some(category) {
    not is_spelled_like_held(book, mention.spelling) or was_given(book, mention.spelling, category)
  }
}

// No spelling with five or more mentions gets its category by way of a typo.
pub spec fn is_no_typo_if_common(
  mention: Mention,
  book: Codebook,
  ruler: Ruler,
  count: Int,
) -> Bool {
  if mention.verdict.category() is some(category) {
    count < 5
      or was_given(book, mention.spelling, category)
      or ruler.proposes(mention.spelling, category)
  }
}

// Where keyword rules disagree, the phrase waits for a person, who is shown both.
pub spec fn is_tied_if_rules_disagree(mention: Mention, ruler: Ruler) -> Bool {
  every one: Text {
    every other: Text {
      if one != other
          and ruler.proposes(mention.spelling, one)
          and ruler.proposes(mention.spelling, other) {
        mention.verdict is :tied(rivals) and rivals.has(one) and rivals.has(other)
      }
    }
  }
}

// A spelling that a person has coded or held goes as it would with no keyword rules, and so does
// one that no rule fits.
pub spec fn is_spared_by_rules(
  mention: Mention,
  book: Codebook,
  matcher: Matcher,
  ruler: Ruler,
  count: Int,
) -> Bool {
  if is_spelled_like_held(book, mention.spelling)
      or (any category: Text { was_given(book, mention.spelling, category) })
      or not ruler.has_a_say(mention.spelling) {
    goes_by_typos(mention, matcher, count)
  }
}

// Its category is one of the codebook's, so the counts have a row for it.
pub spec fn has_no_unknown_category(mention: Mention, book: Codebook) -> Bool {
  if mention.verdict.category() is some(category) { book.has_category(category) }
}

// It has the one verdict that decisions, typos and the keyword rules give it between them.
pub spec fn goes_by_rules(mention: Mention, matcher: Matcher, ruler: Ruler, count: Int) -> Bool {
  claim if result and matcher.is_tie(mention.phrase, mention.spelling) {
    mention.verdict is :tied(_)
  }

  any unruled: Mention {
    unruled.phrase == mention.phrase
      and unruled.spelling == mention.spelling
      and goes_by_typos(unruled, matcher, count)
      and ruler.is_verdict_with_rules(unruled, mention.verdict)
  }
}

// Whether a person gave this category to a phrase with this very spelling.
spec fn was_given(book: Codebook, spelling: Str, category: Str) -> Bool {
  any phrase, hers in book.decisions {
    hers == category and Tidier(book.recipe).spelling(phrase) == spelling
  }
}

spec fn is_spelled_like_held(book: Codebook, spelling: Str) -> Bool {
  any phrase in book.held { Tidier(book.recipe).spelling(phrase) == spelling }
}

pub spec fn keeps_each_promise(
  mention: Mention,
  book: Codebook,
  matcher: Matcher,
  ruler: Ruler,
  count: Int,
) -> Bool {
  follows_her_decision(mention, book)
    and is_tied_if_equally_close(mention, matcher, ruler)
    and is_uncoded_if_held(mention, book)
    and is_unguessed_if_spelled_like_held(mention, book)
    and is_no_typo_if_common(mention, book, ruler, count)
    and is_tied_if_rules_disagree(mention, ruler)
    and is_spared_by_rules(mention, book, matcher, ruler, count)
    and mention.spelling == Tidier(book.recipe).spelling(mention.phrase)
    and has_no_unknown_category(mention, book)
    and goes_by_rules(mention, matcher, ruler, count)
}

// Each of the other promises about a mention follows from `goes_by_rules`.
pub proof fn promises_follow(
  mention: Mention,
  book: Codebook,
  matcher: Matcher,
  ruler: Ruler,
  count: Int,
) {
  require matcher.is_for(book) and ruler.spares_hand_work(matcher)
  require every rule in ruler.rules { book.has_category(rule.category) }
  require goes_by_rules(mention, matcher, ruler, count)
  claim keeps_each_promise(mention, book, matcher, ruler, count)

  spec spelling = mention.spelling
  prove every category: Text {
    matcher.has_example(spelling, category) == was_given(book, spelling, category)
  }
}
