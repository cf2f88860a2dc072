// The second pass over a wave. It keeps a spelling that many people typed from being taken for a
// slip.
import ./matching { Matcher, Mention, Verdict, all_go_by_nearest, goes_by_nearest }
import ./pieces { pieces_in }
import ./respondent { Respondent, mentions_spelled }

// A spelling with this many mentions in a wave may be a word in its own right, as "employed" is
// beside "unemployed".
pub const common_count = 5

// Whether this mention was left open, where it would have been matched by way of a typo.
spec fn is_reopened(mention: Mention, matcher: Matcher) -> Bool {
  mention.verdict == :open and any category: Text {
    matcher.is_verdict_of_nearest(mention.phrase, mention.spelling, :matched(category))
      and not matcher.has_example(mention.spelling, category)
  }
}

// Whether the mention has the one verdict that decisions and typos give it, where its spelling has
// this many mentions.
pub spec fn goes_by_typos(mention: Mention, matcher: Matcher, count: Int) -> Bool {
  opaque
  spec (phrase, spelling) = (mention.phrase, mention.spelling)
  claim if result { spelling == matcher.tidier.spelling(phrase) }
  claim if result and matcher.decisions.get(phrase) is some(hers) {
    mention.verdict.category() == hers and matcher.has_example(spelling, hers)
  }

  claim if result and matcher.held.has(phrase) { matcher.held_spellings.has(spelling) }
  claim if result and mention.verdict is :by_hand(_) { matcher.decisions.has(phrase) }
  claim if result {
    (mention.verdict is :tied(_)) == matcher.is_tie(phrase, spelling)
  }

  claim if result and mention.verdict.category() is some(category) {
    (any _, hers in matcher.decisions { hers == category })
      and (matcher.decisions.has(phrase) or not matcher.held.has(phrase))
      and (matcher.has_example(spelling, category)
        or (count < 5 and not matcher.held_spellings.has(spelling)))
  }

  mention.spelling == matcher.tidier.spelling(mention.phrase)
    and (goes_by_nearest(mention, matcher) or (is_reopened(mention, matcher) and count >= 5))
    and (count < 5
      or if mention.verdict is :matched(category) {
        matcher.has_example(mention.spelling, category)
      })
}

// Reopens each match that took a common spelling for a typo. This is a pass of its own, since the
// mentions can only be counted once every answer is split.
pub fn without_common_typos(take coded: List<Respondent>, matcher: Matcher) -> List<Respondent> {
  proved require every respondent in coded { all_go_by_nearest(respondent.mentions, matcher) }
  claim result.size == (old coded).size and every i in 0..result.size {
    differs_only_by_reopening(
      result[i],
      (old coded)[i],
      count_spellings(old coded),
      matcher.decided_spellings(),
    )
  }

  claim every spelling: Text {
    mentions_spelled(spelling, result) == mentions_spelled(spelling, old coded)
  }

  claim every respondent in result {
    every mention in respondent.mentions {
      if mention.verdict is :matched(category) {
        mentions_spelled(mention.spelling, result) < common_count
          or matcher.has_example(mention.spelling, category)
      }
    }
  }

  claim every respondent in result {
    every mention in respondent.mentions {
      goes_by_nearest(mention, matcher)
        or (is_reopened(mention, matcher)
          and mentions_spelled(mention.spelling, result) >= common_count)
    }
  }

  claim every respondent in result {
    every mention in respondent.mentions {
      goes_by_typos(mention, matcher, mentions_spelled(mention.spelling, result))
    }
  }

  (counts, decided) = (count_spellings(coded), matcher.decided_spellings())
  for edit respondent in coded { reopen_common_typos(edit respondent, counts, decided) }
  coded
}

fn reopen_common_typos(
  edit respondent: Respondent,
  counts: Map<Text, Int>,
  decided: Set<(Text, Text)>,
) {
  claim differs_only_by_reopening(respondent, old respondent, counts, decided)

  for edit mention in respondent.mentions {
    if is_common_typo(mention, counts, decided) { mention.verdict = :open }
  }
}

fn is_common_typo(mention: Mention, counts: Map<Text, Int>, decided: Set<(Text, Text)>) -> Bool {
  :matched(category) = mention.verdict else return false
  (counts.get(mention.spelling) else 0) >= common_count
    and not decided.has((mention.spelling, category))
}

// Whether the common typos have been reopened, and nothing else has changed.
spec fn differs_only_by_reopening(
  now: Respondent,
  was: Respondent,
  counts: Map<Text, Int>,
  decided: Set<(Text, Text)>,
) -> Bool {
  claim if result { pieces_in(now.mentions) == pieces_in(was.mentions) }
  claim if result {
    every mention in was.mentions {
      mention.verdict is not :by_hand(_) or now.mentions.has(mention)
    }
  }

  now.id == was.id
    and identical(now.answers, was.answers)
    and now.mentions.size == was.mentions.size
    and every at in 0..was.mentions.size {
      mention = was.mentions[at]
      verdict = if is_common_typo(mention, counts, decided) {
        Verdict.open
      } else {
        mention.verdict
      }

      identical(now.mentions[at], Mention { ..mention, verdict })
    }
}

fn count_spellings(coded: [Respondent]) -> Map<Text, Int> {
  claim every spelling: Text {
    (result.get(spelling) else 0) == mentions_spelled(spelling, coded)
  }

  var counts = Map<Text, Int>()
  for respondent in coded { add_spellings(edit counts, respondent.mentions) }
  counts
}

fn add_spellings(edit counts: Map<Text, Int>, mentions: [Mention]) {
  claim every spelling: Text {
    (counts.get(spelling) else 0)
      == ((old counts).get(spelling) else 0)
        + mentions.count(mention => mention.spelling == spelling)
  }

  for mention in mentions { counts.get_or_insert(mention.spelling, 0) += 1 }
}
