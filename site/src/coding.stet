// Applies a codebook to a wave, in three passes. promises.stet defines the terms of the claims.
import ./codebook { Codebook }
import ./common_spellings { without_common_typos }
import ./first_pass { split_and_match }
import ./matching { Matcher }
import ./pieces { are_pieces_of }
import ./promises {
  follows_her_decision, goes_by_rules, has_no_unknown_category, is_no_typo_if_common,
  is_spared_by_rules, is_tied_if_equally_close, is_tied_if_rules_disagree, is_uncoded_if_held,
  is_unguessed_if_spelled_like_held, keeps_assignments, keeps_each_promise, lists_everyone,
  promises_follow,
}
import ./respondent { Respondent, mentions_spelled }
import ./ruling { Ruler }
import ./tidying { Tidier }
import ./wave { Wave }

pub fn code_wave(wave: Wave, book: Codebook) -> List<Respondent> {
  spec ruler = Ruler(book.rules, Matcher(book))
  spec mentions = result.flat_map(respondent => respondent.mentions)

  // The brief's first rule: a hand-made assignment outranks an automatic one, whatever the steps.
  claim every mention in mentions { follows_her_decision(mention, book) }
  claim every respondent in result {
    every answer in respondent.answers { keeps_assignments(book, answer, respondent.mentions) }
  }

  // For its second, that nobody counts twice, each respondent is here once, with her own mentions.
  claim lists_everyone(result, wave)
  claim every respondent in result {
    are_pieces_of(respondent.mentions, respondent.answers, book, book.splitter())
  }

  // Its third: an answer that's equally close to two categories waits for a person.
  claim every mention in mentions { is_tied_if_equally_close(mention, Matcher(book), ruler) }

  // What's never coded automatically.
  claim every mention in mentions { is_uncoded_if_held(mention, book) }
  claim every mention in mentions { is_unguessed_if_spelled_like_held(mention, book) }
  claim every mention in mentions {
    is_no_typo_if_common(mention, book, ruler, mentions_spelled(mention.spelling, result))
  }

  // What keyword rules may not settle.
  claim every mention in mentions { is_tied_if_rules_disagree(mention, ruler) }
  claim every mention in mentions {
    count = mentions_spelled(mention.spelling, result)
    is_spared_by_rules(mention, book, Matcher(book), ruler, count)
  }

  // Exactly what each mention gets.
  claim every mention in mentions {
    mention.spelling == Tidier(book.recipe).spelling(mention.phrase)
  }

  claim every mention in mentions { has_no_unknown_category(mention, book) }
  claim every mention in mentions {
    goes_by_rules(mention, Matcher(book), ruler, mentions_spelled(mention.spelling, result))
  }

  matcher = Matcher(book)
  matched = split_and_match(wave, book, matcher)
  unruled = without_common_typos(matched, matcher)
  ruled = Ruler(book.rules, matcher).apply(unruled)
  prove every mention in ruled.flat_map(respondent => respondent.mentions) {
    keeps_each_promise(mention, book, matcher, ruler, mentions_spelled(mention.spelling, ruled))
  } by {
    promises_follow(mention, book, matcher, ruler, mentions_spelled(mention.spelling, ruled))
  }

  ruled
}
