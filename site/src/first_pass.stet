// The first pass over a wave. It splits each answer into phrases, and gives each phrase the verdict
// of the decisions that are nearest to it.
import ./codebook { Codebook }
import ./matching { Matcher, Mention, all_go_by_nearest }
import ./pieces { are_pieces_of, pieces_in, pieces_of, pieces_of_part }
import ./promises { keeps_assignments, lists_everyone }
import ./respondent { Respondent }
import ./splitting { Splitter }
import ./wave { Wave }

pub fn split_and_match(wave: Wave, book: Codebook, matcher: Matcher) -> List<Respondent> {
  proved require matcher.is_for(book)
  claim lists_everyone(result, wave)
  claim every respondent in result {
    every answer in respondent.answers { keeps_assignments(book, answer, respondent.mentions) }
  }

  claim every respondent in result {
    are_pieces_of(respondent.mentions, respondent.answers, book, book.splitter())
  }

  claim every respondent in result { all_go_by_nearest(respondent.mentions, matcher) }

  splitter = book.splitter()

  // Most answers are given many times, so each is coded just once.
  var known = Map<Text, List<Mention>>(), coded = List<Respondent>()
  for at in 0..wave.respondents.size {
    answers = wave.respondents.value_at(at)
    mentions = code_answers(answers, book, matcher, splitter, edit known)
    coded.push(Respondent { id: wave.respondents.key_at(at), answers, mentions })
  }

  coded
}

// Whether each answer that has been met is kept with the mentions that it has to get.
spec fn remembers_rightly(
  known: Map<Text, List<Mention>>,
  book: Codebook,
  matcher: Matcher,
  splitter: Splitter,
) -> Bool {
  every answer, mentions in known {
    keeps_assignments(book, answer, mentions)
      and all_go_by_nearest(mentions, matcher)
      and pieces_in(mentions) == pieces_of(answer, book, splitter)
  }
}

fn code_answers(
  answers: [Text],
  book: Codebook,
  matcher: Matcher,
  splitter: Splitter,
  edit known: Map<Text, List<Mention>>,
) -> List<Mention> {
  proved require identical(matcher.decisions, book.decisions)
    and remembers_rightly(known, book, matcher, splitter)
  claim remembers_rightly(known, book, matcher, splitter) and all_go_by_nearest(result, matcher)
  claim every answer in answers { keeps_assignments(book, answer, result) }
  claim are_pieces_of(result, answers, book, splitter)

  var mentions = List<Mention>()
  for at, answer in answers {
    invariant remembers_rightly(known, book, matcher, splitter)
      and all_go_by_nearest(mentions, matcher)
    invariant every done in answers[..at] { keeps_assignments(book, done, mentions) }
    invariant are_pieces_of(mentions, answers[..at], book, splitter)

    if not known.has(answer) { known[answer] = code_answer(answer, book, matcher, splitter) }
    mentions.extend(known[answer])
  }

  mentions
}

fn code_answer(answer: Str, book: Codebook, matcher: Matcher, splitter: Splitter) -> List<Mention> {
  proved require identical(matcher.decisions, book.decisions)
  claim keeps_assignments(book, answer, result) and all_go_by_nearest(result, matcher)
  claim pieces_in(result) == pieces_of(answer, book, splitter)

  var mentions = List<Mention>()
  parts = book.parts(answer)
  for at, part in parts {
    invariant pieces_in(mentions)
      == parts[..at].flat_map(done => pieces_of_part(done, book, splitter))

    if book.decisions.get(part) is some(category) {
      spelling = matcher.spelling(part)
      mentions.push(Mention { phrase: part, spelling, verdict: :by_hand(category) })
    } else {
      mentions += match_each(splitter.split(part), matcher)
    }
  }

  mentions
}

fn match_each(phrases: [Text], matcher: Matcher) -> List<Mention> {
  claim all_go_by_nearest(result, matcher)
  claim pieces_in(result) == phrases.map(phrase => (phrase, false))

  phrases.map(phrase => matcher.mention(phrase))
}
