// Which mentions a respondent's answers have to give. Only proofs use these definitions. A piece is
// a phrase, and whether it counts as coded by hand.
import ./codebook { Codebook }
import ./matching { Mention }
import ./splitting { Splitter }

pub spec fn are_pieces_of(
  mentions: [Mention],
  answers: [Text],
  book: Codebook,
  splitter: Splitter,
) -> Bool {
  pieces_in(mentions) == answers.flat_map(answer => pieces_of(answer, book, splitter))
}

pub spec fn pieces_in(mentions: [Mention]) -> List<(Text, Bool)> {
  mentions.map(mention => (mention.phrase, mention.verdict is :by_hand(_)))
}

pub spec fn pieces_of(answer: Text, book: Codebook, splitter: Splitter) -> List<(Text, Bool)> {
  parts: [Text] = book.cuts.get(answer) else [answer]
  parts.flat_map(part => pieces_of_part(part, book, splitter))
}

pub spec fn pieces_of_part(part: Text, book: Codebook, splitter: Splitter) -> List<(Text, Bool)> {
  opaque

  if book.decisions.has(part) { return [(part, true)] }

  // A proof's text can be too long for any code to hold.
  if part.size > Size.max_items() { return [] }
  (split_if_it_returns(part, splitter) else []).map(phrase => (phrase, false))
}

// A proof only follows code inside a closure if its result is optional.
fn split_if_it_returns(part: Str, splitter: Splitter) -> List<Text>? { splitter.split(part) }
