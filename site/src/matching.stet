// Codes a phrase automatically, by the decisions that a person made about others like it.
import ./codebook { Codebook }
import ./nearest { Example, nearest_labels }
import ./nearness { distance_if_near }
import ./tidying { Tidier }
import ./typos { Spelling }

pub type Verdict =
  | by_hand(category: Text)
  | matched(category: Text)
  // `rules` has the positions, in the codebook, of those that fit and didn't give way.
  | by_rule(category: Text, rules: List<Int>)
  | tied(categories: List<Text>)
  | open

pub fn Verdict.category(self) -> Text? {
  match self {
    :by_hand(category) | :matched(category) | :by_rule(category, _) => category
    :tied(_) | :open => none
  }
}

// Whether this is its category, or one of those in its tie.
pub spec fn Verdict.names(self, category: Str) -> Bool {
  @category() == category or (self is :tied(rivals) and rivals.has(category))
}

// Its one category, or all those of a tie, or none.
pub fn Verdict.candidates(self) -> List<Text> {
  claim every name: Text { result.has(name) == @names(name) }

  match self {
    :by_hand(category) | :matched(category) | :by_rule(category, _) => [category]
    :tied(categories) => categories
    :open => []
  }
}

// One thing that a respondent named, as it was typed and as the steps leave it.
pub data Mention { phrase: Text, spelling: Text, verdict: Verdict }

// Only a person's decisions are examples, so one automatic match can't lead to another.
pub type Matcher {
  pub readonly decisions: Map<Text, Text>,
  pub readonly held: Set<Text>,
  pub readonly held_spellings: Set<Text>,
  pub readonly tidier: Tidier,
  pub readonly max_typos: Size,
  examples: List<Example>,
}
  claim are_examples_of(@examples, @decisions, @tidier)
  claim every spelling: Text {
    @held_spellings.has(spelling) == any phrase in @held { @tidier.spelling(phrase) == spelling }
  }

spec fn are_examples_of(examples: [Example], decisions: Map<Text, Text>, tidier: Tidier) -> Bool {
  examples.size == decisions.size and every i in 0..examples.size {
    is_example_of(examples[i], decisions.key_at(i), decisions.value_at(i), tidier)
  }
}

spec fn is_example_of(example: Example, phrase: Str, category: Str, tidier: Tidier) -> Bool {
  identical(example, example_for(phrase, category, tidier))
    and example.spelling.text == tidier.spelling(phrase)
    and example.label == category
}

fn example_for(phrase: Str, category: Str, tidier: Tidier) -> Example {
  Example { spelling: Spelling(tidier.spelling(phrase)), label: category }
}

pub spec fn Matcher.is_for(self, book: Codebook) -> Bool {
  identical(@decisions, book.decisions)
    and identical(@tidier, Tidier(book.recipe))
    and identical(@held, book.held)
    and @max_typos == (if book.recipe.gathers { book.recipe.max_typos } else { 0 })
}

pub fn Matcher.new(book: Codebook) -> Matcher {
  claim result.is_for(book)

  (decisions, tidier) = (book.decisions, Tidier(book.recipe))
  var examples = List<Example>()
  for at in 0..decisions.size {
    invariant examples.size == at and every i in 0..at {
      is_example_of(examples[i], decisions.key_at(i), decisions.value_at(i), tidier)
    }

    examples.push(example_for(decisions.key_at(at), decisions.value_at(at), tidier))
  }

  (held, max_typos) = (book.held, book.recipe.allowed_typos())
  held_spellings = Set.of(held.map(phrase => tidier.spelling(phrase)))
  Matcher { decisions, held, held_spellings, tidier, max_typos, examples }
}

// Tidying is slow, and has been done already for the decided phrases.
pub fn Matcher.spelling(self, phrase: Str) -> Text {
  claim result == @tidier.spelling(phrase)

  at = @decisions.position(phrase) else return @tidier.spelling(phrase)
  @examples[at].spelling.text
}

// The spelling of each decided phrase, with its category.
pub fn Matcher.decided_spellings(self) -> Set<(Text, Text)> {
  claim every spelling: Text {
    every category: Text {
      result.has((spelling, category)) == @has_example(spelling, category)
    }
  }

  Set.of(@examples.map(example => (example.spelling.text, example.label)))
}

// Whether a decided phrase has this very spelling and this category.
pub fn Matcher.has_example(self, spelling: Str, category: Str) -> Bool {
  @examples.any(example => example.spelling.text == spelling and example.label == category)
}

// Whether a hold keeps the phrase out of this category. Someone who says that "banker" isn't a slip
// for "baker" has said the same of "Banker".
fn Matcher.is_held_from(self, category: Str, phrase: Str, spelling: Str) -> Bool {
  @held.has(phrase) or (@held_spellings.has(spelling) and not @has_example(spelling, category))
}

// How many typos it takes to reach a decided phrase, or none if that's more than are forgiven.
spec fn Matcher.distance(self, spelling: Str, example: Example) -> Int? {
  distance_if_near(spelling, example.spelling.text, @max_typos)
}

// Whether the spelling is near this category, and no nearer to any other.
spec fn Matcher.is_closest(self, spelling: Str, category: Str) -> Bool {
  any example in @examples {
    example.label == category
      and @distance(spelling, example) is some(typos)
      and every other in @examples { (@distance(spelling, other) else typos) >= typos }
  }
}

// Whether the spelling is near this category, and strictly nearer to it than to any other.
spec fn Matcher.is_clearly(self, spelling: Str, category: Str) -> Bool {
  any example in @examples {
    example.label == category
      and @distance(spelling, example) is some(typos)
      and every other in @examples {
        other.label == category or (@distance(spelling, other) else typos + 1) > typos
      }
  }
}

// Whether nobody has decided on the phrase, and it's equally close to two categories.
pub spec fn Matcher.is_tie(self, phrase: Str, spelling: Str) -> Bool {
  not @decisions.has(phrase) and any one: Text {
    any other: Text {
      one != other and @is_closest(spelling, one) and @is_closest(spelling, other)
    }
  }
}

// What an automatic verdict has to be. The very wording that a person decided on gets her category.
// Any other gets a category just if no other is as close, and she hasn't held it back.
pub spec fn Matcher.is_verdict_of_nearest(
  self,
  phrase: Str,
  spelling: Str,
  verdict: Verdict,
) -> Bool {
  claim if result { (verdict is :tied(_)) == @is_tie(phrase, spelling) }
  claim if result and verdict is :matched(category) and @held_spellings.has(spelling) {
    @decisions.get(phrase) == category or @has_example(spelling, category)
  }

  if @decisions.get(phrase) is some(decided) { return verdict == :matched(decided) }
  match verdict {
    :by_hand(_) | :by_rule(_, _) => false
    :matched(category) =>
      @is_clearly(spelling, category) and not @is_held_from(category, phrase, spelling)
    :tied(rivals) => rivals.size > 1
      and rivals[0] != rivals[1]
      and every category: Text { rivals.has(category) == @is_closest(spelling, category) }
    :open => (every example in @examples { @distance(spelling, example) is none })
      or any category: Text {
        @is_clearly(spelling, category) and @is_held_from(category, phrase, spelling)
      }
  }
}

// Whether the mention has its phrase's spelling, and the verdict that the nearest decisions give
// it. Neither the keyword rules nor how common it is have any part in that.
pub spec fn goes_by_nearest(mention: Mention, matcher: Matcher) -> Bool {
  mention.spelling == matcher.tidier.spelling(mention.phrase) and match mention.verdict {
    :by_hand(category) => matcher.decisions.get(mention.phrase) == category
    else => matcher.is_verdict_of_nearest(mention.phrase, mention.spelling, mention.verdict)
  }
}

pub spec fn all_go_by_nearest(mentions: [Mention], matcher: Matcher) -> Bool {
  every mention in mentions { goes_by_nearest(mention, matcher) }
}

pub fn Matcher.mention(self, phrase: Str) -> Mention {
  spelling = @spelling(phrase)
  Mention { phrase, spelling, verdict: @verdict(phrase, spelling) }
}

// Whether typos alone tie the phrase between just these categories, which have to be sorted.
pub fn Matcher.is_equally_close(self, phrase: Str, categories: List<Text>) -> Bool {
  claim if result {
    every category in categories { @is_closest(@tidier.spelling(phrase), category) }
  }

  @mention(phrase).verdict == :tied(categories)
}

fn Matcher.verdict(self, phrase: Str, spelling: Str) -> Verdict {
  claim @is_verdict_of_nearest(phrase, spelling, result)

  if @decisions.get(phrase) is some(category) { return :matched(category) }
  nearest = nearest_labels(Spelling(spelling), @examples, @max_typos)
  prove every category: Text { nearest.has(category) == @is_closest(spelling, category) }
  if nearest.size > 1 { return :tied(nearest.keys().sorted()) }
  if nearest.is_empty() { return :open }
  closest = nearest.key_at(0)
  prove @is_clearly(spelling, closest)
  if @is_held_from(closest, phrase, spelling) { :open } else { :matched(closest) }
}
