// Codes a phrase automatically, by the decisions that a person made about others like it.
import ./codebook { Codebook }
import ./nearest { Example, nearest_labels }
import ./tidying { Tidier }
import ./typos { Spelling, typos_if_near }

pub type Verdict =
  | by_hand(category: Text)
  | matched(category: Text)
  | tied(categories: List<Text>)
  | open

pub fn Verdict.category(self) -> Text? {
  match self {
    :by_hand(category) | :matched(category) => category
    :tied(_) | :open => none
  }
}

// One thing that a respondent named, as it was typed and as the steps leave it.
pub data Mention { phrase: Text, spelling: Text, verdict: Verdict }

// Only a person's decisions are examples, so one automatic match can't lead to another.
pub type Matcher {
  pub readonly decisions: Map<Text, Text>,
  held: Set<Text>,
  pub readonly tidier: Tidier,
  max_typos: Size,
  examples: List<Example>,
}
  claim are_examples_of(@examples, @decisions, @tidier)

spec fn are_examples_of(examples: [Example], decisions: Map<Text, Text>, tidier: Tidier) -> Bool {
  examples.size == decisions.size and every i in 0..examples.size {
    is_example_of(examples[i], decisions.key_at(i), decisions.value_at(i), tidier)
  }
}

spec fn is_example_of(example: Example, phrase: Str, category: Str, tidier: Tidier) -> Bool {
  identical(example, example_for(phrase, category, tidier))
    and example.spelling.text == tidier.spelling(phrase)
    and example.label == category
}

fn example_for(phrase: Str, category: Str, tidier: Tidier) -> Example {
  Example { spelling: Spelling(tidier.spelling(phrase)), label: category }
}

pub fn Matcher.new(book: Codebook) -> Matcher {
  claim identical(result.decisions, book.decisions)
  claim identical(result.tidier, Tidier(book.recipe))

  (decisions, tidier) = (book.decisions, Tidier(book.recipe))
  var examples = List<Example>()
  for at in 0..decisions.size {
    invariant examples.size == at and every i in 0..at {
      is_example_of(examples[i], decisions.key_at(i), decisions.value_at(i), tidier)
    }

    examples.push(example_for(decisions.key_at(at), decisions.value_at(at), tidier))
  }

  Matcher { decisions, held: book.held, tidier, max_typos: book.recipe.allowed_typos(), examples }
}

// Tidying is slow, and has been done already for the decided phrases.
pub fn Matcher.spelling(self, phrase: Str) -> Text {
  claim result == @tidier.spelling(phrase)

  at = @decisions.position(phrase) else return @tidier.spelling(phrase)
  @examples[at].spelling.text
}

// The spelling of each decided phrase, with its category.
pub fn Matcher.decided_spellings(self) -> Set<(Text, Text)> {
  claim every pair in result {
    any phrase, category in @decisions { pair == (@tidier.spelling(phrase), category) }
  }

  claim every phrase, category in @decisions { result.has((@tidier.spelling(phrase), category)) }

  Set.of(@examples.map(example => (example.spelling.text, example.label)))
}

// How many typos it takes to reach a decided phrase, or none if that's more than are forgiven.
spec fn Matcher.distance(self, phrase: Str, example: Example) -> Int? {
  spelling = Spelling(@tidier.spelling(phrase))
  typos_if_near(spelling, example.spelling, @max_typos)
}

// Whether the phrase is near this category, and strictly nearer to it than to any other.
pub spec fn Matcher.is_clearly(self, phrase: Str, category: Str) -> Bool {
  any example in @examples {
    example.label == category
      and @distance(phrase, example) is some(typos)
      and every other in @examples {
        other.label == category or (@distance(phrase, other) else typos + 1) > typos
      }
  }
}

// What an automatic verdict may be. The very wording that a person decided on gets her category.
// Any other gets a category only if no other is as close, and she hasn't held it back.
pub spec fn Matcher.allows(self, phrase: Str, verdict: Verdict) -> Bool {
  if @decisions.get(phrase) is some(decided) { return verdict == :matched(decided) }
  match verdict {
    :by_hand(_) => false
    :matched(category) => @is_clearly(phrase, category) and not @held.has(phrase)
    :tied(_) | :open => true
  }
}

pub fn Matcher.mention(self, phrase: Str) -> Mention {
  spelling = @spelling(phrase)
  Mention { phrase, spelling, verdict: @verdict(phrase, Spelling(spelling)) }
}

fn Matcher.verdict(self, phrase: Str, spelling: Spelling) -> Verdict {
  proved require identical(spelling, Spelling(@tidier.spelling(phrase)))
  claim @allows(phrase, result)

  if @decisions.get(phrase) is some(category) { return :matched(category) }
  nearest = nearest_labels(spelling, @examples, @max_typos)
  if nearest.size > 1 { return :tied(nearest.keys().sorted()) }
  if nearest.is_empty() or @held.has(phrase) { :open } else { :matched(nearest.key_at(0)) }
}
