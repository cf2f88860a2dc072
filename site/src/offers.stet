// Keyword rules to offer, made of what a person has coded. None is used until she saves it.
import unicode
import ./category_names { is_not_codable }
import ./clusters { Cluster }
import ./codebook { Codebook }
import ./fitting { words_in }
import ./matching { Matcher }
import ./recipe { Recipe }
import ./rule { Rule }
import ./ruling { Ruler }
import ./tidying { Tidier }

const max_offers = 10

// `mentions` counts those still to name that the rule would fit.
pub data Offer { rule: Rule, mentions: Int }

// A spelling that's still to name.
data Unnamed { words: Set<Text>, mentions: Int }

pub fn offers(clusters: [Cluster], book: Codebook) -> List<Offer> {
  matcher = Matcher(book)
  ruler = Ruler(book.rules, matcher)
  unnamed = unnamed_by_word(clusters, ruler.exempt)
  in_order = without_sorting(book.recipe)

  // Each comes with the text that it's ranked by, if another fits as many mentions.
  var found = List<(Offer, Text)>()
  for spelling, phrases in phrases_by_spelling(matcher) {
    (category, words) = (book.decisions[phrases[0]], words_in(spelling))
    if phrases.any(phrase => book.decisions[phrase] != category) { continue }
    if is_not_codable(category) { continue }
    if words.is_empty() or ruler.rules.any(rule => rule.words == words) { continue }
    sharing = unnamed.get(words.key_at(0)) else continue
    mentions = sharing.sum(it => if it.words.has_all(words) { it.mentions } else { 0 })
    if mentions == 0 { continue }
    typed = tidied_or_typed(in_order.spelling(phrases[0]), phrases[0], matcher)
    ranked_as = tidied_or_typed(spelling, phrases[0], matcher)
    found.push((Offer { rule: Rule { words: typed, category }, mentions }, ranked_as))
  }

  found.sort_by(((offer, ranked_as)) => (-offer.mentions, unicode.name_key(ranked_as)))
  found.truncate(min(max_offers, found.size))
  found.map(((offer, _)) => offer)
}

// The recipe's steps, apart from the one that reorders words.
fn without_sorting(recipe: Recipe) -> Tidier {
  Tidier(Recipe { ..recipe, tidying: recipe.tidying.filter(step => step.kind != :sort_words) })
}

// A rule's words go through the steps, which can change a tidied text again, as "a level" shows.
fn tidied_or_typed(tidied: Str, phrase: Str, matcher: Matcher) -> Text {
  claim matcher.tidier.spelling(result) == matcher.tidier.spelling(phrase)

  if matcher.tidier.spelling(tidied) == matcher.spelling(phrase) { tidied } else { phrase }
}

fn phrases_by_spelling(matcher: Matcher) -> Map<Text, List<Text>> {
  var phrases = Map<Text, List<Text>>()
  for phrase, _ in matcher.decisions {
    phrases.get_or_insert(matcher.spelling(phrase), []).push(phrase)
  }

  phrases
}

// Each spelling is listed under each of its words. A tie isn't "to name", as the bar counts them.
fn unnamed_by_word(clusters: [Cluster], exempt: Set<Text>) -> Map<Text, List<Unnamed>> {
  var unnamed = Map<Text, List<Unnamed>>()
  for group in clusters.flat_map(cluster => cluster.groups) {
    if exempt.has(group.spelling) or not group.rivals().is_empty() { continue }
    words = words_in(group.spelling)
    for word in words {
      unnamed.get_or_insert(word, []).push(Unnamed { words, mentions: group.count })
    }
  }

  unnamed
}
