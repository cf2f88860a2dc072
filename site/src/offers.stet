// Keyword rules to offer, made of what a person has coded. None is used until she saves it.
import unicode
import ./clusters { Cluster }
import ./codebook { Codebook, not_codable }
import ./fitting { words_in }
import ./matching { Matcher }
import ./rule { Rule }
import ./ruling { Ruler }

const max_offers = 10

// `mentions` counts those still to name that the rule would fit.
pub data Offer { rule: Rule, mentions: Int }

// A spelling that's still to name.
data Unnamed { words: Set<Text>, mentions: Int }

pub fn offers(clusters: [Cluster], book: Codebook) -> List<Offer> {
  matcher = Matcher(book)
  ruler = Ruler(book.rules, matcher)
  unnamed = unnamed_by_word(clusters, ruler.exempt)
  var found = List<Offer>()
  for spelling, phrases in phrases_by_spelling(matcher) {
    (category, words) = (book.decisions[phrases[0]], words_in(spelling))
    if phrases.any(phrase => book.decisions[phrase] != category) { continue }
    if unicode.name_key(category) == unicode.name_key(not_codable) { continue }
    if words.is_empty() or ruler.rules.any(rule => rule.words == words) { continue }
    sharing = unnamed.get(words.key_at(0)) else continue
    mentions = sharing.sum(it => if it.words.has_all(words) { it.mentions } else { 0 })
    if mentions == 0 { continue }

    // A rule's words go through the steps, which can change a spelling again, as "a level" shows.
    typed = if matcher.tidier.spelling(spelling) == spelling { spelling } else { phrases[0] }
    found.push(Offer { rule: Rule { words: typed, category }, mentions })
  }

  found.sort_by(offer => (-offer.mentions, unicode.name_key(offer.rule.words)))
  found.truncate(min(max_offers, found.size))
  found
}

fn phrases_by_spelling(matcher: Matcher) -> Map<Text, List<Text>> {
  var phrases = Map<Text, List<Text>>()
  for phrase, _ in matcher.decisions {
    phrases.get_or_insert(matcher.spelling(phrase), []).push(phrase)
  }

  phrases
}

// Each spelling is listed under each of its words. A tie isn't "to name", as the bar counts them.
fn unnamed_by_word(clusters: [Cluster], exempt: Set<Text>) -> Map<Text, List<Unnamed>> {
  var unnamed = Map<Text, List<Unnamed>>()
  for group in clusters.flat_map(cluster => cluster.groups) {
    if exempt.has(group.spelling) or not group.rivals().is_empty() { continue }
    words = words_in(group.spelling)
    for word in words {
      unnamed.get_or_insert(word, []).push(Unnamed { words, mentions: group.count })
    }
  }

  unnamed
}
