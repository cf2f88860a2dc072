// Names to offer for a cluster. None is used until a person picks it.
import unicode
import ./clusters { Group }
import ./codebook { Codebook }
import ./tidying { Tidier, capitalized, single_spaced }

const max_related = 4
const longest_acronym = 4

// The most common wording, with a capital. Shouting is toned down, but "RN" stays as it is.
pub fn new_name(group: Group) -> Text {
  title = single_spaced(group.title())
  is_shouted = title == unicode.upper(title) and title.char_count() > longest_acronym
  capitalized(if is_shouted { unicode.lower(title) } else { title })
}

// The categories that share the most words with a spelling, in their names or their phrases.
pub fn related_categories(spelling: Str, book: Codebook) -> List<Text> {
  tidier = Tidier(book.recipe)
  words = unicode.words(spelling)
  var shared = Map<Text, Set<Text>>()
  for phrase, category in book.decisions {
    known = tidier.spelling("{phrase} {category}")
    for word in unicode.words(known) {
      if words.has(word) { shared.get_or_insert(category, Set()).add(word) }
    }
  }

  var related = shared.keys().sorted_by(category => -shared[category].size)
  related.truncate(min(max_related, related.size))
  related
}
