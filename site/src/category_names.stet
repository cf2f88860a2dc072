// When two names mean the same category.
import unicode
import ./tidying { single_spaced }

pub const not_codable = "Not codable"

pub fn are_same_name(a: Str, b: Str) -> Bool { unicode.name_key(a) == unicode.name_key(b) }

pub fn is_not_codable(category: Str) -> Bool { are_same_name(category, not_codable) }

// The category that a typed name means, so that "nurse " doesn't start a second "Nurse".
pub fn category_named(typed: Str, categories: [Text]) -> Text {
  name = single_spaced(typed)
  categories.first_where(other => are_same_name(other, name)) else name
}
