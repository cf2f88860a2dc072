// A codebook as a file, to take to the next wave or to another computer.
import json
import ./codebook { Codebook }
import ./recipe { Tidy }

pub fn encode(book: Codebook) -> Text {
  claim json.try_decode<Codebook>(result) == book

  json.encode(book)
}

// Returns none for any other JSON, and for a codebook that has been edited out of shape.
pub fn decode(text: Str) -> Codebook? {
  book = try json.try_decode<Codebook>(text)
  has_each_step = Tidy.all.all(kind => book.recipe.tidying.count(step => step.kind == kind) == 1)
  has_names = book.decisions.all((_, category) => not category.is_blank())
  has_parts = book.cuts.all(
    (answer, parts) => not parts.is_empty() and parts.all(part => answer.contains(part))
  )
  has_whole_rules = book.rules.all(rule => rule.refusal() is none)
  if has_each_step and has_names and has_parts and has_whole_rules { book } else { none }
}
