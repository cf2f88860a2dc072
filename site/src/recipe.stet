// The steps that a researcher stacks, with their settings as she typed them.
import json { Json }

// A step that rewrites a phrase. These can go in any order.
pub table Tidy     | title: Str           | example: Str {
  fold_case        | "Fold case"          | "NURSE → nurse"
  strip_accents    | "Strip accents"      | "café → cafe"
  drop_punctuation | "Drop punctuation"   | "bus-driver! → bus driver"
  drop_fillers     | "Drop filler words"  | "i am a cook → cook"
  expand           | "Expand short forms" | "mgr → manager"
  sort_words       | "Ignore word order"  | "driver bus = bus driver"
}

pub data TidyStep { key kind: Tidy, is_on: Bool = true }

pub type Typos = Int where 1 <= it <= 3

// Splitting always comes first and gathering last, with the tidying steps between them.
pub data Recipe {
  splits: Bool = true,
  separators: Text = ", ; / & and",
  never_split: Text = "n/a\nR&D\nhealth and safety\nresearch and development",
  tidying: List<TidyStep> = Tidy.all.map(kind => TidyStep { kind }),
  fillers: Text = "a an the i am im work as currently just",
  short_forms: Text = "mgr = manager\nasst = assistant\neng = engineer\ndev = developer",
  gathers: Bool = true,
  max_typos: Typos = 2,
}

pub Recipe is Json

pub fn Recipe.allowed_typos(self) -> Size {
  if @gathers { @max_typos } else { 0 }
}
