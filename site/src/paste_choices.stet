// When a person's choices in the paste form apply. Each is kept with the number of columns that the
// text had, and applies whenever it has as many. At other times the form follows its guesses.
import ./pasting { Columns, Layout, guess_columns, guess_layout, read_rows }

// A text as one layout reads it. If it can't be read, it has a problem and no rows.
pub data Sheet {
  layout: Layout,
  is_guess: Bool,
  rows: List<List<Text>> = [],
  width: Int = 0,
  problem: Text = "",
}

fn read_sheet(text: Str, layout: Layout, is_guess: Bool = false) -> Sheet {
  rows = read_rows(text, layout) catch e {
    return Sheet { layout, is_guess, problem: "This can't be read as a table ({e})." }
  }

  Sheet { layout, is_guess, width: pasting.width(rows), rows }
}

pub type LayoutChoice =
  | unchosen
  // It finds no rows in the text, so it was chosen for whatever table that's mended into.
  | awaiting_rows(layout: Layout)
  | for_width(layout: Layout, width: Int)

pub fn LayoutChoice.of(layout: Layout, text: Str) -> LayoutChoice {
  sheet = read_sheet(text, layout)
  if sheet.rows.is_empty() { :awaiting_rows(layout) } else { :for_width(layout, sheet.width) }
}

// The same choice, once the text has been changed to this.
pub fn LayoutChoice.after_edit(self, text: Str) -> LayoutChoice {
  if self is :awaiting_rows(layout) { LayoutChoice.of(layout, text) } else { self }
}

// Reads the text by her layout if that applies, and otherwise by a guess.
pub fn LayoutChoice.read(self, text: Str) -> Sheet {
  match self {
    :unchosen => {}
    :awaiting_rows(layout) => return read_sheet(text, layout)
    :for_width(layout, width) => {
      sheet = read_sheet(text, layout)
      if sheet.width == width { return sheet }
    }
  }

  read_sheet(text, guess_layout(text), is_guess: true)
}

// What she has said that the rows and columns mean, for each number of columns.
pub type ColumnChoices { by_width: Map<Int, Columns> }

pub fn ColumnChoices.new() -> ColumnChoices { ColumnChoices { by_width: Map() } }

pub fn ColumnChoices.choose(edit self, columns: Columns, sheet: Sheet) {
  @by_width[sheet.width] = columns
}

// Hers if they apply, and otherwise a guess.
pub fn ColumnChoices.columns_of(self, sheet: Sheet) -> Columns {
  @by_width.get(sheet.width) else guess_columns(sheet.rows)
}

// Whether the form has to say that it has set her choices aside.
pub fn are_set_aside(layout: LayoutChoice, columns: ColumnChoices, sheet: Sheet) -> Bool {
  // Once she has chosen for this width too, all that matters is an id that she has lost by it.
  if columns.by_width.get(sheet.width) is some(hers) {
    return hers.id is none and columns.by_width.any((_, other) => other.id is not none)
  }

  has_unused_columns = not columns.by_width.is_empty()
  has_unused_layout = layout != :unchosen and sheet.is_guess
  has_unused_columns or has_unused_layout
}
