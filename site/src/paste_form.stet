// The form that takes a batch of answers, and shows how it will be read.
import icons { Icon }
import uploads
import ./pasting { Columns, Layout }
import ./project
import ./wave { unused_name }

const preview_rows = 4

pub view PasteForm(takes_focus: Bool = false, on.done) {
  var text = "", name = "", file_problem = ""

  // Each choice is kept with the number of columns that the text had, and applies whenever it has
  // as many. At other times the form follows its guesses.
  var chosen_layout: (Layout, Int)? = none
  var chosen_columns = Map<Int, Columns>()

  live chosen_sheet: Sheet? = if @chosen_layout is some((layout, old_width)) {
    hers = read_sheet(@text, layout)
    if hers.width() == old_width { hers } else { none }
  } else {
    none
  }

  live sheet = @chosen_sheet else read_sheet(@text, pasting.guess_layout(@text))
  live width = @sheet.width()
  live columns = @chosen_columns.get(@width) else pasting.guess_columns(@sheet.rows)

  // Choosing anew for this shape doesn't hide that the id which she chose for another is unused.
  live is_set_aside = if @chosen_columns.has(@width) {
    @columns.id is none and @chosen_columns.any((_, other) => other.id is not none)
  } else {
    not @chosen_columns.is_empty() or (@chosen_layout is not none and @chosen_sheet is none)
  }

  live respondents = pasting.read_respondents(@sheet.rows, @columns)
  live has_answers = @respondents.any((_, answers) => not answers.is_empty())

  fn choose_layout(layout: Layout) { @chosen_layout = (layout, read_sheet(@text, layout).width()) }

  fn set_text(new_text: Str) {
    (@text, @file_problem) = (new_text, "")

    // A layout that couldn't read the text was chosen for the table that the text is mended into.
    if @chosen_layout is some((layout, 0)) { choose_layout(layout) }
  }

  action open_file(file: File) {
    restart if running

    if await Files.read_text(file) is some(contents) {
      (@chosen_layout, @chosen_columns) = (none, Map())
      set_text(contents)
    } else {
      @file_problem = "That file isn't UTF-8 text. Copy its cells, and paste them here instead."
    }
  }

  fn submit() {
    if not @has_answers { return }
    project.add_wave(@name, @respondents)
    on.done()
  }

  <form class="stack" on.submit={submit()}>
    <uploads.DropZone class="paste-zone" on.files={for file in value { open_file(file) }}>
      <label>
        "Answers"
        <textarea
          autofocus={takes_focus}
          spellcheck="false"
          wrap="off"
          value={@text}
          on.input={set_text(value)}
          placeholder="Paste one answer on each line, or columns from a spreadsheet."
        ></textarea>
      </label>
    </uploads.DropZone>
    for problem in [@file_problem, @sheet.problem].filter(it => not it.is_empty()) {
      <p class="alert danger" role="alert">{problem}</p>
    }
    <JoinedLines rows={@sheet.rows}/>
    if not @text.is_blank() {
      if @is_set_aside {
        <p class="alert warning" role="status">
          "The form has set your choices aside, until the text has as many columns as when you "
          "made them. Check how it's read now."
        </p>
      }
      <div class="paste-options">
        <label>
          "Read as"
          <select value={@sheet.layout} on.change={choose_layout(value)}>
            for layout in Layout.all { <option value={layout.name}>{layout.label}</option> }
          </select>
        </label>
        <label>
          "Name of this wave"
          <input value={edit @name} placeholder={unused_name("", project.waves)}/>
        </label>
      </div>
      <ColumnChoices
        rows={@sheet.rows}
        columns={@columns}
        on.choose={@chosen_columns[@width] = value}
      />
      <Preview respondents={@respondents}/>
    }
    <div class="row">
      <uploads.FileButton
        accept=".csv,.tsv,.txt"
        multiple={false}
        on.files={for file in value { open_file(file) }}
      >
        <Icon name={icons.file_up}/>"Open a file"
      </uploads.FileButton>
      <button class="primary end" disabled={not @has_answers}>"Start coding"</button>
    </div>
  </form>
}

data Sheet { layout: Layout, rows: List<List<Text>> = [], problem: Text = "" }

fn Sheet.width(self) -> Int { pasting.width(@rows) }

fn read_sheet(text: Str, layout: Layout) -> Sheet {
  rows = pasting.read_rows(text, layout) catch e {
    return Sheet { layout, problem: "This can't be read as a table ({e})." }
  }

  Sheet { layout, rows }
}

// Two stray quotes look just like a cell of several lines, so only a person can tell which it is.
view JoinedLines(rows: [List<Text>]) {
  live joined = pasting.joined_lines(rows)

  (first, last) = @joined.max_by(lines => lines.1 - lines.0) else return

  <p class="alert warning" role="status">
    <span>
      "Lines {first} to {last} are read as one row, since they're inside quotes. "
      if @joined.size > 1 {
        "That's the longest of {@joined.size.with_commas()} such rows. "
      }
      "If they're different people's answers, take the quotes out."
    </span>
  </p>
}

view ColumnChoices(rows: [List<Text>], columns: Columns, on.choose: Columns) {
  live headings = List.filled_by(pasting.width(rows), column => {
    heading = if columns.has_header {
      pasting.cell(rows[pasting.top_row(rows)], column)
    } else {
      ""
    }

    if heading.is_empty() { "Column {column + 1}" } else { heading }
  })

  fn toggle(column: Int, holds_answers: Bool) {
    var answers = columns.answers.filter(other => other != column)
    if holds_answers { answers.push(column) }
    on.choose(Columns { ..columns, answers: answers.sorted() })
  }

  <label>
    <input
      type="checkbox"
      checked={columns.has_header}
      on.change={on.choose(Columns { ..columns, has_header: checked })}
    />
    "The first row is a heading"
  </label>
  if @headings.size > 1 {
    <div class="paste-options">
      <label>
        "Respondent id"
        <select
          value="{columns.id else -1}"
          on.change={on.choose(Columns { ..columns, id: value.parse_digits(10) })}
        >
          <option value="-1">"None, so number the rows"</option>
          for column, heading in @headings key column {
            <option value="{column}">{heading}</option>
          }
        </select>
      </label>
      <fieldset class="answer-columns">
        <legend>"Columns with answers"</legend>
        for column, heading in @headings key column {
          <label>
            <input
              type="checkbox"
              checked={columns.answers.has(column)}
              on.change={toggle(column, checked)}
            />
            {heading}
          </label>
        }
      </fieldset>
    </div>
  }
}

view Preview(respondents: Map<Text, List<Text>>) {
  live blanks = respondents.count((_, answers) => answers.is_empty())

  <div class="preview">
    <strong>
      "{respondents.size.with_noun("respondent", "respondents")}, {@blanks.with_commas()} blank"
    </strong>
    <ul>
      for at in 0..min(preview_rows, respondents.size) {
        <li>
          <span class="muted">{respondents.key_at(at)}</span>
          " {respondents.value_at(at).join(" | ")}"
        </li>
      }
    </ul>
  </div>
}
