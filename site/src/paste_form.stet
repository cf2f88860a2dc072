// The form that takes a batch of answers, and shows how it will be read.
import icons { Icon }
import uploads
import ./paste_choices { ColumnChoices, LayoutChoice, are_set_aside }
import ./pasting { Columns, Layout }
import ./project
import ./saved_waves
import ./wave { unused_name }

const preview_rows = 4

pub view PasteForm(takes_focus: Bool = false, on.done) {
  var text = "", name = "", file_problem = ""
  var chosen_layout = LayoutChoice.unchosen, chosen_columns = ColumnChoices()

  live sheet = @chosen_layout.read(@text)
  live columns = @chosen_columns.columns_of(@sheet)
  live respondents = pasting.read_respondents(@sheet.rows, @columns)
  live has_answers = @respondents.any((_, answers) => not answers.is_empty())

  fn set_text(new_text: Str) {
    (@text, @file_problem) = (new_text, "")
    @chosen_layout = @chosen_layout.after_edit(new_text)
  }

  action open_file(file: File) {
    restart if running

    if await Files.read_text(file) is some(contents) {
      (@chosen_layout, @chosen_columns) = (:unchosen, ColumnChoices())
      set_text(contents)
    } else {
      @file_problem = "That file isn't UTF-8 text. Copy its cells, and paste them here instead."
    }
  }

  fn submit() {
    if not @has_answers { return }
    project.add_wave(@name, @respondents)
    on.done()
  }

  <form class="stack" on.submit={submit()}>
    <uploads.DropZone class="paste-zone" on.files={for file in value { open_file(file) }}>
      <label>
        "Answers"
        <textarea
          autofocus={takes_focus}
          spellcheck="false"
          wrap="off"
          value={@text}
          on.input={set_text(value)}
          placeholder="Paste one answer on each line, or columns from a spreadsheet."
        ></textarea>
      </label>
    </uploads.DropZone>
    for problem in [@file_problem, @sheet.problem].filter(it => not it.is_empty()) {
      <p class="alert danger" role="alert">{problem}</p>
    }
    <JoinedLines rows={@sheet.rows}/>
    if not @text.is_blank() {
      if are_set_aside(@chosen_layout, @chosen_columns, @sheet) {
        <p class="alert warning" role="status">
          "The form has set your choices aside, until the text has as many columns as when you "
          "made them. Check how it's read now."
        </p>
      }
      <div class="paste-options">
        <label>
          "Read as"
          <select value={@sheet.layout} on.change={@chosen_layout = LayoutChoice.of(value, @text)}>
            for layout in Layout.all { <option value={layout.name}>{layout.label}</option> }
          </select>
        </label>
        <label>
          "Name of this wave"
          <input value={edit @name} placeholder={unused_name("", saved_waves.waves)}/>
        </label>
      </div>
      <ColumnFields
        rows={@sheet.rows}
        columns={@columns}
        on.choose={@chosen_columns.choose(value, @sheet)}
      />
      <Preview respondents={@respondents}/>
    }
    <div class="row">
      <uploads.FileButton
        accept=".csv,.tsv,.txt"
        multiple={false}
        on.files={for file in value { open_file(file) }}
      >
        <Icon name={icons.file_up}/>"Open a file"
      </uploads.FileButton>
      <button class="primary end" disabled={not @has_answers}>"Start coding"</button>
    </div>
  </form>
}

// Two stray quotes look just like a cell of several lines, so only a person can tell which it is.
view JoinedLines(rows: [List<Text>]) {
  live joined = pasting.joined_lines(rows)

  (first, last) = @joined.max_by(lines => lines.1 - lines.0) else return

  <p class="alert warning" role="status">
    <span>
      "Lines {first} to {last} are read as one row, since they're inside quotes. "
      if @joined.size > 1 {
        "That's the longest of {@joined.size.with_commas()} such rows. "
      }
      "If they're different people's answers, take the quotes out."
    </span>
  </p>
}

view ColumnFields(rows: [List<Text>], columns: Columns, on.choose: Columns) {
  live headings = List.filled_by(pasting.width(rows), column => {
    heading = if columns.has_header {
      pasting.cell(rows[pasting.top_row(rows)], column)
    } else {
      ""
    }

    if heading.is_empty() { "Column {column + 1}" } else { heading }
  })

  fn toggle(column: Int, holds_answers: Bool) {
    var answers = columns.answers.filter(other => other != column)
    if holds_answers { answers.push(column) }
    on.choose(Columns { ..columns, answers: answers.sorted() })
  }

  <label>
    <input
      type="checkbox"
      checked={columns.has_header}
      on.change={on.choose(Columns { ..columns, has_header: checked })}
    />
    "The first row is a heading"
  </label>
  if @headings.size > 1 {
    <div class="paste-options">
      <label>
        "Respondent id"
        <select
          value="{columns.id else -1}"
          on.change={on.choose(Columns { ..columns, id: value.parse_digits(10) })}
        >
          <option value="-1">"None, so number the rows"</option>
          for column, heading in @headings key column {
            <option value="{column}">{heading}</option>
          }
        </select>
      </label>
      <fieldset class="answer-columns">
        <legend>"Columns with answers"</legend>
        for column, heading in @headings key column {
          <label>
            <input
              type="checkbox"
              checked={columns.answers.has(column)}
              on.change={toggle(column, checked)}
            />
            {heading}
          </label>
        }
      </fieldset>
    </div>
  }
}

view Preview(respondents: Map<Text, List<Text>>) {
  live blanks = respondents.count((_, answers) => answers.is_empty())

  <div class="preview">
    <strong>
      "{respondents.size.with_noun("respondent", "respondents")}, {@blanks.with_commas()} blank"
    </strong>
    <ul>
      for at in 0..min(preview_rows, respondents.size) {
        <li>
          <span class="muted">{respondents.key_at(at)}</span>
          " {respondents.value_at(at).join(" | ")}"
        </li>
      }
    </ul>
  </div>
}
