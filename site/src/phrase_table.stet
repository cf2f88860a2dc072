// Phrases and their categories, which can be selected and then corrected.
import extra/data_table { DataTable, column }
import widgets/toasts
import ./category_dialog { CategoryDialog }
import ./phrase_lists { PhraseRow }
import ./project

pub view PhraseTable(rows: List<PhraseRow>, label: Str, empty: Str, can_confirm: Bool = false) {
  var is_moving = false

  live has_rules = rows.any(row => not row.rule.is_empty())
  live columns = [
    column("phrase", "Typed as", cell_class: "wrap"),
    column("category", "Category", filter: true),
    column("rule", "Rule", cell_class: "wrap"),
    column("mentions", "Mentions in this wave", searchable: false),
  ].filter(it => @has_rules or it.field != "rule")
  live table =
    data_table.table(rows, row => row.phrase, @columns, is_paged: false, selectable: true)
  live choices = Map.of(@table.selected_rows(), row => (row.phrase, row.category))
  live chosen = @choices.size.with_noun("phrase", "phrases")

  fn confirm() {
    toasts.show("Confirmed {@chosen}.")
    project.decide(copy @choices)
    @table.clear_selection()
  }

  fn move_to(category: Str) {
    toasts.show("Moved {@chosen}.")
    project.assign(Set.of(@choices.keys()), category)
    @table.clear_selection()
    @is_moving = false
  }

  fn send_back() {
    toasts.show("Sent {@chosen} back to be named.")
    project.send_back(Set.of(@choices.keys()))
    @table.clear_selection()
  }

  <DataTable class="results" table={@table} label={label} empty={empty}>
    view cell(row, field) {
      match field {
        "phrase" => <span class="typed">{row.phrase}</span>
        "category" => <span class="category">{row.category}</span>
        "rule" => "{row.rule}"
        else => "{row.mentions.with_commas()}"
      }
    }
    view buttons() {
      if can_confirm {
        <button class="primary" disabled={@choices.is_empty()} on.click={confirm()}>
          "Confirm"
        </button>
      }
      <button disabled={@choices.is_empty()} on.click={@is_moving = true}>"Move to…"</button>
      <button disabled={@choices.is_empty()} on.click={send_back()}>"Send back"</button>
    }
  </DataTable>
  if @is_moving {
    <CategoryDialog
      title="Move {@chosen}"
      hint="Pick a category, or name a new one."
      verb="Move"
      on.choose={move_to(value)}
      on.close={@is_moving = false}
    />
  }
}
