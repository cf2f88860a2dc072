// The form in which a keyword rule is written.
import extra/data_table { column }
import widgets/toasts
import ./category_dialog { CategoryField }
import ./category_names { category_named }
import ./editing
import ./preview { ChangeRow, Unruled }
import ./project
import ./results
import ./rule { Rule }
import ./tidying { Tidier }
import ./wave { Wave }

// `edited` is the saved rule that the draft would replace.
pub view RuleForm(wave: Wave, edit draft: Rule, edited: Rule?, on.done) {
  var was_refused = false

  live rule = Rule { ..@draft, category: category_named(@draft.category, results.categories) }

  fn save() {
    if @rule.refusal() is not none {
      @was_refused = true
      return
    }

    toasts.show("Saved the rule for {@rule.category}.")
    project.save_rule(copy @rule, edited)
    finish()
  }

  fn finish() {
    @was_refused = false
    on.done()
  }

  <form class="card" aria-labelledby="rule-heading" on.submit={save()}>
    <h2 id="rule-heading">
      if edited is none { "Add a rule" } else { "Edit the rule" }
    </h2>
    <div class="fields">
      <label>
        "Words"
        <input id="rule-words" autocomplete="off" value={edit @draft.words}/>
        <small>"A phrase needs them all, in any order."</small>
      </label>
      <label>
        "Except"
        <input id="rule-exceptions" autocomplete="off" value={edit @draft.exceptions}/>
        <small>"Any one rules it out. Put spaces between."</small>
      </label>
      <label>
        "Category"
        <CategoryField
          id="rule-category"
          typed={edit @draft.category}
          on.choose={@draft.category = value}
        />
        <small>"Pick one, or name a new one."</small>
      </label>
    </div>
    if @was_refused and @rule.refusal() is some(why) {
      <p class="alert danger" role="alert">{why}</p>
    }
    <Preview wave={wave} rule={@rule} edited={edited}/>
    <footer>
      if edited is not none or @draft != Rule() {
        <button type="button" on.click={finish()}>"Cancel"</button>
      }
      <button class="primary">"Save rule"</button>
    </footer>
  </form>
}

view Preview(wave: Wave, rule: Rule, edited: Rule?) {
  live rules = rules_once_saved(rule, edited)
  live held = editing.unticks.held_once_saved(@rules, Tidier(editing.recipe))
  live unruled = Unruled(wave, editing.book.with_held(@held))
  live rows = @unruled.changes(@rules, results.wordings)

  <p class="muted" role="status">
    if rule.refusal() is not none {
      "Give it words and a category, and you'll see what it would change."
    } else if @rows.is_empty() {
      "Saving this would change nothing in this wave."
    } else {
      mentions = @rows.sum(row => row.mentions).with_noun("mention", "mentions")
      "Saving this would change {mentions} of {@rows.size.with_noun("phrase", "phrases")}."
    }
  </p>
  if rule.refusal() is none and not @rows.is_empty() { <Changes rows={@rows}/> }
}

fn rules_once_saved(rule: Rule, edited: Rule?) -> List<Rule> {
  var book = copy editing.book
  book.save_rule(rule, edited: edited)
  book.rules
}

view Changes(rows: List<ChangeRow>) {
  live columns = [
    column("phrase", "Typed as", cell_class: "wrap"),
    column("now", "Now", cell_class: "wrap"),
    column("then", "Would get", cell_class: "wrap"),
    column("mentions", "Mentions"),
  ]
  live table = data_table.table(rows, row => row.phrase, @columns, is_paged: false)

  <data_table.Table class="results changes" table={@table} label="What would change">
    view cell(row, field) {
      match field {
        "phrase" => <span class="typed">{row.phrase}</span>
        "now" => <span class="muted">{row.now}</span>
        "then" => <strong>{row.then}</strong>
        else => "{row.mentions.with_commas()}"
      }
    }
  </data_table.Table>
}
