// The form in which a keyword rule is written.
import widgets/toasts
import ./category_dialog { CategoryField }
import ./codebook { category_named }
import ./project
import ./rule { Rule }

// `edited` is the saved rule that the draft would replace.
pub view RuleForm(edit draft: Rule, edited: Rule?, on.done) {
  var was_refused = false

  live rule = Rule { ..@draft, category: category_named(@draft.category, project.categories) }

  fn save() {
    if @rule.refusal() is not none {
      @was_refused = true
      return
    }

    toasts.show("Saved the rule for {@rule.category}.")
    project.save_rule(copy @rule, edited)
    finish()
  }

  fn finish() {
    @was_refused = false
    on.done()
  }

  <form class="card" aria-labelledby="rule-heading" on.submit={save()}>
    <h2 id="rule-heading">if edited is none { "Add a rule" } else { "Edit the rule" }</h2>
    <div class="fields">
      <label>
        "Words"
        <input id="rule-words" autocomplete="off" value={edit @draft.words}/>
        <small>"A phrase needs them all, in any order."</small>
      </label>
      <label>
        "Except"
        <input id="rule-exceptions" autocomplete="off" value={edit @draft.exceptions}/>
        <small>"Any words that rule it out, with spaces between them."</small>
      </label>
      <label>
        "Category"
        <CategoryField
          id="rule-category"
          typed={edit @draft.category}
          on.choose={@draft.category = value}
        />
        <small>"Pick one, or name a new one."</small>
      </label>
    </div>
    if @was_refused and @rule.refusal() is some(why) {
      <p class="alert danger" role="alert">{why}</p>
    }
    <footer>
      if edited is not none or @draft != Rule() {
        <button type="button" on.click={finish()}>"Cancel"</button>
      }
      <button class="primary">"Save rule"</button>
    </footer>
  </form>
}
