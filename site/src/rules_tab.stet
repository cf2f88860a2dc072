import icons { Icon }
import extra/data_table { column }
import widgets/toasts
import ./double_click
import ./editing
import ./project
import ./results
import ./rule { Rule }
import ./rule_form { RuleForm }
import ./rule_report { RuleRow, rule_rows }
import ./summary { Summary }
import ./wave { Wave }

const explanation = "A rule codes any phrase that has its words, in every wave. It never changes "
  + "what you coded by hand or held back, and where rules disagree, the phrase waits for you."

pub view RulesTab(wave: Wave) {
  var draft = Rule(), chosen: Rule? = none

  // If the rule goes while it's being edited, as by an Undo, the draft becomes a new one.
  live edited: Rule? = editing.book.rules.first_where(rule => rule == @chosen)

  fn fill_in(rule: Rule, saved: Rule? = none) {
    (@draft, @chosen) = (rule, saved)
    Window.focus("rule-words")
  }

  <Summary text={explanation}/>
  <RuleForm
    wave={wave}
    draft={edit @draft}
    edited={@edited}
    on.done={(@draft, @chosen) = (Rule(), none)}
  />
  <Offers on.choose={fill_in(value)}/>
  <h2>"Your rules"</h2>
  <RuleList on.edit={fill_in(value, saved: value)}/>
}

view Offers(on.choose: Rule) {
  if results.offered.is_empty() { return }
  <section class="offers" aria-labelledby="offers-heading">
    <h2 id="offers-heading">"Offers"</h2>
    <p class="muted">
      "From what you've coded, with the mentions still to name that each would fit."
    </p>
    <ul>
      for offer in results.offered key offer.rule.words {
        <li>
          <button on.click={on.choose(offer.rule)}>
            <span class="typed">{offer.rule.words}</span>
            " for "
            <span class="category">{offer.rule.category}</span>
            " "
            <span class="count">{offer.mentions.with_commas()}</span>
          </button>
        </li>
      }
    </ul>
  </section>
}

view RuleList(on.edit: Rule) {
  live rows = rule_rows(results.wordings, editing.book)
  live columns = [
    column("typed", "Rule", cell_class: "wrap"),
    column("tidied", "After the steps", cell_class: "wrap"),
    column("category", "Category", cell_class: "wrap"),
    column("mentions", "Mentions in this wave"),
    data_table.actions_column("Actions", width: 92),
  ]
  live table = data_table.table(@rows, row => "{row.position}", @columns, is_paged: false)

  <data_table.Table
    class="results rules"
    table={@table}
    label="Keyword rules"
    empty="The rules that you save are listed here."
  >
    view cell(row, field) {
      match field {
        "typed" => <span class="typed">{row.typed}</span>
        "tidied" => "{row.tidied}"
        "category" => <span class="category">{row.category}</span>
        "mentions" => "{row.mentions.with_commas()}"
        // The next rule moves up into this row, and a double tap on Remove mustn't take it too.
        else => <Actions key={double_click.fresh_key} row={row} on.edit={on.edit(value)}/>
      }
    }
  </data_table.Table>
}

view Actions(row: RuleRow, on.edit: Rule) {
  fn remove(rule: Rule) {
    toasts.show("Removed the rule for {rule.category}. Undo brings it back.")
    project.remove_rule(rule)
  }

  rule = editing.book.rules.get(row.position) else return

  <button
    class="ghost icon small"
    aria-label="Edit {row.typed} for {row.category}"
    data-tip="Edit"
    on.click={on.edit(rule)}
  >
    <Icon name={icons.pencil}/>
  </button>
  <button
    class="ghost icon small"
    aria-label="Remove {row.typed} for {row.category}"
    data-tip="Remove"
    on.click={remove(rule)}
  >
    <Icon name={icons.trash_2}/>
  </button>
}
