import icons { Icon }
import extra/data_table { column }
import widgets/toasts
import ./category_dialog { CategoryDialog }
import ./counts { CountRow, count_rows, counts_csv }
import ./download { DownloadButton, download }
import ./folding { fold_rows, folded_categories, read_threshold }
import ./project
import ./results
import ./saved_waves
import ./summary { Summary }
import ./tally { Coverage, percent_of }
import ./wave { Wave }

pub view CountsTab(wave: Wave) {
  var renaming: Text? = none

  live threshold = read_threshold(saved_waves.fold_under)
  live unfolded = count_rows(results.respondents, results.categories)
  live rows = if @threshold is some(threshold) {
    fold_rows(@unfolded, results.respondents, threshold)
  } else {
    @unfolded
  }

  live largest = @rows.map(row => row.respondents).max() else 0
  live columns = [
    column("category", "Category", cell_class: "wrap"),
    column("respondents", "Respondents"),
    column("percent", "Share", width: 420),
    data_table.actions_column("Actions", width: 92),
  ]
  live table = data_table.table(@rows, row => row.id(), @columns, is_paged: false)

  <Summary text={describe(results.coverage)}>
    <DownloadButton
      label="Download counts"
      disabled={@rows.is_empty()}
      on.click={download("{wave.name} counts.csv", counts_csv(@rows))}
    />
  </Summary>
  <FoldField is_refused={@threshold is none}/>
  <data_table.Table
    class="results"
    table={@table}
    label="Counts"
    empty="Name a cluster, and its category will be counted here."
  >
    view cell(row, field) {
      match field {
        "category" => "{row.category}"
        "respondents" => "{row.respondents.with_commas()}"
        "percent" => <Share row={row} largest={@largest}/>
        else => if row.kind == :own {
          <Actions category={row.category} on.rename={@renaming = row.category}/>
        }
      }
    }
  </data_table.Table>
  <Folded categories={folded_categories(@rows)}/>
  if @renaming is some(category) {
    <CategoryDialog
      title="Rename {category}"
      hint="To merge it into another category, give it that one's name."
      verb="Rename"
      on.choose={
        project.rename_category(category, value)
        @renaming = none
      }
      on.close={@renaming = none}
    />
  }
}

view FoldField(is_refused: Bool) {
  <div class="fold">
    <label for="fold-under">"Fold categories under"</label>
    <input
      id="fold-under"
      inputmode="numeric"
      autocomplete="off"
      aria-describedby="fold-unit fold-refusal"
      aria-invalid={is_refused}
      value={saved_waves.fold_under}
      on.input={saved_waves.set_fold_under(value)}
    />
    <span id="fold-unit">"respondents"</span>
    if is_refused {
      <small id="fold-refusal" class="danger" role="alert">
        "Nothing is folded, since this takes a whole number of 0 or more, in digits alone."
      </small>
    }
  </div>
}

view Folded(categories: List<Text>) {
  if categories.is_empty() { return }
  <p class="folded">
    <span class="muted">"Folded into All others:"</span>
    for category in categories { " " <span class="category">{category}</span> }
  </p>
}

view Actions(category: Str, on.rename) {
  fn delete() {
    toasts.show("Deleted {category}. Undo brings it back.")
    project.delete_category(category)
  }

  <button
    class="ghost icon small"
    aria-label="Rename {category}"
    data-tip="Rename or merge"
    on.click={on.rename()}
  >
    <Icon name={icons.pencil}/>
  </button>
  <button
    class="ghost icon small"
    aria-label="Delete {category}"
    data-tip="Delete"
    on.click={delete()}
  >
    <Icon name={icons.trash_2}/>
  </button>
}

fn describe(coverage: Coverage) -> Text {
  base = "Shares are of the {coverage.answered.with_commas()} who answered, and each counts at most once in a category."
  unfinished = coverage.answered - coverage.finished
  if unfinished == 0 {
    base
  } else {
    "{base} Counts may still rise, with {unfinished.with_commas()} not yet fully coded."
  }
}

view Share(row: CountRow, largest: Int) {
  <span class="share">
    <span class="track">
      <span class="bar" style.width="{percent_of(row.respondents, largest)}%"></span>
    </span>
    <span class="figure">"{row.percent.to_fixed(1)}%"</span>
  </span>
}
