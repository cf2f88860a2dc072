import extra/data_table { column }
import ./download { DownloadButton, Summary, download }
import ./project
import ./report { CountRow, count_rows, counts_csv }
import ./tally { Coverage, percent_of }
import ./wave { Wave }

pub view CountsTab(wave: Wave) {
  live rows = count_rows(project.respondents, project.categories)
  live largest = @rows.first()?.respondents else 0
  live columns = [
    column("category", "Category", cell_class: "wrap"),
    column("respondents", "Respondents"),
    column("percent", "Share"),
  ]
  live table = data_table.table(@rows, row => row.category, @columns, is_paged: false)

  <Summary text={describe(project.coverage)}>
    <DownloadButton
      label="Download counts"
      disabled={@rows.is_empty()}
      on.click={download("{wave.name} counts.csv", counts_csv(@rows))}
    />
  </Summary>
  <data_table.Table
    class="results"
    table={@table}
    label="Counts"
    cards={false}
    empty="Name a cluster, and its category will be counted here."
  >
    view cell(row, field) {
      match field {
        "category" => "{row.category}"
        "respondents" => "{row.respondents.with_commas()}"
        else => <Share row={row} largest={@largest}/>
      }
    }
  </data_table.Table>
}

fn describe(coverage: Coverage) -> Text {
  base = "Shares are of the {coverage.answered.with_commas()} who answered, and each counts at most once in a category."
  unfinished = coverage.answered - coverage.finished
  if unfinished == 0 {
    base
  } else {
    "{base} Counts may still rise, with {unfinished.with_commas()} not yet fully coded."
  }
}

view Share(row: CountRow, largest: Int) {
  <span class="share">
    <span class="track">
      <span class="bar" style.width="{percent_of(row.respondents, largest)}%"></span>
    </span>
    <span class="figure">"{row.percent.to_fixed(1)}%"</span>
  </span>
}
