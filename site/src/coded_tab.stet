import extra/data_table { DataTable, column }
import ./coded_table { CodedRow, coded_csv, coded_rows }
import ./download { DownloadButton, download }
import ./results
import ./summary { Summary }
import ./wave { Wave }

pub view CodedTab(wave: Wave) {
  live rows = coded_rows(results.respondents)
  live columns = [
    column("id", "Respondent"),
    column("answer", "Answer", cell_class: "wrap"),
    column("categories", "Categories", sortable: false, cell_class: "wrap"),
    column("status", "Status", filter: true, searchable: false),
  ]
  live table = data_table.table(@rows, row => row.id, @columns)

  <Summary text="The download has every respondent, in the order pasted, with a column of ones and zeros for each category.">
    <DownloadButton
      label="Download table"
      on.click={download("{wave.name} coded.csv", coded_csv(@rows, results.categories))}
    />
  </Summary>
  <DataTable class="results" table={@table} label="Coded answers">
    view cell(row, field) {
      if field == "categories" { <Codes row={row}/> } else { "{@table.cell_text(row, field)}" }
    }
  </DataTable>
}

view Codes(row: CodedRow) {
  <span class="codes">
    for category in row.categories { <span class="category">{category}</span> }
    for at, phrase in row.uncoded key at { <span class="typed">"{phrase}?"</span> }
  </span>
}
