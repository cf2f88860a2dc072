import ./codebook_transfer { OpenCodebookButton, download_codebook }
import ./download { DownloadButton, download }
import ./editing
import ./phrase_lists { decision_rows, decisions_csv }
import ./phrase_table { PhraseTable }
import ./results
import ./summary { Summary }

pub view CodebookTab() {
  live rows = decision_rows(results.wordings, editing.book)

  <Summary text="Your codebook has {editing.book.size_in_words()}. Save it, with its steps, to code another wave on any computer.">
    <OpenCodebookButton/>
    <DownloadButton label="List as CSV" on.click={download("codebook.csv", decisions_csv(@rows))}/>
    <DownloadButton class="primary" label="Save codebook" on.click={download_codebook()}/>
  </Summary>
  <PhraseTable
    rows={@rows}
    label="Decisions"
    empty="Each cluster that you name is remembered here."
  />
}
