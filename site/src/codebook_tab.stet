import ./download { Summary }
import ./phrase_table { PhraseTable }
import ./project
import ./report { decision_rows }

pub view CodebookTab() {
  live rows = decision_rows(project.wordings, project.book)

  <Summary text="Your codebook has {project.book.size_in_words()}, and applies to every wave."/>
  <PhraseTable
    rows={@rows}
    label="Decisions"
    empty="Each cluster that you name is remembered here."
  />
}
