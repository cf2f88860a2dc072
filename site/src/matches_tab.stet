import ./phrase_table { PhraseTable }
import ./results
import ./summary { Summary }

const explanation = "These were coded automatically, since they're spelled like phrases that you "
  + "coded or they fit a keyword rule. They count already, and they follow the steps until you "
  + "confirm them."

pub view MatchesTab() {
  <Summary text={explanation}/>
  <PhraseTable
    rows={results.matches}
    label="Automatic matches"
    empty="There are no new spellings to check."
    can_confirm={true}
  />
}
