// All that follows from the open wave, the codebook and the unticks.
import ./clusters { propose }
import ./coding { code_wave }
import ./editing
import ./offers { offers }
import ./phrase_lists { match_rows }
import ./saved_waves
import ./tally { Coverage }
import ./tidying { Tidier }
import ./wordings { count_wordings }

live held_for_now = editing.unticks.held_for_now(editing.book.rules, Tidier(editing.recipe))

pub live respondents = if saved_waves.open_wave is some(wave) {
  code_wave(wave, editing.book.with_held(@held_for_now))
} else {
  []
}

pub live coverage = Coverage.of(@respondents)
pub live wordings = count_wordings(@respondents)
pub live clusters = propose(@wordings, editing.book.recipe)
pub live matches = match_rows(@wordings, editing.book)
pub live offered = offers(@clusters, editing.book.with_held(editing.unticks.phrases))
pub live categories = editing.book.categories()
