// The life of an untick, from the click that makes it to whatever ends it. None of this is saved.
import ./codebook { Codebook }
import ./fitting { fitted_phrases }
import ./rule { Rule }
import ./tidying { Tidier }

pub type Unticks {
  // The phrases that are unticked in clusters that haven't been named.
  pub readonly phrases: Set<Text>,
  // What was unticked when the codebook last changed. It's kept from being matched to what was
  // coded then, which would take it off its card. This lags, so a tick alone never lets a typo in.
  shielded: Set<Text>,
}

// There are none at first, or once another wave or another codebook has been opened.
pub fn Unticks.new() -> Unticks { Unticks { phrases: Set(), shielded: Set() } }

// An untick begins with a click, or with the Undo of the change that ended it.
pub fn Unticks.begin(edit self, phrases: Set<Text>) { @phrases.add_all(phrases) }

// It ends with a tick, with the naming of its cluster, or with the Redo of the change that ended
// it.
pub fn Unticks.end(edit self, phrases: Set<Text>) { @phrases.remove_all(phrases) }

// The shield catches up whenever the codebook changes, here or in another tab.
pub fn Unticks.catch_up(edit self) { @shielded = @phrases }

// But a change of rules alone lets go of nothing, or adding a rule and removing it could let a typo
// in. The control that was used doesn't say whether it's such a change. A category may have only
// rules, a file may differ only in them, and the Redo of a rule may bring back a decision too.
pub fn Unticks.follow_change(edit self, was: Codebook, now: Codebook) {
  if now.differs_only_in_rules(was) { @shielded.add_all(@phrases) } else { @catch_up() }
}

// What a Redo would code although it has been unticked since the Undo.
pub fn Unticks.coded_by_redo(self, was: Codebook, redone: Codebook) -> Set<Text> {
  @phrases.filter(phrase => redone.decisions.has(phrase) and not was.decisions.has(phrase))
}

// The phrases that the wave is coded as if they were held. One that a rule fits goes by its tick at
// once, with no lag, so that what it gets never depends on when the rule was saved.
pub fn Unticks.held_for_now(self, rules: [Rule], tidier: Tidier) -> Set<Text> {
  fitted = fitted_phrases(@shielded.union(@phrases), rules, tidier)
  @shielded.difference(fitted).union(@phrases.intersection(fitted))
}

// What would be held for now, if these rules were saved in the place of the codebook's.
pub fn Unticks.held_once_saved(self, rules: [Rule], tidier: Tidier) -> Set<Text> {
  Unticks { ..self, shielded: @shielded.union(@phrases) }.held_for_now(rules, tidier)
}
