// Which keyword rules fit a spelling, and which of those give way.
import unicode
import ./rule { Rule }
import ./tidying { Tidier }

// A rule as the steps leave it.
pub data Keywords { words: Set<Text>, exceptions: Set<Text>, category: Text }

pub fn Keywords.of(rule: Rule, tidier: Tidier) -> Keywords {
  Keywords {
    words: words_in(tidier.spelling(rule.words)),
    exceptions: words_in(tidier.spelling(rule.exceptions)),
    category: rule.category,
  }
}

pub fn words_in(spelling: Str) -> Set<Text> {
  Set.of(unicode.words(spelling).map(word => Text(word)))
}

// Those of the phrases that some rule fits.
pub fn fitted_phrases(phrases: Set<Text>, rules: [Rule], tidier: Tidier) -> Set<Text> {
  if phrases.is_empty() { return Set() }
  tidied = rules.map(rule => Keywords.of(rule, tidier))
  phrases.filter(phrase => {
    words = words_in(tidier.spelling(phrase))
    tidied.any(rule => rule.fits(words))
  })
}

pub fn Keywords.fits(self, words: Set<Text>) -> Bool {
  words.has_all(@words) and not words.has_any(@exceptions)
}

fn Keywords.gives_way_to(self, other: Keywords) -> Bool {
  other.words.has_all(@words) and not @words.has_all(other.words)
}

// The positions of the rules that fit, and don't give way to another that fits.
pub fn standing_rules(rules: [Keywords], spelling: Str) -> List<Int> {
  words = words_in(spelling)
  var fitting = List<Int>()
  for at, rule in rules {
    if rule.fits(words) { fitting.push(at) }
  }

  fitting.filter(at => not fitting.any(other => rules[at].gives_way_to(rules[other])))
}
