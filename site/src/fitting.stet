// Which keyword rules fit a spelling, and which of those give way.
import unicode
import ./rule { Rule }
import ./tidying { Tidier }

// A rule as the steps leave it.
pub data Keywords { words: Set<Text>, exceptions: Set<Text>, category: Text }

pub fn Keywords.of(rule: Rule, tidier: Tidier) -> Keywords {
  claim result.category == rule.category

  Keywords {
    words: words_in(tidier.spelling(rule.words)),
    exceptions: words_in(tidier.spelling(rule.exceptions)),
    category: rule.category,
  }
}

pub fn words_in(spelling: Str) -> Set<Text> {
  Set.of(unicode.words(spelling).map(word => Text(word)))
}

// Those of the phrases that some rule fits.
pub fn fitted_phrases(phrases: Set<Text>, rules: [Rule], tidier: Tidier) -> Set<Text> {
  if phrases.is_empty() { return Set() }
  tidied = rules.map(rule => Keywords.of(rule, tidier))
  phrases.filter(phrase => {
    words = words_in(tidier.spelling(phrase))
    tidied.any(rule => rule.fits(words))
  })
}

pub fn Keywords.fits(self, words: Set<Text>) -> Bool {
  claim result
    == ((every word in @words { words.has(word) })
      and every word in @exceptions { not words.has(word) })

  words.has_all(@words) and not words.has_any(@exceptions)
}

fn Keywords.gives_way_to(self, other: Keywords) -> Bool {
  claim result
    == ((every word in @words { other.words.has(word) })
      and any word in other.words { not @words.has(word) })

  other.words.has_all(@words) and not @words.has_all(other.words)
}

// Whether the rule fits, and doesn't give way to another that fits. Their order plays no part.
pub spec fn Keywords.stands(self, rules: [Keywords], spelling: Str) -> Bool {
  opaque

  @fits(words_in(spelling)) and every other in rules {
    not (other.fits(words_in(spelling)) and @gives_way_to(other))
  }
}

pub spec fn are_standing(positions: [Int], rules: [Keywords], spelling: Str) -> Bool {
  (every at in positions { 0 <= at < rules.size and rules[at].stands(rules, spelling) })
    and every at, rule in rules {
      if rule.stands(rules, spelling) { positions.has(at) }
    }
}

// The positions of the rules that stand.
pub fn standing_rules(rules: [Keywords], spelling: Str) -> List<Int> {
  claim are_standing(result, rules, spelling)

  words = words_in(spelling)
  var fitting = List<Int>()
  for at, rule in rules {
    invariant every done in fitting { 0 <= done < at and rules[done].fits(words) }
    invariant every done in 0..at { not rules[done].fits(words) or fitting.has(done) }

    if rule.fits(words) { fitting.push(at) }
  }

  fitting.filter(at => not fitting.any(other => rules[at].gives_way_to(rules[other])))
}
