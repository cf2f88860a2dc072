// Gives the keyword rules their say, once typos have had theirs.
import ./coding { Respondent }
import ./fitting { Keywords, standing_rules }
import ./matching { Matcher, Mention, Verdict }
import ./rule { Rule }

// `exempt` has the spellings in which rules take no part, since a person has coded or held them.
pub data Ruler { rules: List<Keywords>, exempt: Set<Text> }

pub fn Ruler.new(rules: [Rule], matcher: Matcher) -> Ruler {
  decided = Set.of(matcher.decided_spellings().map(example => example.0))
  Ruler {
    rules: rules.map(rule => Keywords.of(rule, matcher.tidier)),
    exempt: decided.union(matcher.held_spellings),
  }
}

// The mention has the verdict that it would get if there were no rules.
pub fn Ruler.verdict(self, mention: Mention) -> Verdict {
  if @exempt.has(mention.spelling) { return mention.verdict }
  standing = standing_rules(@rules, mention.spelling)
  if standing.is_empty() { return mention.verdict }
  categories = Set.of(mention.verdict.candidates() + standing.map(at => @rules[at].category))
  if categories.size > 1 { return :tied(categories.keys().sorted()) }
  :by_rule(categories.key_at(0), standing)
}

pub fn with_rules(
  take coded: List<Respondent>,
  rules: [Rule],
  matcher: Matcher,
) -> List<Respondent> {
  if rules.is_empty() { return coded }
  ruler = Ruler(rules, matcher)
  for edit respondent in coded {
    for edit mention in respondent.mentions { mention.verdict = ruler.verdict(mention) }
  }

  coded
}
