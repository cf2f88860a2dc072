// Gives the keyword rules their say, once typos have had theirs.
import ./coding { Respondent }
import ./fitting { Keywords, standing_rules }
import ./matching { Matcher, Mention, Verdict }
import ./rule { Rule }

// `exempt` has the spellings in which rules take no part, since a person has coded or held them.
pub data Ruler { rules: List<Keywords>, exempt: Set<Text> }

pub fn Ruler.new(rules: [Rule], matcher: Matcher) -> Ruler {
  decided = Set.of(matcher.decided_spellings().map(example => example.0))
  Ruler {
    rules: rules.map(rule => Keywords.of(rule, matcher.tidier)),
    exempt: decided.union(matcher.held_spellings),
  }
}

// The mention has the verdict that it would get if there were no rules. Most spellings come many
// times, so `known` keeps the rules that stand for each.
pub fn Ruler.verdict(self, mention: Mention, edit known: Map<Text, List<Int>>) -> Verdict {
  spelling = mention.spelling
  if @exempt.has(spelling) { return mention.verdict }
  if not known.has(spelling) { known[spelling] = standing_rules(@rules, spelling) }
  standing = known[spelling]
  if standing.is_empty() { return mention.verdict }
  categories = standing.map(at => @rules[at].category) + mention.verdict.candidates()
  if categories.all(other => other == categories[0]) { return :by_rule(categories[0], standing) }
  :tied(Set.of(categories).into_list().sorted())
}

pub fn with_rules(
  take coded: List<Respondent>,
  rules: [Rule],
  matcher: Matcher,
) -> List<Respondent> {
  if rules.is_empty() { return coded }
  ruler = Ruler(rules, matcher)
  var known = Map<Text, List<Int>>()
  for edit respondent in coded {
    for edit mention in respondent.mentions { mention.verdict = ruler.verdict(mention, edit known) }
  }

  coded
}
