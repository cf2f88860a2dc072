// The third pass over a wave. It gives the keyword rules their say, once typos have had theirs.
import ./fitting { Keywords, are_standing, standing_rules }
import ./matching { Matcher, Mention, Verdict }
import ./pieces { pieces_in }
import ./respondent { Respondent, mentions_spelled }
import ./rule { Rule }

// `exempt` has the spellings in which rules take no part, since a person has coded or held them.
pub data Ruler { rules: List<Keywords>, exempt: Set<Text> }

// Whether the exempt spellings are just those that are held or decided.
pub spec fn Ruler.spares_hand_work(self, matcher: Matcher) -> Bool {
  every spelling: Text {
    @exempt.has(spelling)
      == (matcher.held_spellings.has(spelling)
        or any category: Text { matcher.has_example(spelling, category) })
  }
}

pub fn Ruler.new(rules: [Rule], matcher: Matcher) -> Ruler {
  claim result.rules.size == rules.size and every at, rule in rules {
    identical(result.rules[at], Keywords.of(rule, matcher.tidier))
      and result.rules[at].category == rule.category
  }

  claim result.spares_hand_work(matcher)

  decided = Set.of(matcher.decided_spellings().map(example => example.0))
  Ruler {
    rules: rules.map(rule => Keywords.of(rule, matcher.tidier)),
    exempt: decided.union(matcher.held_spellings),
  }
}

// Whether a rule for this category takes part, fits and doesn't give way.
pub spec fn Ruler.proposes(self, spelling: Str, category: Str) -> Bool {
  not @exempt.has(spelling)
    and any rule in @rules { rule.category == category and rule.stands(@rules, spelling) }
}

pub spec fn Ruler.has_a_say(self, spelling: Str) -> Bool {
  any category: Text { @proposes(spelling, category) }
}

// What a verdict has to be, given the mention as it would be if there were no rules. It names just
// the categories of the rules and the typos, and is a tie if there are two.
pub spec fn Ruler.is_verdict_with_rules(self, unruled: Mention, verdict: Verdict) -> Bool {
  if unruled.verdict is :by_hand(_) or not @has_a_say(unruled.spelling) {
    return identical(verdict, unruled.verdict)
  }

  is_well_formed = match verdict {
    :by_rule(_, positions) => are_standing(positions, @rules, unruled.spelling)
    :tied(rivals) => any rival in rivals { rival != rivals[0] }
    else => false
  }

  is_well_formed and every category: Text {
    verdict.names(category)
      == (@proposes(unruled.spelling, category) or unruled.verdict.names(category))
  }
}

// Whether the rules have had their say in each of her mentions, and nothing else has changed.
pub spec fn Ruler.differs_only_by_rules(self, now: Respondent, was: Respondent) -> Bool {
  claim if result { pieces_in(now.mentions) == pieces_in(was.mentions) }
  claim if result {
    every mention in was.mentions {
      mention.verdict is not :by_hand(_) or now.mentions.has(mention)
    }
  }

  now.id == was.id
    and identical(now.answers, was.answers)
    and now.mentions.size == was.mentions.size
    and every at in 0..was.mentions.size {
      now.mentions[at].phrase == was.mentions[at].phrase
        and now.mentions[at].spelling == was.mentions[at].spelling
        and @is_verdict_with_rules(was.mentions[at], now.mentions[at].verdict)
    }
}

spec fn Ruler.agrees_with(self, known: Map<Text, List<Int>>) -> Bool {
  every spelling, positions in known { are_standing(positions, @rules, spelling) }
}

// The mention has the verdict that it would get if there were no rules. Most spellings come many
// times, so `known` keeps the rules that stand for each.
pub fn Ruler.verdict(self, mention: Mention, edit known: Map<Text, List<Int>>) -> Verdict {
  proved require @agrees_with(known)
  claim @agrees_with(known) and @is_verdict_with_rules(mention, result)

  spelling = mention.spelling
  if mention.verdict is :by_hand(_) or @exempt.has(spelling) { return mention.verdict }
  if not known.has(spelling) { known[spelling] = standing_rules(@rules, spelling) }
  standing = known[spelling]
  if standing.is_empty() { return mention.verdict }
  categories = standing.map(at => @rules[at].category) + mention.verdict.candidates()
  prove every category: Text {
    categories.has(category) == (@proposes(spelling, category) or mention.verdict.names(category))
  }

  if categories.all(other => other == categories[0]) { return :by_rule(categories[0], standing) }
  rivals = Set.of(categories).into_list().sorted()
  prove every category: Text { rivals.has(category) == categories.has(category) }
  :tied(rivals)
}

fn Ruler.judge(self, edit respondent: Respondent, edit known: Map<Text, List<Int>>) {
  proved require @agrees_with(known)
  claim @agrees_with(known) and @differs_only_by_rules(respondent, old respondent)

  for edit mention in respondent.mentions { mention.verdict = @verdict(mention, edit known) }
}

pub fn Ruler.apply(self, take coded: List<Respondent>) -> List<Respondent> {
  claim result.size == (old coded).size
    and every i in 0..result.size { @differs_only_by_rules(result[i], (old coded)[i]) }

  claim every spelling: Text {
    mentions_spelled(spelling, result) == mentions_spelled(spelling, old coded)
  }

  if @rules.is_empty() { return coded }
  var known = Map<Text, List<Int>>()
  for edit respondent in coded { @judge(edit respondent, edit known) }
  coded
}
