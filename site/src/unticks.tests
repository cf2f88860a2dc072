import ./helpers { book_of, rule_for }

fn banker() -> Set<Text> { Set.of(["banker"]) }

fn held(unticks: Unticks, rules: List<Rule> = []) -> List<Text> {
  unticks.held_for_now(rules, Tidier(Codebook().recipe)).keys()
}

test "an untick is held from the next change of the codebook until the one after its tick" {
  (empty, coded) = (Codebook(), book_of([("tanker", "Tanker")]))
  var unticks = Unticks()
  unticks.begin(banker())
  expect held(unticks).is_empty()
  unticks.follow_change(empty, coded)
  unticks.end(banker())
  expect held(unticks) == ["banker"]
  ruled = Codebook { ..coded, rules: [rule_for("zebra", "Zoo")] }
  unticks.follow_change(coded, ruled)
  expect held(unticks) == ["banker"]
  unticks.follow_change(ruled, empty)
  expect held(unticks).is_empty()
}

test "a phrase that a rule fits is held for just as long as it's unticked" {
  rules: List<Rule> = [rule_for("banker", "Finance")]
  var unticks = Unticks()
  unticks.begin(banker())
  expect held(unticks, rules: rules) == ["banker"]
  unticks.catch_up()
  unticks.end(banker())
  expect held(unticks, rules: rules).is_empty() and held(unticks) == ["banker"]
}
