// All that a person has decided. Decisions are kept by the text that was typed, and never by a
// spelling or a cluster, so no step can change what they refer to.
import json { Json }
import unicode
import ./recipe { Recipe }
import ./rule { Rule }
import ./splitting { Splitter, rejoin_around }

pub data Codebook {
  recipe: Recipe,
  // The category that a person gave each phrase.
  decisions: Map<Text, Text>,
  // Phrases that a person has said mustn't be coded automatically.
  held: Set<Text> = Set(),
  // Answers that a person has coded a part of, cut around those parts.
  cuts: Map<Text, List<Text>> = Map(),
  rules: List<Rule> = [],
}

pub Codebook is Json

pub fn Codebook.new() -> Codebook { Codebook { recipe: Recipe {}, decisions: Map() } }

pub fn Codebook.splitter(self) -> Splitter {
  if @recipe.splits { Splitter(@recipe.separators, @recipe.never_split) } else { Splitter("", "") }
}

// An answer before any step has run. A part that has a decision is never split any further.
pub fn Codebook.parts(self, answer: Str) -> List<Text> { parts_in(@cuts, answer) }

fn parts_in(cuts: Map<Text, List<Text>>, answer: Str) -> List<Text> {
  cuts.get(answer) else [answer]
}

// Whether a person has unticked this phrase or sent it back, and hasn't coded it since.
pub spec fn Codebook.holds_back(self, phrase: Str) -> Bool {
  @held.has(phrase) and not @decisions.has(phrase)
}

// The same decisions, with these phrases held too.
pub fn Codebook.with_held(self, phrases: Set<Text>) -> Codebook {
  claim every phrase: Text {
    result.held.has(phrase) == (@held.has(phrase) or phrases.has(phrase))
  }

  claim identical(result, Codebook { ..self, held: result.held })

  var book = self
  book.held.add_all(phrases)
  book
}

// Gives each phrase its category, wherever the present steps find it in these answers. Those that
// were unticked mustn't follow the others in as near spellings.
pub fn Codebook.assign(
  edit self,
  choices: Map<Text, Text>,
  answers: Set<Text>,
  unticked: Set<Text> = Set(),
) {
  claim every phrase, category in choices { @decisions.get(phrase) == category }
  claim every answer in answers {
    (old self).is_cut_around(Set.of(choices.keys()), answer, @parts(answer))
  }

  // No earlier work is lost.
  claim every other: Text {
    choices.has(other) or @decisions.get(other) == old @decisions.get(other)
  }

  claim every answer: Text { (old self).keeps_hand_work(answer, @parts(answer)) }

  // An answer that has none of the phrases is left alone, and so is one that wasn't given.
  claim every answer: Text {
    (answers.has(answer) and (old self).would_cut(Set.of(choices.keys()), answer))
      or @parts(answer) == (old self).parts(answer)
  }

  // A hold ends only when its own phrase is coded.
  claim every phrase: Text {
    @holds_back(phrase)
      == (((old self).holds_back(phrase) or unticked.has(phrase)) and not @decisions.has(phrase))
  }

  claim identical(@recipe, old @recipe) and identical(@rules, old @rules)

  phrases = Set.of(choices.keys())
  @cuts = @cuts_around(phrases, answers)
  @held.add_all(unticked)
  @held.remove_all(phrases)
  set_all(edit @decisions, choices)
}

pub fn all_as(category: Str, phrases: [Text]) -> Map<Text, Text> {
  Map.of(phrases, phrase => (phrase, Text(category)))
}

// Whether `parts` has each of the phrases that the steps would split out of this answer.
pub spec fn Codebook.is_cut_around(self, phrases: Set<Text>, answer: Str, parts: [Text]) -> Bool {
  every part in @parts(answer) {
    @decisions.has(part) or every phrase in @splitter().split(part) {
      if phrases.has(phrase) { parts.has(phrase) }
    }
  }
}

// Whether the steps would split one of the phrases out of this answer.
pub spec fn Codebook.would_cut(self, phrases: Set<Text>, answer: Str) -> Bool {
  any part in @parts(answer) {
    not @decisions.has(part) and @splitter().finds_any(phrases, part)
  }
}

pub spec fn Codebook.keeps_hand_work(self, answer: Str, parts: [Text]) -> Bool {
  every part in @parts(answer) {
    if @decisions.has(part) { parts.has(part) }
  }
}

fn set_all(edit decisions: Map<Text, Text>, choices: Map<Text, Text>) {
  claim every phrase, category in choices { decisions.get(phrase) == category }
  claim every other: Text {
    choices.has(other) or decisions.get(other) == old decisions.get(other)
  }

  for phrase, category in choices { decisions[phrase] = category }
}

fn Codebook.cuts_around(self, phrases: Set<Text>, answers: Set<Text>) -> Map<Text, List<Text>> {
  claim every answer in answers { @is_cut_around(phrases, answer, parts_in(result, answer)) }
  claim every answer: Text { @keeps_hand_work(answer, parts_in(result, answer)) }
  claim every answer: Text {
    (answers.has(answer) and @would_cut(phrases, answer))
      or parts_in(result, answer) == @parts(answer)
  }

  splitter = @splitter()
  var cuts = @cuts
  for answer in answers {
    invariant every done in answers {
      _rest.has(done) or @is_cut_around(phrases, done, parts_in(cuts, done))
    }

    parts = @parts_around(phrases, answer, splitter)
    if parts != parts_in(cuts, answer) { cuts[answer] = parts }
  }

  cuts
}

fn Codebook.parts_around(self, phrases: Set<Text>, answer: Str, splitter: Splitter) -> List<Text> {
  proved require identical(splitter, @splitter())
  claim @is_cut_around(phrases, answer, result) and @keeps_hand_work(answer, result)
  claim @would_cut(phrases, answer) or result == @parts(answer)

  var parts = List<Text>()
  for part in @parts(answer) {
    if @decisions.has(part) {
      parts.push(part)
    } else {
      parts += splitter.cut_around(part, phrases)
    }
  }

  parts
}

// Takes the phrases out of their categories, and leaves them for a person to code.
pub fn Codebook.send_back(edit self, phrases: Set<Text>) {
  claim every phrase: Text {
    @decisions.get(phrase) == (if phrases.has(phrase) { none } else { old @decisions.get(phrase) })
  }

  claim every answer: Text { @has_cut_out(answer, (old self).parts(answer)) }
  claim every phrase: Text {
    @holds_back(phrase) == ((old self).holds_back(phrase) or phrases.has(phrase))
  }

  claim identical(@recipe, old @recipe) and identical(@rules, old @rules)

  @decisions.retain((phrase, _) => not phrases.has(phrase))
  @held.add_all(phrases)
  @drop_unused_cuts()
}

// If the new name is that of another category, this merges the two.
pub fn Codebook.rename(edit self, category: Str, new_name: Str) {
  claim every phrase, was in old @decisions {
    @decisions.get(phrase) == (if was == category { new_name } else { was })
  }

  claim every phrase: Text { @decisions.has(phrase) == old @decisions.has(phrase) }
  claim @rules.size == (old @rules).size and every at, was in old @rules {
    @rules[at] == (if was.category == category { Rule { ..was, category: new_name } } else { was })
  }

  claim identical(self, Codebook { ..old self, decisions: @decisions, rules: @rules })

  for _, edit name in @decisions {
    if name == category { name = new_name }
  }

  for edit rule in @rules {
    if rule.category == category { rule.category = new_name }
  }
}

pub fn Codebook.delete(edit self, category: Str) {
  claim every phrase, was in old @decisions {
    @decisions.get(phrase) == (if was == category { none } else { some(was) })
  }

  claim every answer: Text { @has_cut_out(answer, (old self).parts(answer)) }
  claim every phrase, _ in @decisions { old @decisions.has(phrase) }
  claim identical(@recipe, old @recipe)
  claim @rules == (old @rules).filter(rule => rule.category != category)

  // Just its own phrases become held, so none of them can be matched to another category.
  claim every phrase: Text {
    @holds_back(phrase) == ((old self).holds_back(phrase) or old @decisions.get(phrase) == category)
  }

  @send_back(Set.of(@decisions.keys().filter(phrase => @decisions.get(phrase) == category)))
  @rules.retain(rule => rule.category != category)
}

// Puts the rule in the place of the one that was edited. If there's none, it's added.
pub fn Codebook.save_rule(edit self, rule: Rule, edited: Rule? = none) {
  claim @rules.has(rule) and identical(self, Codebook { ..old self, rules: @rules })
  claim every other in old @rules { other == edited or @rules.has(other) }

  if @rules.find_last_where(other => other == edited) is some(at) {
    @rules[at] = rule
  } else {
    @rules.push(rule)
  }
}

// Of several that are the same, only the latest goes.
pub fn Codebook.remove_rule(edit self, rule: Rule) {
  claim identical(self, Codebook { ..old self, rules: @rules })
  claim every other in old @rules { other == rule or @rules.has(other) }

  if @rules.find_last_where(other => other == rule) is some(at) { @rules.remove(at) }
}

pub fn Codebook.differs_only_in_rules(self, other: Codebook) -> Bool {
  @rules != other.rules and self == Codebook { ..other, rules: @rules }
}

// The codebook is just as it was, and so is every result that's worked out from it.
pub proof fn removing_a_rule_undoes_adding_it(book: Codebook, rule: Rule) {
  claim identical(after_adding_and_removing(book, rule), book)
}

fn after_adding_and_removing(book: Codebook, rule: Rule) -> Codebook {
  var changed = book
  changed.save_rule(rule)
  changed.remove_rule(rule)
  changed
}

// Whether each of these earlier parts that still has a decision is still a part of the answer.
pub spec fn Codebook.has_cut_out(self, answer: Str, earlier: [Text]) -> Bool {
  every part in earlier {
    if @decisions.has(part) { @parts(answer).has(part) }
  }
}

// An answer stays cut only around the parts that still have a decision, and the rest of it follows
// the steps again.
fn Codebook.drop_unused_cuts(edit self) {
  claim every answer: Text { @has_cut_out(answer, (old self).parts(answer)) }
  claim identical(self, Codebook { ..old self, cuts: @cuts })

  decided = Set.of(@decisions.keys())
  @cuts.retain((_, parts) => parts.any(part => decided.has(part)))
  for answer, edit parts in @cuts { parts = rejoin_around(answer, parts, decided) }
}

pub spec fn Codebook.has_category(self, name: Str) -> Bool {
  (any _, category in @decisions { category == name })
    or any rule in @rules { rule.category == name }
}

pub fn Codebook.categories(self) -> List<Text> {
  claim every name: Text { result.has(name) == @has_category(name) }
  claim every name: Text { result.count_of(name) <= 1 }

  names = @decisions.values() + @rules.map(rule => rule.category)
  Set.of(names).into_list().sorted_by(name => unicode.name_key(name))
}

pub fn Codebook.has_work(self) -> Bool { not @decisions.is_empty() or not @rules.is_empty() }

pub fn Codebook.size_in_words(self) -> Text {
  phrases = @decisions.size.with_noun("phrase", "phrases")
  rules = if @rules.is_empty() { "" } else { " and {@rules.size.with_noun("rule", "rules")}" }
  "{phrases}{rules} in {@categories().size.with_noun("category", "categories")}"
}
