// What a person can do to her project, which is its codebook and its waves.
import ./category_names { category_named }
import ./codebook { Codebook, all_as }
import ./editing { change }
import ./results
import ./rule { Rule }
import ./sample
import ./saved_waves

pub live unsaved = editing.unsaved + saved_waves.unsaved

// Gives the phrases a category by hand. `unticked` has the rest of their cluster, which are held.
pub fn assign(phrases: Set<Text>, name: Str, unticked: Set<Text> = Set()) {
  category = category_named(name, results.categories)
  mentions =
    results.wordings.filter(wording => phrases.has(wording.phrase)).sum(wording => wording.count)
  decide(all_as(category, phrases.keys()), unticked: unticked)
  editing.set_news("Coded {mentions.with_noun("mention", "mentions")} as {category}.")
}

pub fn decide(choices: Map<Text, Text>, unticked: Set<Text> = Set()) {
  answers = saved_waves.open_wave?.distinct_answers() else Set()
  change(book => book.assign(choices, answers, unticked: unticked), ending_unticks: unticked)
}

pub fn send_back(phrases: Set<Text>) { change(book => book.send_back(phrases)) }

pub fn rename_category(category: Str, typed: Str) {
  new_name = category_named(typed, results.categories.filter(other => other != category))
  change(book => book.rename(category, new_name))
}

pub fn delete_category(category: Str) { change(book => book.delete(category)) }

pub fn save_rule(rule: Rule, edited: Rule?) { change(book => book.save_rule(rule, edited: edited)) }

pub fn remove_rule(rule: Rule) { change(book => book.remove_rule(rule)) }

pub fn replace_codebook(opened: Codebook) {
  change(book => book = opened, ending_unticks: copy editing.unticks.phrases)
  editing.forget_unticks()
}

pub fn add_wave(name: Str, respondents: Map<Text, List<Text>>) {
  choose_wave(saved_waves.add(name, respondents))
}

pub fn add_sample_wave() {
  number = saved_waves.waves.size + 1
  add_wave("Sample wave {number}", sample.survey(number))
}

pub fn choose_wave(name: Str) {
  saved_waves.choose(name)
  editing.set_news("")
}

pub fn remove_wave(name: Str) {
  saved_waves.remove(name)

  // This is how a person makes room, so what didn't fit before may fit now.
  save_again()
}

// The codebook comes first, so that it has the first call on any room.
pub fn save_again() {
  editing.save_again()
  saved_waves.do_to_each(:save_again)
}

// The waves go first, which makes room to write the rest.
pub fn erase_everything() {
  saved_waves.do_to_each(:erase)
  editing.erase()
}
