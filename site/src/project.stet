// The page's state: the waves and the codebook, which are saved, and all that follows from them.
import storage
import extra/undo { History }
import ./category_names { category_named }
import ./clusters { Group, phrases_of, propose }
import ./codebook { Codebook, all_as }
import ./coding { code_wave }
import ./double_click
import ./offers { offers }
import ./phrase_lists { match_rows }
import ./recipe { Recipe }
import ./rule { Rule }
import ./sample
import ./saved_waves
import ./saving { saved_value }
import ./tally { Coverage }
import ./tidying { Tidier }
import ./unticks { Unticks }
import ./wordings { count_wordings }

const undo_steps = 100

// Undo would erase what another tab has just done, so that tab's change clears the history.
live book_slot = storage.slot(
  "codebook",
  Codebook(),
  area: :unsent,
  shows_notice: false,
  on.outside_change: forget_history(),
)

live saved_book = saved_value(@book_slot, "codebook", Codebook(), "the codebook", area: :unsent)

pub live unsaved = @saved_book.unsaved + saved_waves.unsaved

// A codebook, and the unticks that ended with the change that made it.
pub data Version { book: Codebook, ended_unticks: Set<Text> }

pub var history = History<Version>.new(max_steps: undo_steps)
var ended_unticks = Set<Text>()
var unticks = Unticks()

pub live book = @saved_book.value
pub live recipe = @book.recipe

live held_for_now = @unticks.held_for_now(@book.rules, Tidier(@recipe))

pub fn held_once_saved(rules: [Rule]) -> Set<Text> {
  @unticks.held_once_saved(rules, Tidier(@recipe))
}

pub live respondents = if saved_waves.open_wave is some(wave) {
  code_wave(wave, @book.with_held(@held_for_now))
} else {
  []
}

pub live coverage = Coverage.of(@respondents)
pub live wordings = count_wordings(@respondents)
pub live clusters = propose(@wordings, @book.recipe)
pub live matches = match_rows(@wordings, @book)
pub live offered = offers(@clusters, @book.with_held(@unticks.phrases))
pub live categories = @book.categories()

// What the latest change did, if it was an assignment.
pub var news = ""

pub fn is_ticked(group: Group) -> Bool {
  not group.wordings.any(wording => @unticks.phrases.has(wording.phrase))
}

pub fn set_ticked(group: Group, is_wanted: Bool) {
  phrases = phrases_of([group])
  if is_wanted { @unticks.end(phrases) } else { @unticks.begin(phrases) }
}

task forget_unticks {
  restart on saved_waves.open_wave?.name

  @unticks = Unticks()
}

// Makes a change to the codebook, as one step to undo.
fn change(make_change: fn(edit Codebook), ending_unticks: Set<Text> = Set()) {
  was = newest_book()
  var now = copy was
  make_change(edit now)
  if now != was { record(was, ending_unticks) }
  @unticks.end(ending_unticks)
  double_click.count_edit()
  save(now)
}

fn record(take was: Codebook, ending_unticks: Set<Text>) {
  @history.record(Version { book: was, ended_unticks: @ended_unticks })
  @ended_unticks = ending_unticks
}

// Another tab may have saved since this one last heard.
fn newest_book() -> Codebook {
  @saved_book.read_again()
  @book
}

// A cluster whose naming is undone comes back with the ticks that it had.
pub fn undo() {
  var earlier = Version { book: newest_book(), ended_unticks: @ended_unticks }
  if not @history.undo(edit earlier) { return }
  @unticks.begin(@ended_unticks)
  @ended_unticks = earlier.ended_unticks
  save(earlier.book)
}

// What has been unticked since the Undo is left out, as it would be if its cluster were named now.
pub fn redo() {
  var later = Version { book: newest_book(), ended_unticks: @ended_unticks }
  if not @history.redo(edit later) { return }
  @ended_unticks = later.ended_unticks
  @unticks.end(@ended_unticks)
  left_out = @unticks.coded_by_redo(@book, later.book)
  if not left_out.is_empty() { later.book.send_back(left_out) }
  save(later.book)
}

fn save(changed: Codebook) {
  @unticks.follow_change(@book, changed)
  @saved_book.change(book => book = changed)
  @news = ""
}

fn forget_history() {
  @history.clear()
  @unticks.catch_up()
  @news = ""
}

pub fn change_recipe(make_change: fn(edit Recipe)) {
  was = newest_book()
  var now = copy was
  make_change(edit now.recipe)
  save_recipe(was, now)
}

fn save_recipe(take was: Codebook, now: Codebook) {
  // Changing a step leaves every decision, cut and hold as it was.
  proved require identical(now, Codebook { ..was, recipe: now.recipe })

  if now.recipe != was.recipe { record(was, Set()) }
  save(now)
}

// Gives the phrases a category by hand.
pub fn assign(phrases: Set<Text>, name: Str, left_out: Set<Text> = Set()) {
  category = category_named(name, @categories)
  mentions = @wordings.filter(wording => phrases.has(wording.phrase)).sum(wording => wording.count)
  decide(all_as(category, phrases.keys()), left_out: left_out)
  @news = "Coded {mentions.with_noun("mention", "mentions")} as {category}."
}

pub fn decide(choices: Map<Text, Text>, left_out: Set<Text> = Set()) {
  answers = saved_waves.open_wave?.distinct_answers() else Set()
  change(book => book.assign(choices, answers, unticked: left_out), ending_unticks: left_out)
}

pub fn send_back(phrases: Set<Text>) { change(book => book.send_back(phrases)) }

pub fn rename_category(category: Str, typed: Str) {
  new_name = category_named(typed, @categories.filter(other => other != category))
  change(book => book.rename(category, new_name))
}

pub fn delete_category(category: Str) { change(book => book.delete(category)) }

pub fn save_rule(rule: Rule, edited: Rule?) { change(book => book.save_rule(rule, edited: edited)) }

pub fn remove_rule(rule: Rule) { change(book => book.remove_rule(rule)) }

pub fn replace_codebook(opened: Codebook) {
  change(book => book = opened, ending_unticks: copy @unticks.phrases)
  @unticks = Unticks()
}

pub fn add_wave(name: Str, respondents: Map<Text, List<Text>>) {
  open_wave(saved_waves.add(name, respondents))
}

pub fn add_sample_wave() {
  number = saved_waves.waves.size + 1
  add_wave("Sample wave {number}", sample.survey(number))
}

pub fn open_wave(name: Str) {
  saved_waves.choose(name)
  @news = ""
}

pub fn remove_wave(name: Str) {
  saved_waves.remove(name)

  // This is how a person makes room, so what didn't fit before may fit now.
  save_again()
}

// The codebook comes first, so that it has the first call on any room.
pub fn save_again() {
  @saved_book.do(:save_again)
  saved_waves.do_to_each(:save_again)
}

// The waves go first, which makes room to write the rest.
pub fn erase_everything() {
  saved_waves.do_to_each(:erase)
  @saved_book.do(:erase)
  double_click.count_edit()
  forget_history()
}
