// The page's state: the waves and the codebook, which are saved, and all that follows from them.
import storage
import extra/undo { History }
import ./clusters { count_wordings, propose }
import ./codebook { Codebook, all_as, category_named }
import ./coding { code_wave }
import ./recipe { Recipe }
import ./report { match_rows }
import ./sample
import ./tally { Coverage }
import ./wave { Wave, unused_name }

const undo_steps = 100

live saved_waves = storage.slot("waves", List<Wave>())
live saved_choice = storage.slot("open wave", Text(""))

// Undo would erase what another tab has just done, so that tab's change clears the history.
live saved_book =
  storage.slot("codebook", Codebook(), area: :unsent, on.outside_change: forget_history())

pub var history = History<Codebook>.new(max_steps: undo_steps)

pub live waves = @saved_waves.value
pub live book = @saved_book.value
pub live recipe = @book.recipe

pub live wave: Wave? =
  @waves.first_where(wave => wave.name == @saved_choice.value) else @waves.last()

pub live respondents = if @wave is some(wave) { code_wave(wave, @book) } else { [] }
pub live coverage = Coverage.of(@respondents)
pub live wordings = count_wordings(@respondents)
pub live clusters = propose(@wordings, @book.recipe)
pub live matches = match_rows(@wordings, @book)
pub live categories = @book.categories()

// What the latest change did, if it was an assignment.
pub var news = ""

// Makes a change to the codebook, as one step to undo.
fn change(make_change: fn(edit Codebook)) {
  var changed = newest_book()
  @history.change(edit changed, make_change)
  save(changed)
}

// Another tab may have saved since this one last heard.
fn newest_book() -> Codebook {
  @saved_book.read_again()
  @book
}

pub fn undo() {
  var earlier = newest_book()
  if @history.undo(edit earlier) { save(earlier) }
}

pub fn redo() {
  var later = newest_book()
  if @history.redo(edit later) { save(later) }
}

fn save(changed: Codebook) {
  @saved_book.set(changed)
  @news = ""
}

fn forget_history() {
  @history.clear()
  @news = ""
}

pub fn change_recipe(make_change: fn(edit Recipe)) {
  was = newest_book()
  var now = copy was
  make_change(edit now.recipe)
  save_recipe(was, now)
}

fn save_recipe(take was: Codebook, now: Codebook) {
  // Changing a step leaves every decision, cut and hold as it was.
  proved require identical(now, Codebook { ..was, recipe: now.recipe })

  if now.recipe != was.recipe { @history.record(was) }
  save(now)
}

// Gives the phrases a category by hand.
pub fn assign(phrases: Set<Text>, name: Str, unticked: Set<Text> = Set()) {
  category = category_named(name, @categories)
  mentions = @wordings.filter(wording => phrases.has(wording.phrase)).sum(wording => wording.count)
  decide(all_as(category, phrases.keys()), unticked: unticked)
  @news = "Coded {mentions.with_noun("mention", "mentions")} as {category}."
}

pub fn decide(choices: Map<Text, Text>, unticked: Set<Text> = Set()) {
  answers = @wave?.distinct_answers() else Set()
  change(book => book.assign(choices, answers, unticked: unticked))
}

pub fn send_back(phrases: Set<Text>) { change(book => book.send_back(phrases)) }

pub fn rename_category(category: Str, typed: Str) {
  new_name = category_named(typed, @categories.filter(other => other != category))
  change(book => book.rename(category, new_name))
}

pub fn delete_category(category: Str) { change(book => book.delete(category)) }

pub fn replace_codebook(opened: Codebook) { change(book => book = opened) }

pub fn add_wave(name: Str, respondents: Map<Text, List<Text>>) {
  added = @saved_waves.change(waves => {
    unused = unused_name(name, waves)
    waves.push(Wave { name: unused, respondents })
    unused
  })

  open_wave(added)
}

pub fn add_sample_wave() {
  number = @waves.size + 1
  add_wave("Sample wave {number}", sample.survey(number))
}

pub fn open_wave(name: Str) {
  @saved_choice.set(name)
  @news = ""
}

pub fn remove_wave(name: Str) {
  @saved_waves.change(waves => waves.retain(wave => wave.name != name))

  // This is how a person makes room, so what didn't fit before may fit now.
  if @saved_book.has_failed { @saved_book.set(newest_book()) }
  if @saved_choice.has_failed { @saved_choice.set(copy @saved_choice.value) }
}

pub fn erase_everything() {
  @saved_waves.set([])
  save(Codebook())
  forget_history()
}
