// The codebook as it stands, and how a change to it is saved and undone.
import storage
import extra/undo { History }
import ./codebook { Codebook }
import ./double_click
import ./recipe { Recipe }
import ./saved_waves
import ./saving { saved_value }
import ./unticks { Unticks }

const undo_steps = 100

// Undo would erase what another tab has just done, so that tab's change clears the history.
live book_slot = storage.slot(
  "codebook",
  Codebook(),
  area: :unsent,
  shows_notice: false,
  on.outside_change: forget_history(),
)

live saved_book = saved_value(@book_slot, "codebook", Codebook(), "the codebook", area: :unsent)

pub live book = @saved_book.value
pub live recipe = @book.recipe
pub live unsaved = @saved_book.unsaved

// A codebook, and the unticks that ended with the change that made it, which Undo brings back.
pub data Version { book: Codebook, ended_unticks: Set<Text> }

pub var history = History<Version>.new(max_steps: undo_steps)
var ended_by_latest_step = Set<Text>()

pub var unticks = Unticks()

// What the latest change did, if it was an assignment.
pub var news = ""

pub fn set_news(text: Str) { @news = text }

pub fn set_ticked(phrases: Set<Text>, is_ticked: Bool) {
  if is_ticked { @unticks.end(phrases) } else { @unticks.begin(phrases) }
}

pub fn forget_unticks() { @unticks = Unticks() }

task leave_unticks_behind {
  restart on saved_waves.open_wave?.name

  forget_unticks()
}

// Makes a change to the codebook, as one step to undo.
pub fn change(make_change: fn(edit Codebook), ending_unticks: Set<Text> = Set()) {
  was = newest_book()
  var now = copy was
  make_change(edit now)
  if now != was { record(was, ending_unticks) }
  @unticks.end(ending_unticks)
  double_click.count_edit()
  save(now)
}

pub fn change_recipe(make_change: fn(edit Recipe)) {
  was = newest_book()
  var now = copy was
  make_change(edit now.recipe)
  save_recipe(was, now)
}

fn save_recipe(take was: Codebook, now: Codebook) {
  // Changing a step leaves every decision, cut and hold as it was.
  proved require identical(now, Codebook { ..was, recipe: now.recipe })

  if now.recipe != was.recipe { record(was, Set()) }
  save(now)
}

// A cluster whose naming is undone comes back with the ticks that it had.
pub fn undo() {
  var earlier = newest_version()
  if not @history.undo(edit earlier) { return }
  @unticks.begin(@ended_by_latest_step)
  @ended_by_latest_step = earlier.ended_unticks
  save(earlier.book)
}

// What has been unticked since the Undo is left out, as it would be if its cluster were named now.
pub fn redo() {
  var later = newest_version()
  if not @history.redo(edit later) { return }
  @ended_by_latest_step = later.ended_unticks
  @unticks.end(later.ended_unticks)
  left_out = @unticks.coded_by_redo(@book, later.book)
  if not left_out.is_empty() { later.book.send_back(left_out) }
  save(later.book)
}

// Another tab may have saved since this one last heard.
fn newest_book() -> Codebook {
  @saved_book.read_again()
  @book
}

fn newest_version() -> Version {
  Version { book: newest_book(), ended_unticks: @ended_by_latest_step }
}

fn record(take was: Codebook, ending_unticks: Set<Text>) {
  @history.record(Version { book: was, ended_unticks: @ended_by_latest_step })
  @ended_by_latest_step = ending_unticks
}

fn save(changed: Codebook) {
  @unticks.follow_change(@book, changed)
  @saved_book.change(book => book = changed)
  @news = ""
}

pub fn save_again() { @saved_book.do(:save_again) }

pub fn erase() {
  @saved_book.do(:erase)
  double_click.count_edit()
  forget_history()
}

fn forget_history() {
  @history.clear()
  @unticks.catch_up()
  @news = ""
}
