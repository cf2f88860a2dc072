// Saves a value in the browser, and knows why its latest changes aren't saved, if they aren't.
import json { Json }
import page { StorageArea }
import storage

// A tab is overtaken when another saves a value to which this one has unsaved changes.
pub type Standing = saved | no_room | overtaken

// A value with unsaved changes, by the name that the notice gives it, and why.
pub data Unsaved { name: Text, standing: Standing }

// What's done to every saved value in turn.
pub type Chore = save_again | erase

// `key`, `default` and `area` are the slot's own. The slot is made by the caller, since Stet checks
// what a slot holds only if it's given its key directly.
pub helper saved_value<T: Json + Copy + Owned + Equal>(
  slot: storage.slot<T>,
  key: Str,
  default: T,
  name: Str,
  area: StorageArea = :local,
) {
  live other_tabs = storage.watch(key, on.outside_change: look_again())

  // While saves are failing, this is the saved text that the unsaved changes began from.
  var base: Text? = none
  var was_failing = false

  var standing = Standing.saved

  pub live value = slot.value

  // It's empty while this value is saved.
  pub live unsaved: List<Unsaved> = if @standing == :saved {
    []
  } else {
    [Unsaved { name, standing: @standing }]
  }

  pub fn read_again() { slot.read_again() }

  // If this tab is overtaken, the slot makes the change and refuses to save it.
  pub fn change<R: Owned>(make_change: pure fn(edit T) -> R) -> R {
    outcome = slot.change(make_change)
    look_again()
    outcome
  }

  // Saves this in the place of whatever is there, even if this tab has never seen that.
  pub fn overwrite(new_value: T) {
    slot.set(new_value)
    look_again()
  }

  pub fn do(chore: Chore) {
    match chore {
      :save_again => if slot.has_failed {
        change(_ => {})
      }
      :erase => overwrite(default)
    }
  }

  fn look_again() {
    stored = if slot.has_failed { Storage.get(area, key) } else { none }
    if not (@was_failing and slot.has_failed) { @base = stored }
    @was_failing = slot.has_failed

    // The default needs no saving, since it's what an empty storage gives.
    @standing = if not slot.has_failed or (stored is none and @value == default) {
      :saved
    } else if stored == @base {
      :no_room
    } else {
      :overtaken
    }
  }
}
