// Once a click has coded or removed something, the rest of a double click would land on whatever
// came next, which she hasn't seen. So it's dropped, wherever it lands.
import browser

// How many times this tab has coded, added or removed something. Undo, Redo and the steps don't
// count, since quick clicks on those are meant.
var edits = 0

pub fn count_edit() { @edits += 1 }

// A browser may not count a finger's taps. Stet drops a quick second one if it lands on a new
// control, so a button that stays in its place for the next thing has this in its key.
pub live fresh_key = @edits

pub view DoubleClickGuard() {
  var edits_at_first_press = 0

  fn drop_if_repeat(press: MouseEvent) {
    if press.detail > 1 and @edits != @edits_at_first_press {
      press.prevent_default()
      press.stop_propagation()
    }
  }

  // The button's going down is dropped too, since that would take the focus from the next card.
  fn go_down(press: MouseEvent) {
    if press.detail == 1 { @edits_at_first_press = @edits }
    drop_if_repeat(press)
  }

  task listen {
    window.on_mousedown(press => go_down(press), capture: true)
    window.on_click(press => drop_if_repeat(press), capture: true)
  }
}
