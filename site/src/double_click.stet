// Once a click has coded or removed something, the rest of a double click would land on whatever
// came next, which she hasn't seen. So it's dropped, wherever it lands.
//
// A browser may not count a finger's taps. Stet drops a quick second one if it lands on a new
// control, so a button that stays for the next thing has `project.edits` in its key.
import browser
import ./project

pub view DoubleClickGuard() {
  var edits_at_first_press = 0

  fn drop_if_repeat(press: MouseEvent) {
    if press.detail > 1 and project.edits != @edits_at_first_press {
      press.prevent_default()
      press.stop_propagation()
    }
  }

  // The button's going down is dropped too, since that would take the focus from the next card.
  fn go_down(press: MouseEvent) {
    if press.detail == 1 { @edits_at_first_press = project.edits }
    drop_if_repeat(press)
  }

  task listen {
    window.on_mousedown(press => go_down(press), capture: true)
    window.on_click(press => drop_if_repeat(press), capture: true)
  }
}
