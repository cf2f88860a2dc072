import widgets/dialog
import widgets/shortcuts { Command }
import widgets/toasts
import widgets/tooltips
import ./project
import ./top_bar { TopBar }
import ./welcome { Welcome }
import ./workspace { Workspace }

type Shortcut = undo | redo

const commands = [
  Command { id: Shortcut.undo, label: "Undo", keys: "mod+z" },
  Command { id: Shortcut.redo, label: "Redo", keys: "mod+shift+z" },
]

view Page() {
  var listener = shortcuts.Listener()

  fn press(key: KeyEvent) {
    shortcut = @listener.press(key, commands) else return
    match shortcut {
      :undo => project.undo()
      :redo => project.redo()
    }
  }

  <div on.keydown={press(event)}>
    <TopBar/>
    if project.wave is some(wave) { <Workspace wave={wave}/> } else { <Welcome/> }
    <dialog.ConfirmDialog/>
    <toasts.ToastList/>
    <tooltips.Tooltips/>
  </div>
}
