import icons { Icon }
import ./editing
import ./saved_waves
import ./wave_menu { WaveMenu }

pub view TopBar() {
  <header class="top-bar">
    <h1><Icon name={icons.tags}/>"Answer Coder"</h1>
    if saved_waves.open_wave is some(wave) {
      <WaveMenu open_name={wave.name}/>
      <button class="ghost end" disabled={not editing.history.can_undo()} on.click={editing.undo()}>
        <Icon name={icons.undo_2}/>"Undo"
      </button>
      <button class="ghost" disabled={not editing.history.can_redo()} on.click={editing.redo()}>
        <Icon name={icons.redo_2}/>"Redo"
      </button>
    }
  </header>
}
