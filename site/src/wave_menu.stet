// Switches between waves, and adds and removes them. They all share one codebook.
import icons { Icon }
import widgets/dialog
import widgets/menus
import ./paste_form { PasteForm }
import ./project
import ./saved_waves

pub view WaveMenu(open_name: Str) {
  var is_adding = false

  <menus.Menu class="wave-menu" aria-label="Waves: {open_name}">
    view label() {
      <span>{open_name}</span><Icon name={icons.chevron_down}/>
    }
    for wave in saved_waves.waves {
      <menus.RadioItem checked={wave.name == open_name} on.click={project.choose_wave(wave.name)}>
        {wave.name}
      </menus.RadioItem>
    }
    <hr/>
    <menus.MenuItem on.click={project.add_sample_wave()}>"Add a sample wave"</menus.MenuItem>
    <menus.MenuItem on.click={remove_wave(open_name)}>"Remove this wave…"</menus.MenuItem>
    <menus.MenuItem on.click={start_over()}>"Start over…"</menus.MenuItem>
  </menus.Menu>
  <button class="ghost" on.click={@is_adding = true}><Icon name={icons.plus}/>"Next wave"</button>
  if @is_adding {
    // A stray click outside mustn't throw away what's been pasted.
    <dialog.AlertDialog
      class="next-wave stack"
      aria-label="Add the next wave"
      on.close={@is_adding = false}
    >
      <div class="row">
        <h2>"Add the next wave"</h2>
        <button class="ghost icon end" aria-label="Close" on.click={@is_adding = false}>
          <Icon name={icons.x}/>
        </button>
      </div>
      <p class="muted">"Your codebook is applied to it, so you'll only have to name what's new."</p>
      <PasteForm takes_focus={true} on.done={@is_adding = false}/>
    </dialog.AlertDialog>
  }
}

action remove_wave(name: Text) {
  skip if running

  detail = "Its answers are erased from this browser, which can't be undone. The codebook stays."
  if await dialog.confirm(
    "Remove {name}?",
    detail: detail,
    accept: "Remove",
    is_destructive: true,
  ) {
    project.remove_wave(name)
  }
}

pub action start_over() {
  skip if running

  detail = "Every wave and the whole codebook are erased from this browser, which can't be undone."
  if await dialog.confirm(
    "Start over?",
    detail: detail,
    accept: "Erase everything",
    is_destructive: true,
  ) {
    project.erase_everything()
  }
}
