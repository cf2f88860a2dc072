// Says that some work isn't saved, and what to do about it. It has no way to be dismissed.
import browser
import ./codebook_transfer { download_codebook }
import ./download { DownloadButton }
import ./project

pub view UnsavedNotice() {
  live overtaken = project.unsaved.filter(it => it.standing == :overtaken).map(it => it.name)
  live needs_room = project.unsaved.any(it => it.standing == :no_room)

  // The screen begins to scroll by itself once this is drawn, which would lose her place in it.
  fn keep_place() {
    if document.active_element is some(control) { control.scroll_into_view(block: :nearest) }
  }

  <div class="unsaved alert danger" role="alert" on.mount={keep_place()}>
    if not @overtaken.is_empty() {
      <p>
        <strong>"Your changes aren't saved,"</strong>
        " since another tab has saved {@overtaken.join(" and ")}. You can work on here, and keep "
        "your codebook as a file. Reloading drops these changes, and takes up what was saved."
      </p>
    }
    if @needs_room {
      <p>
        <strong>"Your changes aren't saved,"</strong>
        " since the browser's storage is full, and a reload would lose them. Remove a wave to make "
        "room, or keep your codebook as a file."
      </p>
    }
    <div class="row">
      if @needs_room {
        <button class="small" on.click={project.save_again()}>"Try again"</button>
      }
      <DownloadButton class="small" label="Download the codebook" on.click={download_codebook()}/>
    </div>
  </div>
}
