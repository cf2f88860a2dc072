// Says that some work isn't saved, and what to do about it. It has no way to be dismissed.
import browser
import ./codebook_tab { download_codebook }
import ./download { DownloadButton }
import ./project

pub view UnsavedNotice() {
  // The screen begins to scroll by itself once this is drawn, which would lose her place in it.
  fn keep_place() {
    if document.active_element is some(control) { control.scroll_into_view(block: :nearest) }
  }

  <div class="unsaved alert danger" role="alert" on.mount={keep_place()}>
    <p>
      <strong>"Your changes aren't saved,"</strong>
      " since the browser's storage is full, and a reload would lose them. Remove a wave to make "
      "room, or keep your codebook as a file."
    </p>
    <div class="row">
      <button class="small" on.click={project.save_again()}>"Try again"</button>
      <DownloadButton class="small" label="Download the codebook" on.click={download_codebook()}/>
    </div>
  </div>
}
