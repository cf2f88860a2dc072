// Saves the codebook as a file, and opens one, for whichever screen offers that.
import icons { Icon }
import uploads
import widgets/dialog
import widgets/toasts
import ./codebook_file
import ./download { download }
import ./editing
import ./project

pub fn download_codebook() {
  download("codebook.json", codebook_file.encode(editing.book))
}

pub view OpenCodebookButton() {
  <uploads.DropZone class="open-codebook" on.files={for file in value { open_codebook(file) }}>
    <uploads.FileButton
      accept=".json"
      multiple={false}
      on.files={for file in value { open_codebook(file) }}
    >
      <Icon name={icons.book_open}/>"Open a codebook"
    </uploads.FileButton>
  </uploads.DropZone>
}

action open_codebook(file: File) {
  skip if running

  text = await Files.read_text(file)
  opened = codebook_file.decode(text else "") else {
    toasts.show("That isn't a codebook. Choose a file made by “Save codebook”.", kind: :error)
    return
  }

  if editing.book.has_work() {
    detail = "Yours has {editing.book.size_in_words()}, and this one has {opened.size_in_words()}."
    if not await dialog.confirm("Replace your codebook?", detail: detail, accept: "Replace") {
      return
    }
  }

  project.replace_codebook(opened)
  toasts.show("Opened a codebook with {opened.size_in_words()}.", kind: :success)
}
