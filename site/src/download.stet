import browser
import icons { Icon }

pub fn download(name: Str, contents: Str) { Files.download(File([contents], name)) }

// The line above a table that says what it holds, with the buttons that save it.
pub view Summary(text: Str, children: view()) {
  <div class="summary">
    <p>{text}</p>
    children()
  </div>
}

pub view DownloadButton(label: Str, ...button) {
  <button ...><Icon name={icons.download}/>{label}</button>
}
