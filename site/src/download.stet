import browser
import icons { Icon }

pub fn download(name: Str, contents: Str) { Files.download(File([contents], name)) }

pub view DownloadButton(label: Str, ...button) {
  <button ...><Icon name={icons.download}/>{label}</button>
}
