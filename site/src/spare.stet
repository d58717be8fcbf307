// A second copy of the saved grove. A browser that's killed can lose a minute of its local storage,
// but a file goes straight to disk.
import browser

const key = "grove.spare"

// Reading has a port of its own, so that a test can answer late, or not at all.
pub port SpareFile {
  fetch() within forever -> found(Text) | missing | refused
}

pub data BrowserFile {}

pub BrowserFile is SpareFile {
  fn fetch(self) -> SpareFile.fetch {
    match await Storage.get_file(key) {
      :found(file) => {
        bytes = await Files.read_bytes(file) else return :refused
        :found(bytes.utf8_lossy())
      }
      :missing => :missing
      :failed(_) => :refused
    }
  }
}

var written = ""

// A copy that the browser hasn't given us may be the only one, so nothing is written over it.
var is_out_of_reach = true

pub fn read_copy() -> Text? {
  answer = await SpareFile.fetch()
  @is_out_of_reach = answer is not (:found(_) | :missing)
  if answer is :found(text) { text } else { none }
}

pub action write_copy(text: Text) {
  restart if running

  if @is_out_of_reach or text == @written { return }
  if await Storage.set_file(key, File([text], key)) { @written = text }
}
