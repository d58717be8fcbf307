// A second copy of the saved grove. A browser that's killed can lose a minute of its local storage,
// but a file goes straight to disk.
import browser
import ./rules/rescue
import ./rules/snapshot { Snapshot }

const key = "grove.spare"

var written = ""

// A copy that the browser wouldn't give us may be the only one, so it's left for the next visit.
var is_out_of_reach = false

pub fn read_copy() -> Snapshot? {
  answer = await Storage.get_file(key)
  @is_out_of_reach = answer is :failed(_)
  :found(file) = answer else return none
  rescue.read_whole(try await Files.read_text(file))
}

pub action write_copy(text: Text) {
  restart if running

  if @is_out_of_reach or text == @written { return }
  if await Storage.set_file(key, File([text], key)) { @written = text }
}
