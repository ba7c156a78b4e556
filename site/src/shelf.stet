// The one saved tray, which all of this browser's tabs share.
import browser
import json
import ./life/snapshot { Snapshot }

pub const storage_key = "tray"
const spare_key = "spare tray"

pub type Found = tray(Snapshot) | nothing | unreadable(Text)

pub var has_found_unreadable = false

pub fn read() -> Found {
  text = Storage.get(:local, storage_key) else return :nothing
  :tray(json.try_decode<Snapshot>(text) else return :unreadable(text))
}

// Leaves the saved tray alone if that has got as far. Returns false if the browser refuses.
pub fn save(snapshot: Snapshot) -> Bool {
  // A tab that has fallen behind never undoes what the keeper did in another, or turns time back.
  claim before write(written) { last read returned found and loses_nothing(found, written) }

  // What can't be read is set aside first.
  claim before write(_) {
    last read returned found and if found is :unreadable(text) { set_aside(text) called }
  }

  match read() {
    :tray(saved) => if not snapshot.progress().is_beyond(saved.progress()) { return true }
    :unreadable(text) => set_aside(text)
    :nothing => {}
  }

  write(snapshot)
}

spec fn loses_nothing(found: Found, written: Snapshot) -> Bool {
  :tray(saved) = found else return true
  written.edits > saved.edits or (written.edits == saved.edits and written.ticks >= saved.ticks)
}

// It's kept as a file, so that it doesn't take the room that the next tray needs.
action set_aside(text: Text) {
  queue if running

  @has_found_unreadable = true
  _ = await Storage.set_file("{storage_key}.unread", File([text], "tray.json"))
}

fn write(snapshot: Snapshot) -> Bool {
  text = json.encode(snapshot)
  write_spare(text)
  Storage.set(:local, storage_key, text)
}

// A browser that's killed can lose minutes of texts, and a page that's closing can't wait for a
// file. So the tray is kept as both.
action write_spare(text: Text) {
  overlap if running

  _ = await Storage.set_file(spare_key, File([text], "tray.json"))
}

pub fn read_spare() -> Snapshot? {
  :found(file) = await Storage.get_file(spare_key) else return none
  json.try_decode<Snapshot>(try await Files.read_text(file))
}
