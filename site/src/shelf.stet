// The one saved tray, which all of this browser's tabs share.
import json
import ./life/snapshot { Snapshot }

pub const storage_key = "tray"

pub fn read() -> Snapshot? {
  json.try_decode<Snapshot>(try Storage.get(:local, storage_key))
}

// Leaves the saved tray alone if that has got as far. Returns false if the browser refuses.
pub fn save(snapshot: Snapshot) -> Bool {
  // A tab that has fallen behind never undoes what the keeper did in another, or turns time back.
  claim before write(written) { last read returned found and loses_nothing(found, written) }

  if read() is some(saved) and saved.progress() >= snapshot.progress() { return true }
  write(snapshot)
}

spec fn loses_nothing(found: Snapshot?, written: Snapshot) -> Bool {
  saved = found else return true
  written.edits > saved.edits or (written.edits == saved.edits and written.ticks >= saved.ticks)
}

fn write(snapshot: Snapshot) -> Bool { Storage.set(:local, storage_key, json.encode(snapshot)) }
