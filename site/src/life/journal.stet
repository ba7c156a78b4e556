// The field notes, which are kept with the tray.
import json { Json }

const most_notes = 12

pub data Note { key id: Int, ticks: Int, text: Text }
pub Note is Json

// The newest note comes first. `shaken_at` is the tick of the last shake, and outlasts its note.
pub type Journal { pub readonly notes: List<Note> = [], pub readonly shaken_at: Int? = none }
pub Journal is Json

pub fn Journal.new() -> Journal { Journal {} }

pub fn Journal.write(edit self, ticks: Int, text: Str) {
  id = (@notes.first()?.id else 0) + 1
  @notes.insert(0, Note { id, ticks, text })
  @notes.truncate(most_notes)
}

pub fn Journal.note_shake(edit self, ticks: Int) {
  @write(ticks, "The tray was shaken level.")
  @shaken_at = ticks
}
