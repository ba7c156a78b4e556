// The field notes, which are kept with the tray, and all of their words.
import json { Json }
import ./larva { News }

const most_notes = 12

// What a larva did, or what the keeper did with it.
pub type Event =
  | did(News)
  | lifted(had_pit: Bool)
  | set_down
  | put_back
  | put_in_jar
  | taken_from_jar

pub data Note { key id: Int, ticks: Int, text: Text }
pub Note is Json

// The newest note comes first. `shaken_at` is the tick of the last shake, and outlasts its note. It
// isn't a note, but it stays here because saved trays have it here.
pub type Journal { pub readonly notes: List<Note> = [], pub readonly shaken_at: Int? = none }
pub Journal is Json

pub fn Journal.new() -> Journal { Journal {} }

pub fn Journal.note(edit self, ticks: Int, name: Str, event: Event) {
  @write(ticks, "{name} {words_for(event)}.")
}

table words_for(event: Event) -> Str {
  :did(:settled)        => "began a pit"
  :did(:left(:hunger))  => "went hungry, and left its pit"
  :did(:left(:repairs)) => "tired of repairs, and left its pit"
  :did(:caught)         => "caught an ant"
  :did(:molted)         => "grew, and is widening its pit"
  :did(:pupated)        => "spun a cocoon"
  :did(:emerged)        => "emerged, and flew away"
  :lifted(true)         => "was lifted out of its pit"
  :lifted(false)        => "was lifted"
  :set_down             => "was set down"
  :put_back             => "was put back"
  :put_in_jar           => "was put in the jar"
  :taken_from_jar       => "was taken out of the jar"
}

pub fn Journal.note_shake(edit self, ticks: Int) {
  @write(ticks, "The tray was shaken level.")
  @shaken_at = ticks
}

fn Journal.write(edit self, ticks: Int, text: Str) {
  id = (@notes.first()?.id else 0) + 1
  @notes.insert(0, Note { id, ticks, text })
  @notes.truncate(most_notes)
}
