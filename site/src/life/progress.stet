// How far a tray has got, which decides between two copies of it.

// `edits` counts the keeper's changes, and `ticks` is how long it has run.
pub data Progress { edits: Int = 0, ticks: Size = 0 }

// Of two copies, the one to keep has had more changes, or failing that has run for longer.
pub fn Progress.is_beyond(self, other: Progress) -> Bool {
  (@edits, @ticks) > (other.edits, other.ticks)
}

expect Progress { edits: 1 }.is_beyond(Progress { ticks: 9000 })
expect Progress { ticks: 1 }.is_beyond(Progress {}) and not Progress {}.is_beyond(Progress {})
