// How fast life goes in the tray, and the buttons that set it.
import icons { Icon }
import json { Json }

const storage_key = "clock"

pub table Speed | label: Str | times: Int {
  normal        | "1×"       | 1
  brisk         | "3×"       | 3
  racing        | "8×"       | 8
}

Speed is Json

// What was last chosen in any of this browser's tabs. A tab takes it up only as it opens.
data Choice { speed: Speed = :normal, is_paused: Bool = false }
Choice is Json { is_saved = true }

pub var speed = last_choice().speed
pub var is_paused = last_choice().is_paused

fn last_choice() -> Choice {
  text = Storage.get(:local, storage_key) else return Choice {}
  json.try_decode<Choice>(text) else Choice {}
}

pub fn remember(choice: Choice) {
  // This can't replace the saved tray.
  claim before Storage.set(_, key, _) { key == "clock" }

  _ = Storage.set(:local, storage_key, json.encode(choice))
}

pub fn toggle_pause() {
  @is_paused = not @is_paused

  // Another tab may have chosen a speed since this one did.
  remember(Choice { ..last_choice(), is_paused: @is_paused })
}

pub fn set_speed(chosen: Speed) {
  @speed = chosen
  @is_paused = false
  remember(Choice { speed: chosen, is_paused: false })
}

pub view ClockControls() {
  <button class="pause" on.click={toggle_pause()}>
    if @is_paused { <Icon name={icons.play}/>"Resume" } else { <Icon name={icons.pause}/>"Pause" }
  </button>
  <div class="segmented" role="group" aria-label="Speed">
    for choice in Speed.all {
      <button aria-pressed={@speed == choice} on.click={set_speed(choice)}>{choice.label}</button>
    }
  </div>
}
