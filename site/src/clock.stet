// How fast life goes in the tray, and the buttons that set it.
import icons { Icon }

pub table Speed | label: Str | times: Int {
  normal        | "1×"       | 1
  brisk         | "3×"       | 3
  racing        | "8×"       | 8
}

pub var speed = Speed.normal
pub var is_paused = false

pub fn toggle_pause() { @is_paused = not @is_paused }

pub fn set_speed(chosen: Speed) {
  @speed = chosen
  @is_paused = false
}

pub view ClockControls() {
  <button class="pause" on.click={toggle_pause()}>
    if @is_paused { <Icon name={icons.play}/>"Resume" } else { <Icon name={icons.pause}/>"Pause" }
  </button>
  <div class="segmented" role="group" aria-label="Speed">
    for choice in Speed.all {
      <button aria-pressed={@speed == choice} on.click={set_speed(choice)}>{choice.label}</button>
    }
  </div>
}
