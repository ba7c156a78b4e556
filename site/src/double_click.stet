// The first click of a double click can close a dialog or a notice. The second was aimed at that
// too, so it's kept from whatever lay beneath.
import browser
import ./sand/vector { Vector }

const longest_gap = 500ms

// How many pixels apart the two clicks may be.
const mouse_slack = 10.0
const finger_slack = 40.0

// Where a dialog or a notice was clicked, for as long as a second click could follow.
var first_click: Vector? = none

// What the latest press was. A stray one is a second click that has missed its dialog or notice.
type Press = on_cover | stray | ordinary

var press = Press.ordinary

fn place_of(event: browser.PointerEvent) -> Vector {
  Vector { x: event.client_x, y: event.client_y }
}

// A dialog's backdrop counts as the dialog.
fn judge(event: browser.PointerEvent) -> Press {
  if event.target?.as<Element>()?.closest("dialog, .toast") is not none { return :on_cover }
  first = @first_click else return :ordinary
  slack = if event.pointer_type == "mouse" { mouse_slack } else { finger_slack }
  if first.distance_to(place_of(event)) <= slack { :stray } else { :ordinary }
}

action expect_second_click(place: Vector) {
  restart if running

  @first_click = place

  // The first click may keep the page busy, as laying a new tray does, and that time doesn't count.
  _ = await Window.next_frame()
  await sleep(longest_gap)
  @first_click = none
}

fn swallow(event: Event) {
  event.stop_propagation()
  event.prevent_default()
}

fn hear_press(event: browser.PointerEvent) {
  @press = judge(event)
  if @press == :stray { swallow(event) }
}

fn hear_release(event: browser.PointerEvent) {
  if @press == :on_cover { expect_second_click(place_of(event)) }
}

// A click that's made by a key has a count of 0.
fn hear_click(event: browser.PointerEvent) {
  if @press == :stray and event.detail > 0 { swallow(event) }
  @press = :ordinary
}

// These hear each event before its target does.
pub fn guard() {
  window.on_pointerdown(event => hear_press(event), capture: true)
  window.on_pointerup(event => hear_release(event), capture: true)
  window.on_click(event => hear_click(event), capture: true)
}
