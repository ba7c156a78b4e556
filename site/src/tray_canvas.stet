// The canvas that shows the tray, and takes the keeper's pointer and keys.
import browser
import ./hand { Grip }
import ./jar
import ./keeper
import ./life/larva { first_pit_radius }
import ./life/pace { tick_seconds }
import ./paint/cursor
import ./paint/easel { Easel }
import ./paint/frame { Pen, border, outer_width }
import ./sand/grid
import ./sand/vector { Vector }

// A hidden tab gets no frames, and the tray doesn't try to catch up afterward.
const longest_frame_ms = 100.0

const cells_per_arrow_press = 4.0

// A click can wander by this many pixels without becoming a drag.
const slack_pixels = 10.0

var is_magnified = false

task watch_zoom {
  viewport = window.visual_viewport else return
  loop {
    @is_magnified = viewport.scale > 1.0
    _ = await viewport.next_resize()
  }
}

fn animate(canvas: HTMLCanvasElement) {
  var easel = Easel.on(canvas) else return
  var last_frame = await Window.next_frame()

  // The quarter keeps ticks evenly spaced on a screen whose frames divide them exactly.
  var owed_seconds = 1.25 * tick_seconds
  loop {
    if owed_seconds >= tick_seconds {
      while owed_seconds >= tick_seconds {
        hand.work()
        keeper.tick()
        owed_seconds -= tick_seconds
      }

      easel.paint(keeper.tray, keeper.followed)
      paint_hand(easel.pen, last_frame / 1000.0)
    }

    now = await Window.next_frame()
    owed_seconds += min(now - last_frame, longest_frame_ms) / 1000.0
    last_frame = now
  }
}

fn paint_hand(pen: Pen, seconds: F64) {
  if keeper.tray.held() is some(held) { return cursor.paint_held(pen, held, hand.place) }
  aim = hand.aim else return
  match hand.tool {
    :larva => cursor.paint_ring(pen, aim, first_pit_radius)
    :door => {
      cursor.paint_ring(pen, aim, 1.5)
      cursor.paint_door_preview(pen, keeper.tray.colony, aim)
    }
    :fine | :coarse | :scoop | :brush => cursor.paint_ring(pen, aim, hand.spout.radius)
    :tweezers => cursor.paint_target(pen, keeper.tray, aim)
  }

  if hand.is_flowing and hand.tool.flow is some(flow) and flow != :level {
    cursor.paint_stream(pen, aim, hand.spout.radius, flow, seconds)
  }
}

fn place_of(event: PointerEvent) -> Vector {
  Vector { x: event.x, y: event.y } * (outer_width / event.width) - Vector { x: border, y: border }
}

fn press_pointer(event: PointerEvent) {
  if event.button != 0 { return }
  hand.press(:pointer(event.id), place_of(event), slack: slack_pixels * outer_width / event.width)
}

fn press_key(event: KeyEvent) {
  aim = copy hand.place
  cells = if event.shift { 1.0 } else { cells_per_arrow_press }
  match event.key {
    "ArrowLeft" => hand.move(:key, aim - Vector { x: cells })
    "ArrowRight" => hand.move(:key, aim + Vector { x: cells })
    "ArrowUp" => hand.move(:key, aim - Vector { y: cells })
    "ArrowDown" => hand.move(:key, aim + Vector { y: cells })
    "Enter" | " " => if not event.repeat { hand.press(:key, aim) }
    else => return
  }

  event.prevent_default()
}

pub view TrayCanvas() {
  <div class="tray-canvas">
    <div class="verge"></div>
    <canvas
      id="tray"
      class.magnified={@is_magnified}
      role="application"
      aria-label="The sand tray. Arrow keys aim, and Enter uses the tool."
      tabindex="0"
      on.mount={await animate(element)}
      on.pointerdown={press_pointer(event)}
      on.pointermove={hand.move(:pointer(event.id), place_of(event))}
      on.pointerup={hand.release(:pointer(event.id), is_over_jar: jar.is_under(event))}
      on.pointercancel={hand.withdraw(:pointer(event.id))}
      on.pointerleave={hand.withdraw(:pointer(event.id))}
      on.keydown={press_key(event)}
      on.keyup={if event.key is "Enter" | " " { hand.release(:key) }}
      on.blur={hand.withdraw(:key)}
    ></canvas>
  </div>
}
