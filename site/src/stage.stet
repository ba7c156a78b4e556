// The canvas that shows the tray.
import browser
import ./keeper
import ./paint/easel { Easel }

// A hidden tab gets no frames, and the tray doesn't try to catch up afterward.
const longest_frame_ms = 100.0

fn animate(canvas: HTMLCanvasElement) {
  var easel = Easel.on(canvas) else return
  var last_frame = await Window.next_frame()
  easel.paint(keeper.tray)
  loop {
    now = await Window.next_frame()
    ticks = keeper.pass_time(min(now - last_frame, longest_frame_ms) / 1000.0)
    last_frame = now
    if ticks > 0 { easel.paint(keeper.tray) }
  }
}

pub view Stage() {
  <canvas
    id="tray"
    role="img"
    aria-label="The sand tray"
    on.mount={await animate(element)}
  ></canvas>
}
