// Paints a preview of what a click would do.
import browser
import math { tau }
import random
import ../life/colony { Colony }
import ../life/door { Door }
import ../life/tray { Held, Tray }
import ../sand/grid
import ../sand/spout { Flow }
import ../sand/vector { Vector }
import ./ants { paint_ant, paint_door }
import ./frame { Pen }
import ./larvae { paint_larva }
import ./shapes { fill_oval, posed, stroke, stroke_circle }

const ink = "rgb(60 32 10 / 0.6)"

pub fn paint_ring(pen: Pen, center: Vector, radius: F64) {
  // It's both light and dark, to show on sand and on bare boards.
  stroke_circle(pen, center, radius, 0.3, "rgb(255 245 220 / 0.55)")
  pen.set_line_dash([0.8, 1.0])
  stroke_circle(pen, center, radius, 0.25, ink)
  pen.set_line_dash(List<F64>())
  stroke_circle(pen, center, 0.25, 0.25, ink)
}

// Grains on their way down from the spout, or up into the scoop.
pub fn paint_stream(pen: Pen, center: Vector, radius: F64, flow: Flow, seconds: F64) {
  pen.fill_style = if flow == :coarse { "#e0a878" } else { "#fff8e2" }

  // The same seed in every frame gives each grain its own steady course.
  var rng = random.new(1)
  for _ in 0..(22.0 * radius).to_int_clamped(0, 400) {
    phase = (2.5 * seconds + rng.float()).floor_mod(1.0)
    fallen = if flow == :out { 1.0 - phase } else { phase }
    landing = Vector.polar(tau * rng.float(), 0.8 * radius * rng.float())
    at = center + landing * (0.2 + 0.8 * fallen) - Vector { y: 9.0 * (1.0 - fallen * fallen) }
    pen.fill_rect(at.x - 0.2, at.y - 0.2, 0.4, 0.4)
  }
}

// A cross on the door that would close, or else the door that would open and the way its ants go.
pub fn paint_door_preview(pen: Pen, colony: Colony, aim: Vector) {
  if colony.find_door(aim) is some(index) { return paint_cross(pen, colony.doors[index].position) }
  door = Door.nearest(aim)
  pen.global_alpha = 0.6
  paint_door(pen, door)
  pen.global_alpha = 1.0
  posed(pen, door.position, door.bearing(), 1.0, () => {
    pen.set_line_dash([1.0, 1.4])
    pen.begin_path()
    pen.move_to(3, 0)
    pen.line_to(2.0 * door.position.distance_to(grid.middle) - 3.0, 0)
    stroke(pen, 0.3, ink)
    pen.set_line_dash(List<F64>())
  })
}

fn paint_cross(pen: Pen, at: Vector) {
  pen.begin_path()
  for slant in [-1.8, 1.8] {
    pen.move_to(at.x - 1.8, at.y - slant)
    pen.line_to(at.x + 1.8, at.y + slant)
  }

  stroke(pen, 0.7, "#ff6b4a")
}

// Open tweezers, and a ring round what they'd lift. It's red if that can't be lifted.
pub fn paint_target(pen: Pen, tray: Tray, aim: Vector) {
  if tray.target(aim) is some(target) {
    (center, is_free) = match target {
      :larva(index) => (tray.larvae[index].position, tray.larvae[index].can_be_lifted())
      :ant(index) => (tray.colony.ants[index].position, true)
    }

    stroke_circle(pen, center, 4.0, 1.1, "rgb(255 250 235 / 0.9)")
    stroke_circle(pen, center, 4.0, 0.6, if is_free { "#1d5f8a" } else { "#c8321a" })
  }

  paint_tweezers(pen, aim, 1.3)
}

// The animal's shadow falls well to one side, to show that it's off the sand.
pub fn paint_held(pen: Pen, held: Held, aim: Vector) {
  fill_oval(pen, aim.x + 2.0, aim.y + 2.8, 2.0, 1.6, "rgb(50 28 8 / 0.25)")
  match held {
    :larva(larva) => posed(pen, aim - larva.position, 0.0, 1.0, () => paint_larva(pen, larva))
    :ant(ant) => posed(pen, aim - ant.position, 0.0, 1.0, () => paint_ant(pen, ant))
  }

  paint_tweezers(pen, aim, 0.7)
}

// `gape` is how far each tip is from the aim.
fn paint_tweezers(pen: Pen, aim: Vector, gape: F64) {
  posed(pen, aim, -tau / 7.0, 1.0, () => {
    pen.begin_path()
    pen.move_to(0, -gape)
    pen.quadratic_curve_to(4, -gape - 1.0, 13, 0)
    pen.quadratic_curve_to(4, gape + 1.0, 0, gape)
    stroke(pen, 0.75, "#3c4046")
    stroke(pen, 0.4, "#dfe4ea")
  })
}
