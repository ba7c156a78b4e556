// Paints the ants, and their doors.
import browser
import ../life/ant { Ant }
import ../life/door { Door }
import ../sand/grid
import ./frame { Pen, border, lip }
import ./shapes { fill_oval, posed, stroke }

const shell = "#22100a"

pub fn paint_ant(pen: Pen, ant: Ant) {
  fill_oval(pen, ant.position.x + 0.3, ant.position.y + 0.4, 1.0, 0.8, "rgb(50 28 8 / 0.16)")
  pace = if ant.is_slipping { 2.1 } else { 1.1 }
  posed(pen, ant.position, ant.heading, 1.0, () => paint_ant_body(pen, F64(ant.ticks) * pace))
}

// Its legs move in two sets of three, which `gait` swings against each other.
pub fn paint_ant_body(pen: Pen, gait: F64) {
  pen.begin_path()
  for side in [-1.0, 1.0] {
    for leg in 0..3 {
      reach = 0.95 * (1.0 - F64(leg)) + 0.3 * gait.sin() * if leg == 1 { -side } else { side }
      pen.move_to(0.1, 0)
      pen.line_to(0.1 + 0.45 * reach, 0.65 * side)
      pen.line_to(0.1 + reach, 1.1 * side)
    }

    pen.move_to(1.0, 0)
    pen.line_to(1.3, 0.5 * side)
    pen.line_to(1.85, 0.55 * side)
  }

  stroke(pen, 0.12, shell)
  fill_oval(pen, -0.9, 0.0, 0.66, 0.46, shell)
  fill_oval(pen, 0.12, 0.0, 0.45, 0.24, "#7a2a12")
  fill_oval(pen, 0.85, 0.0, 0.35, 0.32, shell)
}

// An arch in the frame, with a brass rim.
pub fn paint_door(pen: Pen, door: Door) {
  inward = grid.inside(door.position, 1.0) - door.position
  posed(pen, door.position, inward.angle(), 1.0, () => {
    pen.begin_path()
    pen.move_to(lip, -2.6)
    pen.bezier_curve_to(-border - 0.4, -3.0, -border - 0.4, 3.0, lip, 2.6)
    pen.fill_style = "#140a04"
    pen.fill()
    stroke(pen, 0.5, "#e3b45c")
  })
}
