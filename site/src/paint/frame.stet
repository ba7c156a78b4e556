// The wooden frame around the sand. All painting is in cells, from the inner top left corner.
import browser
import ../sand/grid
import ../sand/vector { Vector }

pub type Pen = CanvasRenderingContext2D

pub const border = 4.0
pub const outer_width = F64(grid.width) + 2.0 * border
pub const outer_height = F64(grid.height) + 2.0 * border

// The frame overlaps the sand by this much, since the sand's picture stops at the cells' centers.
pub const lip = 0.5

const corners = [
  Vector { x: 0.0, y: 0.0 },
  Vector { x: F64(grid.width), y: 0.0 },
  Vector { x: F64(grid.width), y: F64(grid.height) },
  Vector { x: 0.0, y: F64(grid.height) },
]

// Clockwise from the top, with the lamp at the top left.
const plank_colors = ["#7d5433", "#68442a", "#5f3d25", "#754d2f"]
const shadow_widths = [4.0, 1.2, 1.2, 3.4]

pub fn paint_frame(pen: Pen) {
  for side in 0..4 {
    (from, to) = (corners[side], corners[(side + 1) % 4])
    pen.save()
    pen.translate(from.x, from.y)
    pen.rotate((to - from).angle())
    paint_shadow(pen, from.distance_to(to), shadow_widths[side])
    paint_plank(pen, from.distance_to(to), plank_colors[side], F64(side))
    pen.restore()
  }
}

fn paint_shadow(pen: Pen, length: F64, width: F64) {
  shadow = pen.create_linear_gradient(0, lip, 0, lip + width)
  shadow.add_color_stop(0, "rgb(50 25 8 / 0.5)")
  shadow.add_color_stop(1, "rgb(50 25 8 / 0)")
  pen.fill_style = shadow
  pen.fill_rect(0, 0, length, lip + width)
}

// A plank with mitered ends, lying along the x axis.
fn paint_plank(pen: Pen, length: F64, color: Str, knot: F64) {
  pen.begin_path()
  pen.move_to(-border, -border)
  pen.line_to(length + border, -border)
  pen.line_to(length - lip, lip)
  pen.line_to(lip, lip)
  pen.fill_style = color
  pen.fill()

  pen.line_width = 0.16
  for line in 0..7 {
    y = -border + 0.4 + 0.58 * F64(line)
    sway = 0.9 * (F64(line) * 2.1 + knot * 5.0).sin()
    pen.stroke_style = if line % 3 == 0 { "rgb(255 220 170 / 0.14)" } else { "rgb(30 12 0 / 0.2)" }
    pen.begin_path()
    pen.move_to(y, y)
    pen.bezier_curve_to(length * 0.3, y + sway, length * 0.6, y - sway, length - y, y)
    pen.stroke()
  }

  pen.fill_style = "rgb(255 225 180 / 0.22)"
  pen.fill_rect(lip, lip - 0.3, length - 2.0 * lip, 0.3)
}
