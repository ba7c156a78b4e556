// Paints an adult antlion, which has a long thin body and four lacy wings.
import browser
import ../life/flier { Flier }
import ../sand/vector { Vector }
import ./frame { Pen }
import ./shapes { fill_oval, posed, stroke }

const wing_length = 11.0
const vein = "rgb(70 50 35 / 0.6)"

pub fn paint_flier(pen: Pen, flier: Flier) {
  height = flier.altitude()
  beat = if height > 0.0 { (F64(flier.ticks) * 0.9).sin() } else { 0.0 }
  size = 1.0 + 1.4 * height
  pen.global_alpha = 0.18 * (1.0 - height)
  shadow = flier.position() + Vector { x: 0.6, y: 0.8 } * (1.0 + 40.0 * height)
  posed(pen, shadow, flier.heading(), 1.0, () => {
    fill_oval(pen, -2.5, 0.0, 6.5, 0.7, "#2a1606")
    fill_oval(pen, 0.0, 0.0, 1.8, wing_length * flier.spread() * flier.spread(), "#2a1606")
  })

  pen.global_alpha = min(5.0 * (1.0 - height), 1.0)
  posed(pen, flier.position(), flier.heading(), size, () => paint_adult(pen, flier.spread(), beat))
  pen.global_alpha = 1.0
}

// It faces along the x axis. `beat` swings the two pairs of wings against each other, from -1 to 1.
pub fn paint_adult(pen: Pen, spread: F64, beat: F64) {
  for side in [-1.0, 1.0] {
    pen.save()
    pen.scale(1, side)
    size = 0.3 + 0.7 * spread
    posed(
      pen,
      Vector { x: -0.3 },
      3.0 - 1.0 * spread - 0.25 * beat,
      0.92 * size,
      () => paint_wing(pen),
    )
    posed(pen, Vector { x: 0.6 }, 2.9 - 1.45 * spread + 0.25 * beat, size, () => paint_wing(pen))
    pen.begin_path()
    pen.move_to(2.0, 0.2)
    pen.quadratic_curve_to(3.5, 0.3, 4.0, 1.2)
    stroke(pen, 0.12, "#33200f")
    fill_oval(pen, 4.0, 1.25, 0.2, 0.28, "#33200f")
    fill_oval(pen, 1.9, 0.42, 0.36, 0.34, "#28524a")
    pen.restore()
  }

  fill_oval(pen, -4.8, 0.0, 4.8, 0.34, "#45301c")
  for band in 0..7 {
    fill_oval(pen, -1.8 - 1.05 * F64(band), 0.0, 0.13, 0.27, "#e0c07a")
  }

  fill_oval(pen, 0.5, 0.0, 1.4, 0.62, "#58402a")
}

fn paint_wing(pen: Pen) {
  pen.begin_path()
  pen.move_to(0, 0)
  pen.bezier_curve_to(4, -0.9, 9.5, -1.9, wing_length, -0.1)
  pen.bezier_curve_to(9.5, 2.3, 4, 1.4, 0, 0)
  pen.fill_style = "rgb(228 242 246 / 0.62)"
  pen.fill()
  stroke(pen, 0.1, vein)

  pen.save()
  pen.clip()
  pen.begin_path()
  for rib in -2..=2 {
    pen.move_to(0, 0)
    pen.quadratic_curve_to(7, 0.75 * F64(rib), wing_length, 0.45 * F64(rib))
  }

  for rung in 2..15 {
    pen.move_to(0.7 * F64(rung) + 0.5, -2)
    pen.quadratic_curve_to(0.7 * F64(rung) - 0.5, 0, 0.7 * F64(rung) + 0.9, 2)
  }

  stroke(pen, 0.05, vein)
  pen.restore()
  fill_oval(pen, 9.2, -0.65, 0.5, 0.22, "rgb(70 40 20 / 0.75)")
}
