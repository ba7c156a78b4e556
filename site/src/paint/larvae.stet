// Paints a larva at each stage of its life. Each shape faces along the x axis.
import browser
import math { tau }
import ../life/doodle { stride }
import ../life/larva { Larva, cocoon_ticks, meal_ticks }
import ../sand/vector { Vector }
import ./ants { paint_ant_body }
import ./frame { Pen }
import ./shapes { fill_oval, follow, posed, stroke }

const hide = "#6f5137"
const dark = "#33200f"

pub fn paint_larva(pen: Pen, larva: Larva) {
  size = 0.95 + 0.2 * F64(larva.instar())
  time = F64(larva.age)
  match larva.stage {
    :cocooned(ticks) => paint_cocoon(pen, larva.position, F64(ticks) / F64(cocoon_ticks))
    :roaming(_) => posed(pen, larva.position, larva.facing, size, () => paint_whole(pen, time, 0.0))
    :digging(_) | :repairing(_) => {
      toss = max((time * tau / 10.0).sin(), 0.0)
      posed(pen, larva.position, larva.facing, size, () => paint_whole(pen, time, toss))
    }
    :waiting(_) => posed(pen, larva.position, larva.facing, size, () => {
      paint_lurking(pen, 0.85 + 0.15 * (time / 14.0).sin())
    })
    :eating(_, ticks) => posed(
      pen,
      larva.position,
      larva.facing + 0.2 * (time / 3.0).sin(),
      size,
      () => {
        left = 1.0 - F64(ticks) / F64(meal_ticks)
        posed(
          pen,
          Vector { x: 1.3 },
          tau / 4.0,
          (0.4 + 0.6 * left) / size,
          () => paint_ant_body(pen, time * left),
        )
        paint_lurking(pen, 0.1)
      },
    )
  }
}

// `toss` is how far its head is thrown back, from 0 to 1.
fn paint_whole(pen: Pen, time: F64, toss: F64) {
  fill_oval(pen, -0.4, 0.0, 2.2, 1.5, "rgb(60 35 10 / 0.22)")
  pen.begin_path()
  for side in [-1.0, 1.0] {
    for leg in 0..3 {
      x = 0.9 - 0.45 * F64(leg)
      pen.move_to(x, 0.4 * side)
      pen.line_to(
        x + 0.5 - 0.5 * F64(leg) + 0.3 * (time * 0.7 + 2.0 * F64(leg) + side).sin(),
        1.55 * side,
      )
    }
  }

  stroke(pen, 0.16, dark)
  paint_abdomen(pen)
  posed(pen, Vector { x: 1.5 - 0.5 * toss }, 0.0, 1.0 + 0.2 * toss, () => paint_head(pen, 0.35))
}

fn paint_abdomen(pen: Pen) {
  pen.begin_path()
  pen.move_to(1.2, 0)
  pen.bezier_curve_to(0.9, 1.5, -1.7, 1.7, -2.4, 0)
  pen.bezier_curve_to(-1.7, -1.7, 0.9, -1.5, 1.2, 0)
  pen.fill_style = hide
  pen.fill()
  stroke(pen, 0.1, dark)

  for band in 0..5 {
    x = 0.4 - 0.52 * F64(band)
    half_width = 1.1 - 0.35 * (x + 0.4) * (x + 0.4)
    pen.begin_path()
    pen.move_to(x, -half_width)
    pen.quadratic_curve_to(x - 0.35, 0, x, half_width)
    stroke(pen, 0.16, "#b39468")
    fill_oval(pen, x + 0.08, 0.0, 0.13, 0.2, dark)
  }
}

// Only the head shows above the sand.
fn paint_lurking(pen: Pen, gape: F64) {
  fill_oval(pen, -0.3, 0.0, 1.5, 1.3, "rgb(255 232 185 / 0.4)")
  posed(pen, Vector { x: -0.7 }, 0.0, 1.3, () => paint_head(pen, gape))
}

// `gape` is how wide its jaws are, from 0 to 1.
fn paint_head(pen: Pen, gape: F64) {
  for side in [-1.0, 1.0] {
    pen.begin_path()
    pen.move_to(0.3, 0.35 * side)
    pen.quadratic_curve_to(1.5, (0.7 + gape) * side, 1.95 - 0.2 * gape, (0.1 + 0.8 * gape) * side)
    stroke(pen, 0.22, "#421d0b")
  }

  fill_oval(pen, 0.0, 0.0, 0.68, 0.56, "#523820")
  fill_oval(pen, -0.1, 0.0, 0.35, 0.2, "#8c6c47")
}

// A ball of sand and silk, which rocks as the time comes near.
fn paint_cocoon(pen: Pen, at: Vector, progress: F64) {
  rocking = max(progress - 0.7, 0.0) * (progress * 260.0).sin()
  posed(pen, at + Vector { x: rocking }, 0.0, min(0.5 + 3.0 * progress, 1.0), () => {
    fill_oval(pen, 0.7, 0.8, 3.2, 3.1, "rgb(50 28 8 / 0.35)")
    ball = pen.create_radial_gradient(-1, -1, 0.2, 0, 0, 3)
    ball.add_color_stop(0, "#fff3d6")
    ball.add_color_stop(1, "#b48d58")
    pen.fill_style = ball
    pen.begin_path()
    pen.arc(0, 0, 3, 0, tau)
    pen.fill()
    for i in 0..60 {
      grain = Vector.polar(2.4 * F64(i), 0.37 * F64(i).sqrt())
      fill_oval(pen, grain.x, grain.y, 0.14, 0.14, "rgb(110 75 35 / 0.45)")
    }
  })
}

// The groove that a roaming larva has just cut. It fades, and leaves the furrow in the sand itself.
pub fn paint_wake(pen: Pen, larva: Larva, ticks_since_shake: Int?) {
  path = wake_of(larva, ticks_since_shake)
  for from in 0..path.size by 20 {
    follow(pen, path[from..])
    stroke(pen, 0.4, "rgb(90 55 20 / 0.07)")
  }
}

fn wake_of(larva: Larva, ticks_since_shake: Int?) -> [Vector] {
  :roaming(doodle) = larva.stage else return []
  (path, spacing) = (larva.travels.path, larva.travels.spacing)
  var points = (doodle.distance() / spacing).to_int_clamped(0, 120)

  // A shake wipes out what was cut before it. Each point since has taken a whole number of strides.
  if ticks_since_shake is some(ticks) {
    points = (F64(ticks) / (spacing / stride).ceil()).to_int_clamped(0, points)
  }

  path[max(path.size - points, larva.travels.carries.last() else 0)..]
}
