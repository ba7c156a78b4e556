// Paints the sand that's in the air.
import browser
import ../sand/sand { Clod }
import ../sand/vector { Vector }
import ./frame { Pen }

pub fn paint_spray(pen: Pen, air: [Clod]) {
  pen.fill_style = "rgb(70 40 10 / 0.4)"
  for clod in air { paint_specks(pen, clod, Vector { x: 0.35, y: 0.35 }) }
  for clod in air {
    pen.fill_style = if clod.grains.coarse > clod.grains.fine { "#96603c" } else { "#fff8e2" }
    paint_specks(pen, clod, Vector { y: -0.4 })
  }
}

// A clod is a few specks that drift apart. They're moved by `offset` for each cell of their height.
fn paint_specks(pen: Pen, clod: Clod, offset: Vector) {
  progress = F64(clod.age) / F64(clod.flight_time)
  height = F64(clod.flight_time) * progress * (1.0 - progress)
  center = clod.from + (clod.to - clod.from) * progress + offset * height
  for speck in 0..3 {
    at = center + Vector.polar(9.0 * clod.to.x + 2.1 * F64(speck), 1.3 * progress)
    pen.fill_rect(at.x - 0.18, at.y - 0.18, 0.36, 0.36)
  }
}
