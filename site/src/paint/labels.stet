// Paints the larvae's names, and the trail of the one that's being followed.
import browser
import ../life/larva { Larva }
import ../sand/grid
import ../sand/vector { Vector }
import ./frame { Pen, outer_width }
import ./shapes { follow, stroke, stroke_circle, stroke_dashes, walks }

const red_ink = "rgb(168 44 20 / 0.85)"

pub fn paint_name(pen: Pen, larva: Larva, is_followed: Bool) {
  below = if larva.pit() is some(pit) {
    pit.center + Vector { y: pit.radius + 3.0 }
  } else {
    larva.position + Vector { y: 6.5 }
  }

  // The letters are in the screen's pixels, so that they can be read on a small tray.
  at = grid.inside(below, 4.0)
  pixel = outer_width / F64(max(pen.canvas.client_width, 1))
  pen.save()
  pen.translate(at.x, at.y)
  pen.scale(pixel, pixel)
  pen.font =
    "italic {if pixel > 0.35 { 10 } else { 14 }}px Palatino, Georgia, 'Liberation Serif', serif"
  pen.text_align = :center

  // A sandy outline keeps the name readable over coarse sand, shadows and boards.
  pen.line_width = 3
  pen.stroke_style = "rgb(236 208 158 / 0.75)"
  pen.stroke_text(larva.name, 0, 0)
  pen.fill_style = if is_followed { red_ink } else { "rgb(66 38 12 / 0.85)" }
  pen.fill_text(larva.name, 0, 0)
  pen.restore()
}

pub fn paint_trail(pen: Pen, larva: Larva) {
  path = larva.travels.path
  for (start, end) in walks(path.size, larva.travels.carries) {
    if start > 0 { stroke_dashes(pen, path[start - 1], path[start], 0.28, red_ink) }
    follow(pen, path[start..end])
    stroke(pen, 0.28, red_ink)
  }

  if larva.travels.start() is some(start) { stroke_circle(pen, start, 0.4, 0.8, red_ink) }
}
