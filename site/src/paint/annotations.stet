// Paints the larvae's names, and the trail of the one that's being followed.
import browser
import math { tau }
import ../life/larva { Larva }
import ../sand/grid
import ../sand/vector { Vector }
import ./frame { Pen, lip, outer_width }
import ./labels { Mark, Sheet, paint_line }
import ./shapes { follow, posed, stroke, stroke_circle, stroke_dashes, walks }

const red_ink = "rgb(168 44 20 / 0.85)"
const name_ink = "rgb(56 30 8 / 0.95)"

// A sandy outline keeps a name readable over coarse sand, shadows and boards.
const outline = "rgb(240 214 166 / 0.85)"

const sheet = Sheet {
  low: Vector { x: lip, y: lip },
  high: Vector { x: F64(grid.width) - lip, y: F64(grid.height) - lip },
  clearance: 2.5,
  side: tau / 4.0,
}

// `choices` has where each larva's name went in the last frame, by its id.
pub fn paint_names(pen: Pen, larvae: [Larva], followed: Int?, edit choices: Map<Int, Int>) {
  // The letters are in the screen's pixels, so that they can be read on a small tray.
  pixel = outer_width / F64(max(pen.canvas.client_width, 1))
  height = if pixel > 0.35 { 10 } else { 14 }
  pen.save()
  pen.font = "italic {height}px Palatino, Georgia, 'Liberation Serif', serif"
  pen.text_align = :center
  pen.text_baseline = :middle
  labels = sheet.place(larvae.map(larva => Mark {
    at: larva.position,
    size: Vector { x: pen.measure_text(larva.name).width + 4.0, y: F64(height) + 1.0 } * pixel,
    gap: 3.5,
    last_choice: choices.get(larva.id) else 0,
  }))

  for label in labels { paint_line(pen, label, pixel, name_ink, outline) }
  choices.clear()
  for i, larva in larvae {
    choices[larva.id] = labels[i].choice
    posed(pen, labels[i].center, 0.0, pixel, () => {
      pen.line_width = 3
      pen.stroke_style = outline
      pen.stroke_text(larva.name, 0, 0)
      pen.fill_style = if followed == larva.id { red_ink } else { name_ink }
      pen.fill_text(larva.name, 0, 0)
    })
  }

  pen.restore()
}

pub fn paint_trail(pen: Pen, larva: Larva) {
  path = larva.travels.path
  for (start, end) in walks(path.size, larva.travels.carries) {
    if start > 0 {
      stroke_dashes(pen, path[start - 1], path[start], 0.28, red_ink)
    }

    follow(pen, path[start..end])
    stroke(pen, 0.28, red_ink)
  }

  if larva.travels.start() is some(start) { stroke_circle(pen, start, 0.4, 0.8, red_ink) }
}
