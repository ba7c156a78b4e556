// Paints a larva's travels in ink, like a plate in a naturalist's book.
import browser
import locale
import math { tau }
import ../keepsake { Keepsake, Stay }
import ../sand/vector { Vector }
import ./ants { paint_ant_body }
import ./fliers { paint_adult }
import ./frame { Pen }
import ./labels { Label, Mark, Sheet, paint_line }
import ./shapes { fill_oval, follow, posed, stroke, stroke_circle, stroke_dashes, walks }

// The plate's own units. The drawing is above the caption.
const width = 400.0
const height = 300.0
const drawing_size = Vector { x: 350.0, y: 216.0 }
const drawing_center = Vector { x: 200.0, y: 130.0 }

const serif = "Palatino, Georgia, 'Liberation Serif', serif"
const sepia = "#4a3018"
const slip = "#fdf7e6"

// The pits' numbers keep inside the border, and above the caption.
const sheet = Sheet {
  low: Vector { x: 12.0, y: 12.0 },
  high: Vector { x: 388.0, y: 246.0 },
  clearance: 1.6,
  side: -tau / 4.0,
}

pub fn paint_plate(canvas: HTMLCanvasElement, keepsake: Keepsake) {
  pen = canvas.get_context("2d") else return
  pen.scale(F64(canvas.width) / width, F64(canvas.height) / height)
  pen.line_cap = :round
  pen.line_join = :round
  pen.text_align = :center
  paint_paper(pen)
  paint_caption(pen, keepsake)

  (center, scale) = framing(keepsake)
  posed(pen, drawing_center - center * scale, 0.0, scale, () => {
    for stay in keepsake.stays { paint_wash(pen, stay) }
    paint_path(pen, keepsake, 0.75 / scale)
    for stay in keepsake.stays { paint_catch(pen, stay) }
  })

  paint_numbers(pen, keepsake)
}

// The middle of the travels, and the scale at which they fit, with room for the notes round a pit.
fn framing(keepsake: Keepsake) -> (Vector, F64) {
  var points = keepsake.path.map(dot => dot.point())
  for stay in keepsake.stays {
    reach = Vector { x: 1.0, y: 1.0 } * (radius_of(stay) + 5.0)
    points.extend([stay.center.point() - reach, stay.center.point() + reach])
  }

  var low = points.first() else Vector {}, high = low
  for point in points {
    low = Vector { x: min(low.x, point.x), y: min(low.y, point.y) }
    high = Vector { x: max(high.x, point.x), y: max(high.y, point.y) }
  }

  extent = Vector { x: max(high.x - low.x, 30.0), y: max(high.y - low.y, 30.0) }
  ((low + high) / 2.0, min(drawing_size.x / extent.x, drawing_size.y / extent.y))
}

fn radius_of(stay: Stay) -> F64 { F64(stay.radius) / 10.0 }

fn paint_paper(pen: Pen) {
  paper = pen.create_radial_gradient(200, 140, 60, 200, 150, 290)
  paper.add_color_stop(0, "#faf2dd")
  paper.add_color_stop(1, "#e9d8b2")
  pen.fill_style = paper
  pen.fill_rect(0, 0, width, height)
  for (inset, weight) in [(8.0, 0.7), (10.5, 0.25)] {
    pen.begin_path()
    pen.rect(inset, inset, width - 2.0 * inset, height - 2.0 * inset)
    stroke(pen, weight, "#9a7c50")
  }
}

fn paint_caption(pen: Pen, keepsake: Keepsake) {
  pen.fill_style = sepia
  pen.font = "italic 18px {serif}"
  pen.fill_text("The travels of {keepsake.name}", 200, 263)
  pen.font = "8.5px {serif}"
  pen.fill_text("{keepsake.summary()} · {locale.moment_date(keepsake.emerged_at)}", 200, 277)
  if keepsake.caveat() is some(caveat) {
    pen.font = "italic 7px {serif}"
    pen.fill_text(caveat, 200, 286)
  }

  posed(pen, Vector { x: 358.0, y: 258.0 }, -2.1, 2.3, () => paint_adult(pen, 1.0, 0.0))
}

fn paint_wash(pen: Pen, stay: Stay) {
  center = stay.center.point()
  color = if stay.ending == :cocoon { "rgb(222 160 50 / 0.3)" } else { "rgb(170 135 90 / 0.2)" }
  fill_oval(pen, center.x, center.y, radius_of(stay) + 0.8, radius_of(stay) + 0.8, color)
}

// The ink turns from blue-black to rust as the larva grows older.
fn ink_at(place: Int, size: Int) -> Text {
  age = F64(place) / F64(size)
  "rgb({30.0 + 140.0 * age} {52.0 + 4.0 * age} {84.0 - 62.0 * age})"
}

fn paint_path(pen: Pen, keepsake: Keepsake, weight: F64) {
  path = keepsake.path.map(dot => dot.point())
  piece = 12
  for (start, end) in walks(path.size, keepsake.carries.map(place => Int(place))) {
    if start > 0 {
      stroke_dashes(pen, path[start - 1], path[start], weight, ink_at(start, path.size))
    }

    for from in start..end by piece {
      follow(pen, path[from..min(from + piece + 1, end)])
      stroke(pen, weight, ink_at(from, path.size))
    }
  }

  if not keepsake.is_path_cut and path.first() is some(start) {
    stroke_circle(pen, start, weight, 2.0 * weight, "rgb(30 52 84)")
  }
}

// The ants that a pit caught go round below it.
fn paint_catch(pen: Pen, stay: Stay) {
  for meal in 0..Int(stay.meals) {
    angle = tau / 4.0 + 0.3 * (F64(meal) - F64(Int(stay.meals) - 1) / 2.0)
    at = stay.center.point() + Vector.polar(angle, radius_of(stay) + 3.0)
    posed(pen, at, angle + tau / 2.0, 0.9, () => paint_ant_body(pen, F64(meal)))
  }
}

// The numbers are smaller when there are many.
fn number_size(keepsake: Keepsake) -> F64 {
  (70.0 / F64(keepsake.stays.size).sqrt()).clamp(4.0, 10.0)
}

// A pit's number goes above its rim. Among other pits, it goes beside a dot in its middle instead.
fn place_numbers(keepsake: Keepsake) -> List<Label> {
  (center, scale) = framing(keepsake)
  type_size = number_size(keepsake)
  var marks = List<Mark>()
  for i, stay in keepsake.stays {
    (middle, reach) = (stay.center.point(), radius_of(stay) + 1.4)
    is_alone = keepsake.stays.count(it => it.center.point().distance_to(middle) < 3.0 * reach) == 1
    digits = "{keepsake.first_number() + i}".size
    marks.push(Mark {
      at: drawing_center + (middle - center) * scale,
      size: Vector { x: 0.5 * F64(digits) + 0.5, y: 1.0 } * type_size,
      gap: if is_alone { reach * scale } else { 2.0 },
    })
  }

  sheet.place(marks)
}

// Each number is on a slip of bare paper, so that the ink doesn't hide it.
fn paint_numbers(pen: Pen, keepsake: Keepsake) {
  labels = place_numbers(keepsake)
  for label in labels { paint_line(pen, label, 0.45, sepia, slip) }
  for label in labels {
    fill_oval(pen, label.owner.x, label.owner.y, 1.6, 1.6, slip)
    fill_oval(pen, label.owner.x, label.owner.y, 1.1, 1.1, sepia)
  }

  type_size = number_size(keepsake)
  pen.font = "italic {type_size}px {serif}"
  for i, label in labels {
    size = label.size - Vector { x: 0.6, y: 0.6 }
    pen.begin_path()
    pen.round_rect(label.center.x - size.x / 2.0, label.center.y - size.y / 2.0, size.x, size.y, 2)
    pen.fill_style = slip
    pen.fill()
    stroke(pen, 0.25, "#9a7c50")
    pen.fill_style = sepia
    pen.fill_text(
      "{keepsake.first_number() + i}",
      label.center.x,
      label.center.y + 0.33 * type_size,
    )
  }
}
