// Small strokes that the other painters share.
import browser
import math { tau }
import ../sand/vector { Vector }
import ./frame { Pen }

// Paints with the origin at a point, the x axis along a heading, and lengths multiplied by `size`.
pub fn posed(pen: Pen, at: Vector, heading: F64, size: F64, paint: fn()) {
  pen.save()
  pen.translate(at.x, at.y)
  pen.rotate(heading)
  pen.scale(size, size)
  paint()
  pen.restore()
}

pub fn fill_oval(pen: Pen, x: F64, y: F64, half_length: F64, half_width: F64, color: Str) {
  pen.fill_style = color
  pen.begin_path()
  pen.ellipse(x, y, half_length, half_width, 0, 0, tau)
  pen.fill()
}

pub fn stroke_circle(pen: Pen, center: Vector, radius: F64, width: F64, color: Str) {
  pen.begin_path()
  pen.arc(center.x, center.y, radius, 0, tau)
  stroke(pen, width, color)
}

pub fn stroke(pen: Pen, width: F64, color: Str) {
  pen.line_width = width
  pen.stroke_style = color
  pen.stroke()
}

// Begins a path through these points, with its corners rounded off.
pub fn follow(pen: Pen, points: [Vector]) {
  pen.begin_path()
  for i, point in points {
    next = points[min(i + 1, points.size - 1)]
    if i == 0 { pen.move_to(point.x, point.y) }
    pen.quadratic_curve_to(point.x, point.y, (point.x + next.x) / 2.0, (point.y + next.y) / 2.0)
  }
}

// Where each stretch that was walked begins and ends, in a path of this size. A carry joins the
// last point of one to the first of the next.
pub fn walks(size: Int, carries: [Int]) -> List<(Int, Int)> {
  var found = List<(Int, Int)>(), start = 0
  for carry in carries {
    if not start < carry < size { continue }
    found.push((start, carry))
    start = carry
  }

  found.push((start, size))
  found
}

expect walks(5, []) == [(0, 5)] and walks(5, [2, 3]) == [(0, 2), (2, 3), (3, 5)]

pub fn stroke_dashes(pen: Pen, from: Vector, to: Vector, width: F64, color: Str) {
  pen.set_line_dash([4.0 * width, 5.0 * width])
  pen.begin_path()
  pen.move_to(from.x, from.y)
  pen.line_to(to.x, to.y)
  stroke(pen, width, color)
  pen.set_line_dash(List<F64>())
}
