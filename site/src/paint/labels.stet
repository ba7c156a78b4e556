// Where to write labels so that none overlaps another, and it's plain whose each is.
import math { tau }
import ../sand/vector { Vector }
import ./frame { Pen }
import ./shapes { follow, stroke }

// Places are tried in rings round a point, each a label's height further out than the last.
const directions = 16
const rings = 24

// A point to label. `size` is its label's, and `gap` is how far off that would best be.
// `last_choice` is where it was in the frame before, which keeps a label from flitting about.
pub data Mark { at: Vector, size: Vector, gap: F64, last_choice: Int = 0 }

// Labels keep between `low` and `high`, and `clearance` from every point. `side` is the angle at
// which they'd best be.
pub data Sheet { low: Vector, high: Vector, clearance: F64, side: F64 }

// A label that couldn't be nearest to its own point has a line to it.
pub data Label { owner: Vector, center: Vector, size: Vector, choice: Int }

pub fn Label.has_line(self) -> Bool { @choice >= directions }

pub fn Label.nearest_to(self, point: Vector) -> Vector {
  clamped(point, @center - @size / 2.0, @center + @size / 2.0)
}

fn clamped(point: Vector, low: Vector, high: Vector) -> Vector {
  Vector { x: max(min(point.x, high.x), low.x), y: max(min(point.y, high.y), low.y) }
}

fn Label.distance_to(self, point: Vector) -> F64 { @nearest_to(point).distance_to(point) }

fn Label.overlaps(self, other: Label) -> Bool {
  (apart, both) = (other.center - @center, @size + other.size)
  2.0 * apart.x.abs() < both.x and 2.0 * apart.y.abs() < both.y
}

// Whether its line, if it has one, runs through the box of this center and size.
fn Label.line_crosses(self, center: Vector, size: Vector) -> Bool {
  if not @has_line() { return false }
  end = @nearest_to(@owner)
  (half, apart) = ((end - @owner) / 2.0, (end + @owner) / 2.0 - center)
  reach = size / 2.0
  apart.x.abs() < reach.x + half.x.abs()
    and apart.y.abs() < reach.y + half.y.abs()
    and (apart.x * half.y - apart.y * half.x).abs()
      < reach.x * half.y.abs() + reach.y * half.x.abs()
}

// Each ring begins at the sheet's side, and fans out both ways from it.
fn Sheet.label_at(self, mark: Mark, choice: Int) -> Label {
  (ring, turn) = (choice / directions, choice % directions)
  steps = (turn + 1) / 2 * if turn % 2 == 0 { 1 } else { -1 }
  way = Vector.polar(@side + tau * F64(steps) / F64(directions), 1.0)
  half = mark.size / 2.0
  shift = clamped(Vector { x: 1.5 * way.x * half.x, y: 3.0 * way.y * half.y }, half * -1.0, half)
  wanted = mark.at + way * (mark.gap + F64(ring) * mark.size.y) + shift
  center = clamped(wanted, @low + half, @high - half)
  Label { owner: mark.at, center, size: mark.size, choice }
}

fn Sheet.has_room_for(self, label: Label, marks: [Mark], placed: [Label]) -> Bool {
  not placed.any(other => other.overlaps(label))
    and marks.all(mark => label.distance_to(mark.at) >= @clearance)
}

fn is_nearest_to_owner(label: Label, index: Size, marks: [Mark]) -> Bool {
  (to_edge, to_center) = (label.distance_to(label.owner), label.center.distance_to(label.owner))
  for i, other in marks {
    if i == index { continue }
    if label.distance_to(other.at) <= 1.4 * to_edge { return false }
    if label.center.distance_to(other.at) <= 1.1 * to_center { return false }
  }

  true
}

// Whether no line runs under a label, and this label's own doesn't seem to end at another point.
fn Sheet.keeps_lines_clear(self, label: Label, marks: [Mark], placed: [Label]) -> Bool {
  spot = Vector { x: @clearance, y: @clearance }
  placed.all(it => not it.line_crosses(label.center, label.size))
    and placed.all(it => not label.line_crosses(it.center, it.size))
    and marks.all(
      it => it.at.distance_to(label.owner) < @clearance or not label.line_crosses(it.at, spot)
    )
}

pub fn Sheet.place(self, marks: [Mark]) -> List<Label> {
  var placed = List<Label>()
  for i in 0..marks.size { placed.push(@place_next(i, marks, placed)) }
  placed
}

// If no place keeps the lines clear, it takes the first that has room.
fn Sheet.place_next(self, index: Size, marks: [Mark], placed: [Label]) -> Label {
  mark = marks[index]
  var second_best: Label? = none
  for attempt in 0..rings * directions {
    label = @label_at(mark, choice_for(attempt, mark.last_choice))
    if not @has_room_for(label, marks, placed) { continue }
    if not label.has_line() and not is_nearest_to_owner(label, index, marks) { continue }
    if @keeps_lines_clear(label, marks, placed) { return label }
    if second_best is none { second_best = label }
  }

  second_best else @label_at(mark, directions)
}

// The last choice goes ahead of the others of its kind, with a line or without.
fn choice_for(attempt: Int, last_choice: Int) -> Int {
  first = if last_choice < directions { 0 } else { directions }
  if attempt == first {
    last_choice
  } else if first < attempt <= last_choice {
    attempt - 1
  } else {
    attempt
  }
}

// The line from a label to its owner, if it needs one.
pub fn paint_line(pen: Pen, label: Label, width: F64, ink: Str, edging: Str) {
  if not label.has_line() { return }
  follow(pen, [label.nearest_to(label.owner), label.owner])
  stroke(pen, 3.0 * width, edging)
  stroke(pen, width, ink)
}
