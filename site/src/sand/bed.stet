// The sand that lies in the tray, and how it slides.
import random
import ./column { Column, fine_repose }
import ./grains { Count, Grains }
import ./grid { Cell, are_near, cell_at, cell_count, reach, x_of, y_of }

// A slide runs on by this many grains, which leaves its slope a little under the limit.
const overrun = 3

pub type Bed { pub readonly columns: List<Column>, is_loose: List<Bool> }
  claim @columns.size == cell_count and @is_loose.size == cell_count
  // No steep slope is overlooked: a cell that isn't marked to be looked at again is one that
  // stands.
  claim every cell: Cell { @is_loose[cell] or stands(@columns, cell) }

// Whether the slope from a cell down to each cell near it is no steeper than its own sand allows.
pub spec fn stands(columns: [Column], cell: Cell) -> Bool {
  require columns.size == cell_count

  every other: Cell { not is_too_steep(columns, cell, other) }
}

spec fn is_too_steep(columns: [Column], from: Cell, to: Cell) -> Bool {
  require columns.size == cell_count

  run = grid.distance((x_of(from) - x_of(to)).abs(), (y_of(from) - y_of(to)).abs())
  drop = columns[from].height - columns[to].height
  are_near(from, to) and drop * 100 > columns[from].repose() * run
}

pub spec fn Bed.fine(self) -> Int { @columns.sum(column => column.fine()) }
pub spec fn Bed.coarse(self) -> Int { @columns.sum(column => column.coarse()) }

// Each slide lowers this, and it can't go below zero, so every collapse comes to an end.
pub spec fn Bed.energy(self) -> Int { @columns.sum(column => squared(column.height)) }

pub fn Bed.new() -> Bed {
  claim result.fine() == 0 and result.coarse() == 0

  Bed { columns: List.filled(cell_count, Column()), is_loose: List.filled(cell_count, true) }
}

// Shares the grains out among all the cells, as evenly as whole grains allow.
pub fn Bed.level(grains: Grains) -> Bed {
  claim result.fine() == grains.fine and result.coarse() == grains.coarse
  claim every column in result.columns { is_fair_share(column, grains) }

  var columns = List<Column>()
  for place in 0..cell_count {
    invariant columns.size == place and every column in columns { is_fair_share(column, grains) }
    invariant columns.sum(column => column.fine())
      == place * (grains.fine / cell_count) + min(place, grains.fine % cell_count)
    invariant columns.sum(column => column.coarse())
      == place * (grains.coarse / cell_count)
        + max(place - cell_count + grains.coarse % cell_count, 0)

    var column = Column()
    column.add(share_of(grains, place))
    columns.push(column)
  }

  // The odd grains would otherwise lie in two bands, one of each kind.
  var rng = random.new(1)
  rng.shuffle(edit columns)
  Bed { columns, is_loose: List.filled(cell_count, true) }
}

// Whether a column is less than a grain from the average in its depth and in each kind, and has its
// own mix on its surface, to the nearest grain.
pub spec fn is_fair_share(column: Column, whole: Grains) -> Bool {
  top = column.surface.fine + column.surface.coarse
  (column.height * cell_count - whole.fine - whole.coarse).abs() < cell_count
    and (column.fine() * cell_count - whole.fine).abs() < cell_count
    and (column.coarse() * cell_count - whole.coarse).abs() < cell_count
    and 2 * (column.surface.coarse * column.height - top * column.coarse()).abs() <= column.height
}

// The odd fine grains go to the first places and the odd coarse ones to the last, so no place gets
// both while another gets neither.
fn share_of(grains: Grains, place: Int) -> Grains {
  has_odd_fine = place < grains.fine % cell_count
  has_odd_coarse = place >= cell_count - grains.coarse % cell_count
  Grains {
    fine: grains.fine / cell_count + (if has_odd_fine { 1 } else { 0 }),
    coarse: grains.coarse / cell_count + (if has_odd_coarse { 1 } else { 0 }),
  }
}

pub fn Bed.add(edit self, cell: Cell, grains: Grains) {
  claim @fine() == old @fine() + grains.fine and @coarse() == old @coarse() + grains.coarse

  @columns[cell].add(grains)
  @is_loose[cell] = true
}

// Takes `wanted` grains off a cell, or all that it has.
pub fn Bed.remove(edit self, cell: Cell, wanted: Count) -> Grains {
  claim @fine() + result.fine == old @fine() and @coarse() + result.coarse == old @coarse()

  loosen_around(edit @is_loose, cell)
  @columns[cell].remove(wanted)
}

// Lowering a cell can undercut any cell near it.
fn loosen_around(edit is_loose: List<Bool>, cell: Cell) {
  require is_loose.size == cell_count
  claim is_loose.size == cell_count
  claim every other: Cell {
    is_loose[other] == (old is_loose[other] or are_near(cell, other))
  }

  for y in max(y_of(cell) - reach, 0)..min(y_of(cell) + reach + 1, grid.height) {
    for x in max(x_of(cell) - reach, 0)..min(x_of(cell) + reach + 1, grid.width) {
      is_loose[cell_at(x, y)] = true
    }
  }
}

data Slide { to: Cell, count: Count }

// Finds where a cell's slope is furthest over its limit, and how much sand has to go there.
fn Bed.find_slide(self, cell: Cell) -> Slide? {
  claim (result is none) == stands(@columns, cell)
  claim if result is some(slide) { are_near(cell, slide.to) }
  claim if result is some(slide) {
    0 < slide.count < @columns[cell].height - @columns[slide.to].height
  }

  (center_x, center_y) = (x_of(cell), y_of(cell))
  (top, repose) = (@columns[cell].height, @columns[cell].repose())
  var lowest = cell, worst = 0
  for y in max(center_y - reach, 0)..min(center_y + reach + 1, grid.height) {
    for x in max(center_x - reach, 0)..min(center_x + reach + 1, grid.width) {
      invariant every other: Cell {
        if worst == 0 and other < y * grid.width + x { not is_too_steep(@columns, cell, other) }
      }

      drop = top - @columns[cell_at(x, y)].height
      if drop <= fine_repose { continue }
      excess = drop - repose * grid.distance((center_x - x).abs(), (center_y - y).abs()) / 100
      if excess > worst { (lowest, worst) = (cell_at(x, y), excess) }
    }
  }

  if worst == 0 { return none }
  Slide { to: lowest, count: worst / 2 + overrun }
}

// Lets a cell shed sand if it's too steep. Returns whether it did.
fn Bed.slide(edit self, cell: Cell) -> Bool {
  claim @fine() == old @fine() and @coarse() == old @coarse()
  claim result == not stands(old @columns, cell)
  claim if result { @energy() < old @energy() } else { identical(@columns, old @columns) }

  slide = @find_slide(cell) else {
    @is_loose[cell] = false
    return false
  }

  proof leveling_lowers_squares(@columns[cell].height, @columns[slide.to].height, slide.count)
  @add(slide.to, @remove(cell, slide.count))
  true
}

proof fn leveling_lowers_squares(high: Int, low: Int, moved: Int) {
  require 0 < moved < high - low
  claim squared(high - moved) + squared(low + moved) < squared(high) + squared(low)
}

spec fn squared(n: Int) -> Int { n * n }

// Runs one moment of every collapse in the tray. Returns false once nothing is left to collapse.
pub fn Bed.slump(edit self) -> ignorable Bool {
  claim @fine() == old @fine() and @coarse() == old @coarse()
  claim result == not every cell: Cell { stands(old @columns, cell) }
  claim if result { @energy() < old @energy() } else { identical(@columns, old @columns) }

  var has_moved = false
  for cell in 0..cell_count {
    if @is_loose[cell] and @slide(cell) { has_moved = true }
  }

  has_moved
}

// Runs every collapse to its end.
pub fn Bed.settle(edit self) {
  claim terminates
  claim every cell: Cell { stands(@columns, cell) }
  claim @fine() == old @fine() and @coarse() == old @coarse()

  loop {
    decreases @energy()

    if not @slump() { return }
  }
}
