// The sand that stands on one cell of the tray.
import ./grains { Count, Grains }

// A column of this many grains is as tall as a cell is wide.
pub const grains_per_cell = 100

// The steepest slopes that stand, as a drop in grains from one cell to the next. They come to 31°
// and 39°.
pub const fine_repose = 60
pub const coarse_repose = 80

const surface_depth = 60

// The top grains are kept apart from the rest, so that what was poured last is what shows, what
// slides first, and what sets the slope.
pub type Column {
  pub readonly surface: Grains = Grains {},
  pub readonly buried: Grains = Grains {},
  pub readonly height: Count = 0,
}
  claim @height == @surface.fine + @surface.coarse + @buried.fine + @buried.coarse
  claim @surface.fine + @surface.coarse <= surface_depth
  // The surface, which sets the slope, is never left thin while there's sand under it.
  claim @surface.fine + @surface.coarse >= min(@height, surface_depth)

pub fn Column.new() -> Column { Column {} }

pub fn Column.fine(self) -> Int { @surface.fine + @buried.fine }
pub fn Column.coarse(self) -> Int { @surface.coarse + @buried.coarse }

// The percentage of the surface that's coarse.
pub fn Column.coarseness(self) -> Int {
  claim 0 <= result <= 100

  if @surface.coarse == 0 { 0 } else { 100 * @surface.coarse / @surface.total() }
}

// The steepest slope that this column's surface can stand at.
pub fn Column.repose(self) -> Int {
  claim fine_repose <= result <= coarse_repose
  claim if @surface.coarse == 0 { result == fine_repose }
  claim if @surface.coarse > 0 and @surface.fine == 0 { result == coarse_repose }

  // It goes from tan 31° to tan 39° in step with the surface's share of coarse grains.
  spec total = @surface.fine + @surface.coarse
  claim result == if total == 0 { 60 } else { 60 + 20 * @surface.coarse / total }

  fine_repose + (coarse_repose - fine_repose) * @coarseness() / 100
}

pub fn Column.add(edit self, grains: Grains) {
  claim @fine() == old @fine() + grains.fine and @coarse() == old @coarse() + grains.coarse

  // The old surface is buried before any of the new sand is.
  @buried.add(@surface.split_off(max(@surface.total() + grains.total() - surface_depth, 0)))
  @surface.add(grains)
  @buried.add(@surface.split_off(max(@surface.total() - surface_depth, 0)))
  @height += grains.total()
}

// Takes `wanted` grains off the top, or all that there are.
pub fn Column.remove(edit self, wanted: Count) -> Grains {
  claim result.fine + result.coarse == min(wanted, old @height)
  claim @fine() + result.fine == old @fine() and @coarse() + result.coarse == old @coarse()

  // What lies just under the surface is taken to be more of the same, until that kind runs out.
  top = copy @surface
  var removed = @surface.split_off(wanted)
  removed.add(@buried.split_off_like(wanted - removed.total(), top))
  @surface.add(@buried.split_off_like(max(surface_depth - @surface.total(), 0), top))
  @height -= removed.total()
  removed
}
