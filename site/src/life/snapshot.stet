// A tray in the form that it's saved in, between visits.
import json { Json }
import ../sand/bed { Bed }
import ../sand/column { Column }
import ../sand/grains { Grains }
import ../sand/grid { cell_count }
import ../sand/sand { Clod, Sand }
import ./colony { Colony }
import ./journal { Journal }
import ./larva { Larva }
import ./progress { Progress }
import ./tray { Contents, Tray, most_larvae }

// A column's fine and coarse grains that are buried, and then those on its surface.
type Layers = (u32, u32, u32, u32)

spec fn fine_in(layers: Layers) -> Int { Int(layers.0) + layers.2 }
spec fn coarse_in(layers: Layers) -> Int { Int(layers.1) + layers.3 }

// The last `in_jar` of the larvae are in the jar. They share one list so that a page from before
// there was a jar, which may still be open, finds them in its tray and doesn't lose them. The
// fields' names are those in the saved text, which is why `edits` and `ticks` aren't one Progress.
pub data Snapshot {
  columns: List<Layers>,
  air: List<Clod>,
  colony: Colony,
  larvae: List<Larva>,
  ticks: Size,
  next_id: Size,
  edits: Int = 0,
  journal: Journal = Journal(),
  in_jar: Size = 0,
} where columns.size == cell_count and in_jar <= larvae.size <= most_larvae

pub Snapshot is Json { is_saved = true }

pub fn Snapshot.progress(self) -> Progress { Progress { edits: @edits, ticks: @ticks } }

// Whether this has all of a tray's grains of each kind, its larvae just as they are, its age
// and its notes. Only an old save's larvae can differ, and only in their pits and their spacing.
spec fn Snapshot.holds(self, tray: Tray) -> Bool {
  fine = @columns.sum(fine_in) + @air.sum(clod => clod.grains.fine)
  coarse = @columns.sum(coarse_in) + @air.sum(clod => clod.grains.coarse)
  everyone = tray.larvae_once_put_back() + tray.jar_once_put_back()
  fine == tray.sand.stock.fine
    and coarse == tray.sand.stock.coarse
    and @larvae.size == everyone.size
    and @in_jar == tray.jar_once_put_back().size
    and (every i, larva in everyone { larva.is_restored_from(@larvae[i]) })
    and @ticks == tray.ticks
    and @edits == tray.edits
    and identical(@journal, tray.journal)
}

// What's in the tweezers is saved where it came from.
pub fn Snapshot.of_tray(tray: Tray) -> Snapshot {
  claim result.holds(tray)
    and identical(result.larvae, tray.larvae_once_put_back() + tray.jar_once_put_back())
  claim result.colony.is_put_back_from(tray.colony)

  // However long a tray has run, it can be saved. A cell's depth doesn't grow with age.
  claim never panics except [layers_of]

  var colony = tray.colony
  colony.put_back()
  jar = tray.jar_once_put_back()
  Snapshot {
    columns: tray.sand.bed.columns.map(layers_of),
    air: tray.sand.air,
    colony,
    larvae: tray.larvae_once_put_back() + jar,
    ticks: tray.ticks,
    next_id: tray.next_id,
    edits: tray.edits,
    journal: tray.journal,
    in_jar: jar.size,
  }
}

fn layers_of(column: Column) -> Layers {
  (buried, surface) = (column.buried, column.surface)
  (u32(buried.fine), u32(buried.coarse), u32(surface.fine), u32(surface.coarse))
}

pub fn Snapshot.restore(self, seed: Int) -> Tray {
  claim @holds(result) and identical(result.colony, @colony) and result.held_larva is none

  var bed = Bed()
  for cell, layers in @columns {
    invariant bed.fine() == @columns[..cell].sum(fine_in)
    invariant bed.coarse() == @columns[..cell].sum(coarse_in)

    bed.add(cell, Grains { fine: layers.0, coarse: layers.1 })
    bed.add(cell, Grains { fine: layers.2, coarse: layers.3 })
  }

  everyone = @larvae.map(larva => larva.up_to_date())
  on_sand = everyone.size - @in_jar
  contents = Contents {
    sand: Sand.of_parts(bed, @air),
    colony: @colony,
    larvae: everyone[..on_sand],
    jar: everyone[on_sand..],
    journal: @journal,
    progress: @progress(),
    next_id: @next_id,
  }

  Tray.resume(contents, seed)
}
