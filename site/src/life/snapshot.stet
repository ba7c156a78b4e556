// A tray in the form that it's saved in, between visits.
import json { Json }
import ../sand/bed { Bed }
import ../sand/column { Column }
import ../sand/grains { Grains }
import ../sand/grid { cell_count }
import ../sand/sand { Clod, Sand }
import ./colony { Colony }
import ./larva { Larva }
import ./tray { Tray, most_larvae }

// A column's fine and coarse grains that are buried, and then those on its surface.
type Layers = (u32, u32, u32, u32)

pub data Snapshot {
  columns: List<Layers>,
  air: List<Clod>,
  colony: Colony,
  larvae: List<Larva>,
  ticks: u32,
  next_id: u32,
} where columns.size == cell_count and larvae.size <= most_larvae

pub Snapshot is Json { is_saved = true }

pub fn Snapshot.of_tray(tray: Tray) -> Snapshot {
  Snapshot {
    columns: tray.sand.bed.columns.map(layers_of),
    air: tray.sand.air,
    colony: tray.colony,
    larvae: tray.larvae,
    ticks: u32(tray.ticks),
    next_id: u32(tray.next_id),
  }
}

fn layers_of(column: Column) -> Layers {
  (buried, surface) = (column.buried, column.surface)
  (u32(buried.fine), u32(buried.coarse), u32(surface.fine), u32(surface.coarse))
}

pub fn Snapshot.restore(self, seed: Int) -> Tray {
  var bed = Bed()
  for cell, layers in @columns {
    bed.add(cell, Grains { fine: layers.0, coarse: layers.1 })
    bed.add(cell, Grains { fine: layers.2, coarse: layers.3 })
  }

  Tray.resume(Sand.of_parts(bed, @air), @colony, @larvae, @ticks, @next_id, seed)
}
