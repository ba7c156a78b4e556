// All of the sand, whether it's lying in the tray or flying over it. Nothing outside this file can
// move a grain.
import json { Json }
import math { tau }
import ./bed { Bed, is_fair_share, stands }
import ./column { Column }
import ./grains { Count, Grains }
import ./grid { Cell, cell_under }
import ./vector { Vector }

// The tray takes no more sand where it's this many grains deep.
pub const brim = 2400

// A pinch of sand in flight. It lands when its age reaches its flight time, in ticks.
pub data Clod { grains: Grains, from: Vector, to: Vector, flight_time: Int, age: Int = 0 }
pub Clod is Json

// `stock` is what has been poured in, less what has been scooped out.
pub type Sand { pub readonly bed: Bed, pub readonly air: List<Clod>, pub readonly stock: Grains }
  // Every grain of each kind is in the bed or in the air, and there are no others.
  claim @stock.fine == @bed.fine() + @air.sum(clod => clod.grains.fine)
  claim @stock.coarse == @bed.coarse() + @air.sum(clod => clod.grains.coarse)
  claim every method except [pour, scoop] { @stock == old @stock }

pub fn Sand.new() -> Sand { Sand { bed: Bed(), air: [], stock: Grains {} } }

// Takes stock of sand that's already in place, as when a saved tray is put back.
pub fn Sand.of_parts(take bed: Bed, take air: List<Clod>) -> Sand {
  stock = Grains {
    fine: bed.columns.sum(column => column.fine()) + air.sum(clod => clod.grains.fine),
    coarse: bed.columns.sum(column => column.coarse()) + air.sum(clod => clod.grains.coarse),
  }

  Sand { bed, air, stock }
}

pub fn Sand.column_under(self, point: Vector) -> read Column { @bed.columns[cell_under(point)] }

// Returns how many grains it added.
pub fn Sand.pour(edit self, at: Vector, grains: Grains) -> ignorable Int {
  spec has_room = old @column_under(at).height < 2400
  claim @stock.fine == old @stock.fine + (if has_room { grains.fine } else { 0 })
  claim @stock.coarse == old @stock.coarse + (if has_room { grains.coarse } else { 0 })

  if @column_under(at).height >= brim { return 0 }
  @bed.add(cell_under(at), grains)
  @stock.add(grains)
  grains.total()
}

// Returns how many grains it took.
pub fn Sand.scoop(edit self, at: Vector, wanted: Count) -> ignorable Int {
  spec taken = min(wanted, old @column_under(at).height)
  claim @stock.fine + @stock.coarse == old @stock.fine + old @stock.coarse - taken
  claim @stock.fine <= old @stock.fine and @stock.coarse <= old @stock.coarse

  removed = @bed.remove(cell_under(at), wanted)
  @stock.fine -= removed.fine
  @stock.coarse -= removed.coarse
  removed.total()
}

// Pushes sand along the ground, as a plowing larva or a scrambling ant does.
pub fn Sand.shove(edit self, from: Vector, to: Vector, wanted: Count) {
  @bed.add(cell_under(to), @bed.remove(cell_under(from), wanted))
}

// Throws sand into the air. What's thrown at a wall drops at the foot of it.
pub fn Sand.flick(edit self, from: Vector, to: Vector, wanted: Count) {
  grains = @bed.remove(cell_under(from), wanted)
  if grains.total() == 0 { return }
  flight_time = 8 + (from.distance_to(to) / 2.5).to_int_clamped(0, 30)
  @air.push(Clod { grains, from, to: grid.inside(to, 0.5), flight_time })
}

// Whether there's no pit, heap or furrow, and nothing that's about to land or slide and make one.
pub spec fn Sand.is_level(self) -> Bool {
  @air.is_empty()
    and (every a in @bed.columns {
      every b in @bed.columns { a.height - b.height <= 1 }
    })
    and every cell: Cell { stands(@bed.columns, cell) }
}

// Levels and mixes all of the sand. What's in the air goes in too, or it would land in heaps.
pub fn Sand.shake(edit self) {
  claim every column in @bed.columns { is_fair_share(column, @stock) }
  claim @is_level()

  @bed = Bed.level(@stock)
  @air.clear()
}

// One tick, in which flying sand flies on or lands, and every slope that's too steep gives way.
pub fn Sand.advance(edit self) {
  // The bed that it leaves is one that has just had a step of collapse.
  claim any Bed.slump(slumped) returned _ { identical(slumped, @bed) }
  claim every clod in @air { clod.age < clod.flight_time }

  for i in reverse 0..@air.size {
    @air[i].age += 1
    if @air[i].age >= @air[i].flight_time { land(@air.swap_remove(i), edit @bed) }
  }

  @bed.slump()
}

// A clod breaks up as it lands, and is spread over nine cells.
fn land(clod: Clod, edit bed: Bed) {
  claim bed.fine() == old bed.fine() + clod.grains.fine
  claim bed.coarse() == old bed.coarse() + clod.grains.coarse

  var rest = clod.grains
  for side in 0..8 {
    share = clod.grains.total() / if side % 2 == 0 { 8 } else { 14 }
    bed.add(cell_under(clod.to + Vector.polar(tau * F64(side) / 8.0, 1.2)), rest.split_off(share))
  }

  bed.add(cell_under(clod.to), rest)
}

pub fn Sand.settle(edit self) { @bed.settle() }
