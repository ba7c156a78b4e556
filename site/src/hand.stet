// The tool that's in the keeper's hand, and where it's being used.
import ./keeper
import ./sand/grid
import ./sand/spout { Flow, Spout }
import ./sand/vector { Vector }

pub table Tool | label: Str    | flow: Flow? {
  larva        | "Larva"       | none
  door         | "Ant door"    | none
  fine         | "Fine sand"   | some(:fine)
  coarse       | "Coarse sand" | some(:coarse)
  scoop        | "Scoop"       | some(:out)
  brush        | "Brush"       | some(:level)
  tweezers     | "Tweezers"    | none
}

// What's holding the tool down. Only the same finger or key lets it go.
pub type Grip = pointer(id: Int) | key

// `last` is where the sand last flowed.
data Stroke { grip: Grip, flow: Flow, last: Vector }

// A press of the tweezers. Letting go sets down what they hold, unless it ends the click that
// lifted it. That click becomes a drag once it strays more than `slack` cells from where it began.
data Squeeze { grip: Grip, from: Vector, slack: F64, sets_down: Bool }

pub var tool = Tool.larva
pub var spout = Spout.cup
pub var aim: Vector? = none
var last_aim = grid.middle
var stroke: Stroke? = none
var squeeze: Squeeze? = none

pub live is_flowing = @stroke is not none
live pressed_by = if @stroke is some(stroke) { some(stroke.grip) } else { @squeeze?.grip }

// What's in the tweezers stays in sight when the pointer or the focus goes elsewhere.
pub live place = if keeper.tray.is_holding() { @last_aim } else { @aim else grid.middle }

pub fn pick_up(chosen: Tool) {
  if chosen != :tweezers { put_back() }
  @tool = chosen
  @stroke = none
}

pub fn put_back() {
  @squeeze = none
  keeper.put_back()
}

pub fn set_spout(chosen: Spout) { @spout = chosen }

pub fn move(grip: Grip, to: Vector) {
  if @pressed_by is some(other) and other != grip { return }
  @last_aim = grid.inside(to, 0.0)
  @aim = @last_aim
  if edit @squeeze is some(squeeze) and squeeze.from.distance_to(to) > squeeze.slack {
    squeeze.sets_down = true
  }
}

pub fn press(grip: Grip, at: Vector, slack: F64 = 0.0) {
  if @pressed_by is not none { return }
  move(grip, at)
  point = @last_aim
  if @tool.flow is some(flow) {
    @stroke = Stroke { grip, flow, last: point }

    // A click that's over within one tick still pours something.
    work()
  }

  if @tool == :larva { keeper.add_larva(point) }
  if @tool == :door { keeper.toggle_door(point) }
  if @tool == :tweezers {
    was_holding = keeper.tray.is_holding()
    if not was_holding { keeper.lift(point) }
    @squeeze = Squeeze { grip, from: at, slack, sets_down: was_holding }
  }
}

pub fn release(grip: Grip, is_over_jar: Bool = false) {
  if @squeeze is some(squeeze) and squeeze.grip == grip {
    if squeeze.sets_down {
      if is_over_jar { keeper.put_in_jar() } else { keeper.set_down(@last_aim) }
    }

    @squeeze = none
  }

  if @stroke?.grip != grip { return }

  // The stroke runs on to where it was let go.
  if @stroke?.last != @aim { work() }
  @stroke = none
}

// The pointer or the focus has gone elsewhere. The tweezers keep what they hold.
pub fn withdraw(grip: Grip) {
  if @squeeze?.grip == grip { @squeeze = none }
  release(grip)
  if @pressed_by is none { @aim = none }
}

// Lets the sand flow for one tick.
pub fn work() {
  so_far = copy @stroke else return
  to = @aim else return
  keeper.sweep(@spout, so_far.flow, so_far.last, to)
  @stroke = Stroke { ..so_far, last: to }
}

// A button or a key that's let go in another window is never reported.
task let_go_when_away {
  loop {
    await Window.wait_for(["blur"])
    @stroke = none
    @squeeze = none
  }
}
