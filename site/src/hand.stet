// The tool that's in the keeper's hand, and where it's being used.
import ./keeper
import ./sand/grid
import ./sand/spout { Flow, Spout }
import ./sand/vector { Vector }

pub table Tool | label: Str    | flow: Flow? {
  larva        | "Larva"       | none
  door         | "Ant door"    | none
  fine         | "Fine sand"   | some(:fine)
  coarse       | "Coarse sand" | some(:coarse)
  scoop        | "Scoop"       | some(:out)
  brush        | "Brush"       | some(:level)
}

// What's holding the tool down. Only the same finger or key lets it go.
pub type Grip = pointer(id: Int) | key

// `last` is where the sand last flowed.
data Stroke { grip: Grip, flow: Flow, last: Vector }

pub var tool = Tool.larva
pub var spout = Spout.cup
pub var aim: Vector? = none
var stroke: Stroke? = none

pub live is_flowing = @stroke is not none

pub fn pick_up(chosen: Tool) {
  @tool = chosen
  @stroke = none
}

pub fn set_spout(chosen: Spout) { @spout = chosen }

pub fn move(grip: Grip, to: Vector) {
  if @stroke is some(held) and held.grip != grip { return }
  @aim = grid.inside(to, 0.0)
}

pub fn press(grip: Grip, at: Vector) {
  if @is_flowing { return }
  point = grid.inside(at, 0.0)
  @aim = point
  if @tool.flow is some(flow) {
    @stroke = Stroke { grip, flow, last: point }

    // A click that's over within one tick still pours something.
    work()
  }

  if @tool == :larva { keeper.add_larva(point) }
  if @tool == :door { keeper.toggle_door(point) }
}

pub fn release(grip: Grip) {
  if @stroke?.grip != grip { return }

  // The stroke runs on to where it was let go.
  if @stroke?.last != @aim { work() }
  @stroke = none
}

// The pointer or the focus has gone elsewhere.
pub fn withdraw(grip: Grip) {
  release(grip)
  if not @is_flowing { @aim = none }
}

// Lets the sand flow for one tick.
pub fn work() {
  held = copy @stroke else return
  to = @aim else return
  keeper.sweep(@spout, held.flow, held.last, to)
  @stroke = Stroke { ..held, last: to }
}

// A button or a key that's let go in another window is never reported.
task let_go_when_away {
  loop {
    await Window.wait_for(["blur"])
    @stroke = none
  }
}
