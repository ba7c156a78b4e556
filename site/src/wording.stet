// What a larva is doing, in words.
import ./life/larva { Larva }
import ./sand/sand { Sand }

pub fn activity(larva: Larva, sand: Sand) -> Str {
  match larva.stage {
    :roaming(_) if not larva.is_on_deep_sand(sand) => "Needs deeper sand"
    :roaming(doodle) if doodle.landing is not none => "Looking for a spot"
    :roaming(_) => match larva.travels.last_grievance() {
      none => "Looking for a spot"
      some(:hunger) => "Moving, hungry"
      some(:repairs) => "Moving, sick of sand"
    }
    :digging(_) => "Digging"
    :waiting(_) => "Lying in wait"
    :repairing(_) => "Repairing"
    :eating(..) => "Eating"
    :cocooned(_) => "In its cocoon"
  }
}

pub fn refusal(larva: Larva) -> Text {
  reason = if larva.stage is :eating(..) { "eating" } else { "in its cocoon" }
  "{larva.name} is {reason}, and can't be lifted."
}
