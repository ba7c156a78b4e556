// The tray's goings-on, in words.
import ./life/larva { Larva, News }
import ./sand/sand { Sand }

pub fn activity(larva: Larva, sand: Sand) -> Str {
  match larva.stage {
    :roaming(_) if not larva.is_on_deep_sand(sand) => "Needs deeper sand"
    :roaming(doodle) if doodle.landing is not none => "Looking for a spot"
    :roaming(_) => match larva.travels.last_grievance() {
      none => "Looking for a spot"
      some(:hunger) => "Moving, hungry"
      some(:repairs) => "Moving, sick of sand"
    }
    :digging(_) => "Digging"
    :waiting(_) => "Lying in wait"
    :repairing(_) => "Repairing"
    :eating(..) => "Eating"
    :cocooned(_) => "In its cocoon"
  }
}

pub fn headline(name: Str, news: News) -> Text {
  match news {
    :settled => "{name} began a pit."
    :left(:hunger) => "{name} went hungry, and left its pit."
    :left(:repairs) => "{name} tired of repairs, and left its pit."
    :caught => "{name} caught an ant."
    :molted => "{name} grew, and is widening its pit."
    :pupated => "{name} spun a cocoon."
    :emerged => "{name} emerged, and flew away."
  }
}

// This is of the larva as it was just before.
pub fn lifting(larva: Larva) -> Text {
  "{larva.name} was lifted{if larva.pit() is none { "" } else { " out of its pit" }}."
}

pub fn refusal(larva: Larva) -> Text {
  reason = if larva.stage is :eating(..) { "eating" } else { "in its cocoon" }
  "{larva.name} is {reason}, and can't be lifted."
}
