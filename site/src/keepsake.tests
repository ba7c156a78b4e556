import ./life/setup { Setup }
import ./samples { sample }

test "a keepsake tells its story" {
  keepsake = sample("Moss", 0)
  expect keepsake.summary() == "2 pits and 148 cm of trail in 3 min 5 s"
  expect keepsake.stays.map(stay => stay.story())
    == ["Caught nothing, and left hungry.", "Caught 6 ants, and spun its cocoon."]
  expect Stay { ..keepsake.stays[0], meals: 1, ending: :repairs }.story()
    == "Caught 1 ant, and left tired of repairs."
}

test "a stay ends for the reason that its larva left" {
  expect [some(Grievance.hunger), some(:repairs), none].map(ending) == [:hunger, :repairs, :cocoon]
}

test "a real life's keepsake has all of its path and meals, and reads back as it was saved" {
  var tray = Setup.riverbank.make(4), flown = 0
  while flown < 3 {
    for report in tray.tick() {
      if report.news != :emerged { continue }
      flown += 1
      keepsake = Keepsake.of_larva(report.larva, Clock.now())
      path = report.larva.travels.path
      expect keepsake.path.size == path.size

      // The larvae were set down five seconds apart.
      expect Int(keepsake.lifetime_ticks) == tray.ticks - 150 * report.larva.id
      expect every i in 0..path.size { keepsake.path[i].point().distance_to(path[i]) < 0.08 }
      expect keepsake.stays.sum(stay => Int(stay.meals)) == 6
      expect keepsake.stays.find_where(stay => stay.ending == :cocoon) == keepsake.stays.size - 1
      expect json.try_decode<Keepsake>(json.encode(keepsake)) == keepsake
    }
  }
}

test "a keepsake says what's left out, whether that's trail or pits" {
  whole = sample("Moss", 0)
  expect whole.caveat() is none and whole.earlier_story() is none and whole.first_number() == 1
  expect Keepsake { ..whole, is_path_cut: true }.earlier_story() is none
  short = Keepsake { ..whole, earlier_pits: 1 }
  expect short.caveat() == "Only its latest travels are drawn"
  expect short.earlier_story() == "1 earlier pit caught nothing."
  expect short.legend()
    == "The ink is blue where it was set down, and rust where it flew. These were its latest pits."
}

test "a drawing that was saved before any travels were dropped still has all its pits" {
  stay = `{"center":{"x":900,"y":300},"radius":95,"meals":0,"ending":"hunger"}`
  head =
    `{"name":"Moss","emerged_at":"2027-01-15T08:00:00Z","lifetime_ticks":5550,"centimeters":148`
  stays = List.filled(250, stay).join(",")
  keepsake = json.decode<Keepsake>(head + `,"path":[{"x":400,"y":300}],"stays":[` + stays + "]}")
  expect keepsake.summary() == "250 pits and 148 cm of trail in 3 min 5 s"
  expect keepsake.stays.size == 250 and keepsake.first_number() == 1 and keepsake.caveat() is none
}
