import random
import ./life/setup { Setup }
import ./life/site { Surroundings }
import ./samples { sample }
import ./sand/landscape

test "a keepsake tells its story" {
  keepsake = sample("Moss", 0)
  expect keepsake.summary() == "2 pits and 148 cm of trail in 3 min 5 s"
  expect keepsake.stays.map(stay => stay.story())
    == ["Caught nothing, and left hungry.", "Caught 6 ants, and spun its cocoon."]
  expect Stay { ..keepsake.stays[0], meals: 1, ending: :repairs }.story()
    == "Caught 1 ant, and left tired of repairs."
}

test "a stay ends for the reason that its larva left" {
  expect [some(Grievance.hunger), some(:repairs), none].map(ending) == [:hunger, :repairs, :cocoon]
}

test "a real life's keepsake has all of its path and meals, and reads back as it was saved" {
  var tray = Setup.riverbank.make(4), flown = 0
  while flown < 3 {
    for report in tray.tick() {
      if report.news != :emerged { continue }
      flown += 1
      keepsake = Keepsake.of_larva(report.larva, Clock.now())
      path = report.larva.travels.path
      expect keepsake.path.size == path.size

      // The larvae were set down five seconds apart.
      expect Int(keepsake.lifetime_ticks) == tray.ticks - 150 * report.larva.id
      expect every i in 0..path.size { keepsake.path[i].point().distance_to(path[i]) < 0.08 }
      expect keepsake.stays.sum(stay => Int(stay.meals)) == 6
      expect keepsake.stays.find_where(stay => stay.ending == :cocoon) == keepsake.stays.size - 1
      expect json.try_decode<Keepsake>(json.encode(keepsake)) == keepsake
    }
  }
}

test "a keepsake says what's left out, whether that's trail or pits" {
  whole = sample("Moss", 0)
  expect whole.caveat() is none and whole.earlier_story() is none and whole.first_number() == 1
  expect Keepsake { ..whole, is_path_cut: true }.earlier_story() is none
  short = Keepsake { ..whole, earlier_pits: 1 }
  expect short.caveat() == "Only its latest travels are drawn"
  expect short.earlier_story() == "1 earlier pit caught nothing."
  expect short.legend()
    == "The ink is blue where it was set down, and rust where it flew. These were its latest pits."
}

test "a drawing that was saved before any travels were dropped still has all its pits" {
  stay = `{"center":{"x":900,"y":300},"radius":95,"meals":0,"ending":"hunger"}`
  head =
    `{"name":"Moss","emerged_at":"2027-01-15T08:00:00Z","lifetime_ticks":5550,"centimeters":148`
  stays = List.filled(250, stay).join(",")
  keepsake = json.decode<Keepsake>(head + `,"path":[{"x":400,"y":300}],"stays":[` + stays + "]}")
  expect keepsake.summary() == "250 pits and 148 cm of trail in 3 min 5 s"
  expect keepsake.stays.size == 250 and keepsake.first_number() == 1 and keepsake.caveat() is none
}

test "a larva that's lifted from its first pit has that story, and one carry, when it flies" {
  var larva = Larva(0, "Moss", Vector { x: 60.0, y: 64.0 }, 0.0)
  var sand = landscape.level(1100), rng = random.new(1), lifted_at: Vector? = none
  while not larva.has_emerged() {
    _ = larva.tick(Surroundings {}, edit sand, edit rng)
    sand.advance()
    if larva.meals == 3 and larva.is_hunting() and lifted_at is none {
      lifted_at = larva.position
      larva.lift()
      larva.carry_to(Vector { x: 140.0, y: 64.0 })
    }

    _ = larva.try_catch(larva.position)
  }

  keepsake = Keepsake.of_larva(larva, Clock.now())
  expect keepsake.stays.map(stay => stay.story())
    == ["Caught 3 ants, and was lifted out.", "Caught 3 ants, and spun its cocoon."]
  [carry] = keepsake.carries else panic("it was carried once")
  expect some(keepsake.path[carry - 1]) == lifted_at.map(dot)
  expect keepsake.path[carry] == Dot { x: 1400, y: 640 }
}

test "the list joins consecutive pits that have the same story, and no others" {
  [hungry, last] = sample("Moss", 0).stays else panic("it has two pits")
  tired = Stay { ..hungry, ending: :repairs }
  keepsake = Keepsake { ..sample("Moss", 0), stays: [hungry, hungry, hungry, tired, last] }
  expect keepsake.chapters().map(it => "{it.numbers()} {it.story}") == [
    "1–3. Caught nothing, and left hungry.",
    "4. Caught nothing, and left tired of repairs.",
    "5. Caught 6 ants, and spun its cocoon.",
  ]
  expect keepsake.summary().starts_with("5 pits")

  stays = [hungry, Stay { ..hungry, meals: 1 }, hungry, hungry]
  expect Keepsake { ..keepsake, stays, earlier_pits: 8 }.chapters().map(it => it.numbers())
    == ["9.", "10.", "11–12."]
}

test "however long a life was, its drawing can be saved, and has its true figures" {
  large = each(4_294_967_296, 1_000_000_000_000)
  (age, centimeters, pits) = each((large, 0, 0), (0, large, 0), (0, 0, large))
  text = json.encode(Larva(0, "Moss", Vector {}, 0.0))
    .replace(`"age":0`, "\"age\":{age}")
    .replace(`"distance":0`, "\"distance\":{5 * centimeters}")
    .replace(`"pits":0`, "\"pits\":{pits}")
  keepsake = Keepsake.of_larva(json.decode<Larva>(text), Clock.now())
  saved = json.decode<Keepsake>(json.encode(keepsake))
  expect saved.lifetime_ticks == age and saved.centimeters == centimeters
  expect saved.pit_count() == pits
}
