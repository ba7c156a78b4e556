// The jar under the tray, where larvae keep.
import page
import ./hand
import ./keeper
import ./roster { Meals }

data Occupant { key id: Int, name: Text, meals: Int }

// Whether a pointer that's being dragged from the tray is over the jar.
pub fn is_under(event: PointerEvent) -> Bool {
  jar = page.rect("#jar") else return false
  0.0 <= event.client_x - jar.x <= jar.width and 0.0 <= event.client_y - jar.y <= jar.height
}

// A click on one of the jar's larvae is a click on the jar, unless the tweezers are empty.
fn click_larva(id: Int) {
  if keeper.tray.is_holding() { return keeper.put_in_jar() }
  hand.pick_up(:tweezers)
  keeper.take_from_jar(id)
  Window.focus("tray")
}

pub view Jar() {
  live is_holding = keeper.tray.is_holding()
  live occupants = keeper.tray.jar
    .map(larva => Occupant { id: larva.id, name: larva.name, meals: larva.meals })
    .sorted_by(occupant => occupant.id)

  <section
    id="jar"
    class="jar"
    class.ready={keeper.tray.held_larva is not none}
    aria-label="The jar"
  >
    <button class="plain lid" aria-label="Put in the jar" on.click={keeper.put_in_jar()}>
      <svg viewBox="0 0 24 24" aria-hidden="true">
        <path d="M7 2h10v3H7zM8 5Q5 7 5 10v9q0 3 3 3h8q3 0 3-3v-9q0-3-3-5M5 16h14"/>
      </svg>
      "Jar"
    </button>
    if @occupants.is_empty() {
      <p class="muted">"Empty. Bring a larva here with the tweezers, and its time stands still."</p>
    } else {
      <ul>
        for occupant in @occupants {
          <li>
            <button
              class="plain"
              aria-label={
                if @is_holding { "Put in with {occupant.name}" } else { "Take up {occupant.name}" }
              }
              on.click={click_larva(occupant.id)}
            >
              <strong>{occupant.name}</strong>
              <Meals eaten={occupant.meals}/>
            </button>
          </li>
        }
      </ul>
    }
  </section>
}
