// The list of larvae beside the tray, and the latest news of them.
import ./keeper
import ./life/larva { Larva, meals_to_pupate }
import ./life/pace { clock_face }
import ./life/tray { most_larvae }
import ./wording

pub view Roster() {
  live ids = keeper.tray.ids_outside_jar()

  <section class="roster" aria-label="Larvae">
    <h2>"Larvae " <small>"{keeper.tray.population()} of {most_larvae}"</small></h2>
    if @ids.is_empty() and not keeper.tray.jar.is_empty() {
      <p class="muted">"Everybody is in the jar. Click one to take it up."</p>
    } else if @ids.is_empty() {
      <p class="muted">"Nobody lives here. Pick the Larva tool, and click the sand."</p>
    } else {
      <p class="muted">"A larva moves when either bar fills. Pick one to see where it has been."</p>
    }
    <ul tabindex="-1">
      for id in @ids {
        larva = keeper.tray.larva(id) else continue
        <li><Row larva={larva}/></li>
      }
    </ul>
  </section>
}

view Row(larva: Larva) {
  <button
    class="plain larva"
    aria-label="Follow {larva.name}"
    aria-pressed={keeper.followed == larva.id}
    on.click={keeper.toggle_following(larva.id)}
  >
    <strong>{larva.name}</strong>
    <span class="activity">
      if keeper.tray.held_larva?.larva.id == larva.id {
        "In the tweezers"
      } else {
        {wording.activity(larva, keeper.tray.sand)}
      }
    </span>
    <Meals eaten={larva.meals}/>
  </button>
  <div class="gauges">
    <Gauge label="Hunger" percent={larva.memory.hunger_percent()}/>
    <Gauge label="Repairs" percent={larva.memory.repairs_percent()}/>
  </div>
}

pub view Meals(eaten: Int) {
  <span class="meals" role="img" aria-label="{eaten} of {meals_to_pupate} meals">
    for meal in 0..meals_to_pupate { <i class.eaten={meal < eaten}></i> }
  </span>
}

view Gauge(label: Str, percent: Int) {
  <span aria-hidden="true">{label}</span>
  <span
    class="gauge"
    class.high={percent >= 75}
    role="meter"
    aria-label={label}
    aria-valuenow={percent}
  >
    <i style.width="{percent}%"></i>
  </span>
}

pub view FieldNotes() {
  <section class="journal" aria-label="Field notes">
    <h2>"Field notes"</h2>
    if keeper.tray.journal.notes.is_empty() { <p class="muted">"No news yet."</p> }
    <ol>
      for note in keeper.tray.journal.notes {
        <li><time>{clock_face(note.ticks)}</time>" "{note.text}</li>
      }
    </ol>
  </section>
}
