// The saved drawings of the larvae that have flown.
import browser
import icons { Icon }
import storage
import widgets/dialog
import widgets/toasts
import ./keepsake { Keepsake }
import ./life/larva { Larva }
import ./paint/plate { paint_plate }

// Each drawing on show is a canvas, so a large album is shown a page at a time.
const page_size = 12

data Entry { key id: Text, keepsake: Keepsake }

live saved = storage.records<Keepsake>("keepsakes")

live newest_first = @saved.all
  .map((id, keepsake) => Entry { id, keepsake })
  .sorted_by(entry => (-entry.keepsake.emerged_at.ms(), entry.id[..]))

var opened: Text? = none

// Any save takes along the changes that were refused, so this makes one that changes nothing else.
task retry_saving {
  run while not @saved.is_saved

  loop {
    await sleep(3s)
    @saved.remove("no such drawing")
  }
}

var visit_began = Clock.now()

// If the browser wouldn't read the drawings, any id may be taken, so this visit uses its own.
fn safe_id(id: Str) -> Text {
  if @saved.is_unavailable { "{id} {@visit_began.ms()}" } else { id }
}

// A drawing that's saved is never replaced, and until they've been read, any may be saved.
fn write(id: Text, keepsake: Keepsake) {
  proved require not @saved.is_loading and not @saved.all.has(id)

  @saved.set(id, keepsake)
}

// A larva can fly again, after a crash or in another window. Its first drawing is the one kept.
action add(wanted_id: Text, keepsake: Keepsake) {
  overlap if running

  while @saved.is_loading { await until not @saved.is_loading }
  id = safe_id(wanted_id)
  if not @saved.all.has(id) { write(id, keepsake) }
}

// Whether a new drawing is waiting for the others to be read.
pub live is_waiting = add.running

pub action keep(larva: Larva) {
  overlap if running

  id = larva.identity()
  add(id, Keepsake.of_larva(larva, Clock.now()))
  if await toasts.show_with_button("{larva.name} has flown.", "See its drawing") {
    @opened = safe_id(id)
  }
}

action discard(id: Text) {
  overlap if running

  keepsake = copy @saved.all.get(id) else return
  @opened = none
  @saved.remove(id)
  if await toasts.show_with_button("{keepsake.name}'s drawing was discarded.", "Undo") {
    add(id, keepsake)
  }
}

fn download(name: Text) {
  canvas = document.element("canvas#plate")
  picture = await canvas.blob("image/png") else return
  Files.download(File([picture], "The travels of {name}.png", type: "image/png"))
}

fn paint_thumbnail(canvas: HTMLCanvasElement, keepsake: Keepsake) {
  canvas.width = max(F64(canvas.client_width) * window.device_pixel_ratio, 280.0)
  canvas.height = canvas.width * 3 / 4
  paint_plate(canvas, keepsake)
}

pub view Album() {
  var shown = page_size

  <section class="album" aria-label="Drawings">
    <h2>"Those who flew"</h2>
    if @newest_first.is_empty() and not @saved.is_loading {
      <p class="muted">
        "When a larva has eaten six ants, it spins a cocoon and comes out with wings. "
        "A drawing of its travels is kept here."
      </p>
    }
    <ul tabindex="-1">
      for entry in @newest_first[..min(@shown, @newest_first.size)] {
        <li>
          <button
            class="plain"
            aria-label="The travels of {entry.keepsake.name}"
            on.click={@opened = entry.id}
          >
            <canvas on.mount={paint_thumbnail(element, entry.keepsake)}></canvas>
          </button>
        </li>
      }
    </ul>
    if @newest_first.size > @shown {
      <button on.click={@shown += page_size}>"Show more"</button>
    }
    if @opened is some(id) and @saved.all.get(id) is some(keepsake) {
      <Plate key={id} id={id} keepsake={keepsake}/>
    }
  </section>
}

view Plate(id: Text, keepsake: Keepsake) {
  <dialog.Dialog class="plate" aria-label="{keepsake.name}'s drawing" on.close={@opened = none}>
    <canvas
      id="plate"
      width="1600"
      height="1200"
      role="img"
      aria-label={keepsake.description()}
      on.mount={paint_plate(element, keepsake)}
    ></canvas>
    <div class="story">
      <h2>{keepsake.name}</h2>
      <p class="muted">{keepsake.legend()}</p>
      if keepsake.earlier_story() is some(story) { <p>{story}</p> }
      <ol>
        for chapter in keepsake.chapters() {
          <li><span class="numbers">{chapter.numbers()}</span>" "<span>{chapter.story}</span></li>
        }
      </ol>
      <button class="primary" on.click={await download(keepsake.name)}>
        <Icon name={icons.download}/>"Download"
      </button>
      <div class="row">
        <button class="ghost" on.click={discard(id)}>"Discard"</button>
        <button class="end" autofocus on.click={@opened = none}>"Close"</button>
      </div>
    </div>
  </dialog.Dialog>
}
