// The field guide.
import icons { Icon }
import widgets/dialog
import widgets/shortcuts
import ./keys

var is_open = false

pub fn open() { @is_open = true }

pub view Guide() {
  <button on.click={open()}><Icon name={icons.book_open}/>"Guide"</button>
  if @is_open {
    <dialog.Dialog class="guide" aria-label="Field guide" on.close={@is_open = false}>
      <header>
        <h2>"Keeping antlions"</h2>
        <button on.click={@is_open = false}>"Close"</button>
      </header>
      <div class="pages">
        <section>
          <h3>"Digging"</h3>
          <p>
            "A larva backs around in shrinking circles and flicks sand over its head. Then it "
            "waits at the bottom with its jaws open. The sand has to land somewhere, and that may "
            "be in a neighbor's pit."
          </p>
          <h3>"Moving house"</h3>
          <p>
            "Each larva remembers its last forty seconds in its pit. It leaves if they held no "
            "meal, or too much repair work. The better it has eaten, the more repairs it puts up "
            "with."
          </p>
          <h3>"Growing up"</h3>
          <p>
            "After two ants and again after four, it grows and widens its pit. After six it spins "
            "a cocoon and flies, and you keep a drawing of its travels. The hardest lives make "
            "the best drawings."
          </p>
          <h3>"Tweezers"</h3>
          <p>
            "Click to lift the nearest larva or ant, which a ring shows, and click again to set it "
            "down. Dragging does both, and they work while paused. A larva that's eating or in its "
            "cocoon can't be lifted. Escape, another tool or a reload puts back what you hold."
          </p>
          <p>
            "A lifted larva loses its pit, even if it's put back. It keeps its name, meals, size "
            "and travels, and tries to dig close to where it's set down. The carry is a dashed line "
            "in its trail, and adds no centimeters. An ant just walks on, so you can feed a larva "
            "by setting one down in its pit."
          </p>
          <h3>"Shake level"</h3>
          <p>
            "A shake levels the whole tray at once, and mixes its fine and coarse sand. No grain is "
            "added or lost. It can't be undone, so it asks first. Only the sand changes: larvae and "
            "ants stay where they are. A larva tries to repair its filled pit, and may tire of it."
          </p>
        </section>
        <section>
          <h3>"Sand and ants"</h3>
          <p>
            "Fine sand slides at 31°, and takes ants down with it. Coarse sand holds until 39°, "
            "and gives them a footing. Ants head from their door across the middle of the tray, "
            "so a pit near the door robs those behind it."
          </p>
          <h3>"The jar"</h3>
          <p>
            "Click the jar, or drag to it, to put in the larva that you hold. It takes no ants. "
            "With nothing held, click one of its larvae to take that one up. Time stands still in "
            "the jar and in the tweezers."
          </p>
          <p>
            "The jar is saved with the tray and outlasts New tray, which puts a held larva in it. "
            "Its larvae count toward the twelve, so a new tray gets only as many as there's room "
            "for."
          </p>
          <h3>"Keys"</h3>
          <shortcuts.Sheet commands={keys.commands}/>
          <p>
            "On the tray, the arrow keys aim, and Enter uses the tool. An arrow key moves the aim "
            "four cells, or one cell with Shift held. Tab goes on from the tray to the jar."
          </p>
        </section>
      </div>
    </dialog.Dialog>
  }
}
