// The button and the dialog for starting again.
import icons { Icon }
import widgets/dialog
import ./keeper
import ./life/setup { Setup }

pub view NewTray() {
  var is_choosing = false

  <button on.click={@is_choosing = true}><Icon name={icons.rotate_ccw}/>"New tray"</button>
  if @is_choosing {
    <dialog.Dialog aria-label="A new tray" on.close={@is_choosing = false}>
      <div class="stack">
        <h2>"A new tray"</h2>
        <p class="muted">
          "The larvae that are on the sand will be let go. Your drawings and the jar are kept, and "
          "a larva in the tweezers goes into the jar. The jar's larvae count toward the twelve."
        </p>
        for setup in Setup.all {
          <button
            class="plain choice"
            aria-label={setup.title}
            on.click={
              keeper.start_over(setup)
              @is_choosing = false
            }
          >
            <strong>{setup.title}</strong>
            <span>{setup.description}</span>
          </button>
        }
        <button autofocus on.click={@is_choosing = false}>"Keep this tray"</button>
      </div>
    </dialog.Dialog>
  }
}
