// The button for shaking the tray level, and the question that it asks first.
import icons { Icon }
import widgets/dialog
import ./keeper

const warning = "Every pit, heap and furrow will go, and the fine and coarse sand will be mixed. "
  + "Larvae and ants stay where they are. This can't be undone."

action ask_to_shake() {
  skip if running

  is_sure = await dialog.confirm(
    "Shake the tray level?",
    detail: warning,
    accept: "Shake",
    is_destructive: true,
  )
  if is_sure { keeper.shake() }
}

pub view ShakeLevel() {
  <button on.click={ask_to_shake()}><Icon name={icons.vibrate}/>"Shake level"</button>
}
