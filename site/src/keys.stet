// The keyboard's shortcuts, which work anywhere on the page.
import widgets/shortcuts { Command }
import ./clock
import ./guide
import ./hand { Tool }

pub type Shortcut = pick_up(Tool) | put_back | pause | help

// The tools are numbered from 1, in the toolbar's order.
fn command_for(tool: Tool) -> Command<Shortcut> {
  Command { id: :pick_up(tool), label: tool.label, keys: "{Int(tool) + 1}" }
}

pub live commands: List<Command<Shortcut>> = Tool.all.map(command_for) + [
  Command { id: :put_back, label: "Put back what's held", keys: "escape" },
  Command { id: :pause, label: "Pause or resume", keys: "p" },
  Command { id: :help, label: "This guide", keys: "?" },
]

var listener = shortcuts.Listener()

pub fn press(event: KeyEvent) {
  match @listener.press(event, @commands) {
    some(:pick_up(tool)) => hand.pick_up(tool)
    some(:put_back) => hand.put_back()
    some(:pause) => clock.toggle_pause()
    some(:help) => guide.open()
    none => {}
  }
}
