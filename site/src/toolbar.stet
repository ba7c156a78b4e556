// The tools above the tray, and the hint and the tallies below it.
import icons { Icon }
import ./hand { Tool }
import ./keeper
import ./life/colony { Traffic }
import ./life/pace { clock_face }
import ./life/tray { Tray }
import ./sand/spout { Spout }

pub view Toolbar() {
  <div class="toolbar">
    <div class="tools" role="group" aria-label="Tool">
      for tool in Tool.all {
        <button aria-pressed={hand.tool == tool} on.click={hand.pick_up(tool)}>
          <ToolIcon tool={tool}/>
          {tool.label}
        </button>
      }
    </div>
    if hand.tool.flow is not none {
      <div class="segmented" role="group" aria-label="Size">
        <span>"Size"</span>
        for spout in Spout.all {
          <button aria-pressed={hand.spout == spout} on.click={hand.set_spout(spout)}>
            {spout.label}
          </button>
        }
      </div>
    } else {
      <div class="segmented" role="group" aria-label="Ants">
        <span>"Ants"</span>
        for traffic in Traffic.all {
          <button
            aria-pressed={keeper.tray.colony.traffic == traffic}
            on.click={keeper.set_traffic(traffic)}
          >
            {traffic.label}
          </button>
        }
      </div>
    }
  </div>
}

view ToolIcon(tool: Tool) {
  match tool {
    :larva => <Icon name={icons.bug}/>
    :door => <Icon name={icons.door_open}/>
    :fine => <span class="swatch fine"></span>
    :coarse => <span class="swatch coarse"></span>
    :scoop => <Icon name={icons.shovel}/>
    :brush => <Icon name={icons.paintbrush}/>
    :tweezers => <svg class="tweezers" viewBox="0 0 24 24" aria-hidden="true">
      <path d="M3 16Q8 7 21 3Q17 16 8 21"/>
    </svg>
  }
}

table hint(tool: Tool) -> Str {
  :larva    => "Click the sand to set a larva down. It will dig close by."
  :door     => "Click near a wall to open a door for ants, or click a door to close it."
  :fine     => "Hold to pour. Fine sand slumps easily, and ants can't grip it."
  :coarse   => "Hold to pour. Coarse sand stands steeper, and ants can climb it."
  :scoop    => "Hold to take sand out of the tray."
  :brush    => "Hold to smooth old pits and trails away. No sand is added or lost."
  :tweezers => "Click a larva or an ant to lift it, and click again to set it down. Or drag it."
}

fn advice(tool: Tool, tray: Tray) -> Text {
  (name, places) = match tray.held() {
    some(:larva(larva)) => (larva.name, "the sand or the jar")
    some(:ant(_)) => ("an ant", "the sand")
    none => return hint(tool)
  }

  "You're holding {name}. Click {places} to set it down. Escape or another tool puts it back."
}

pub view Caption() {
  live stock = keeper.tray.sand.stock

  <div class="caption">
    <p class="hint" aria-live="polite">{advice(hand.tool, keeper.tray)}</p>
    <dl class="tallies">
      <div><dt>"Time"</dt><dd id="age">{clock_face(keeper.tray.ticks)}</dd></div>
      <div><dt>"Fine grains"</dt><dd id="fine">{@stock.fine.with_commas()}</dd></div>
      <div><dt>"Coarse grains"</dt><dd id="coarse">{@stock.coarse.with_commas()}</dd></div>
      <div><dt>"Doors"</dt><dd id="doors">{keeper.tray.colony.doors.size}</dd></div>
      <div>
        <dt>"Ants caught"</dt>
        <dd id="caught">"{keeper.tray.colony.caught} of {keeper.tray.colony.entered}"</dd>
      </div>
    </dl>
  </div>
}
