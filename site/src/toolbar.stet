// The bar along the bottom, which has the viewer's controls.
import icons { Icon }
import extra/zoomable/buttons
import widgets/shortcuts { Command }
import ./controls
import ./rules/yard
import ./session
import ./sketch { Tool }

pub type Shortcut = pick(Tool) | undo_clear

pub const commands: List<Command<Shortcut>> = Tool.all.map(command_for)
  + [Command { id: Shortcut.undo_clear, label: "Undo clear", keys: "mod+z" }]

// Each tool's key is its first letter.
fn command_for(tool: Tool) -> Command<Shortcut> {
  Command { id: :pick(tool), label: tool.label, keys: tool.name.first_bytes(1) }
}

table icon_of(tool: Tool) -> icons.Drawing {
  :look  => icons.hand
  :field => icons.wheat
  :gate  => icons.fence
  :track => icons.route
  :clear => icons.eraser
  :squad => icons.users
}

table keys_hint(tool: Tool) -> Str {
  :look           => "The arrow keys look around, and Enter follows each machine in turn."
  :gate or :squad => "The arrow keys move the cursor, and Enter taps."
  else            => "The arrow keys move the cursor. Enter starts, Enter again finishes, and Escape cancels."
}

pub view Toolbar() {
  <footer class="toolbar">
    <div class="over-tools">
      <div class="panel going-back">
        <button class="ghost small" on.click={controls.ask_to_start_over()}>
          <Icon name={icons.rotate_ccw}/>"Start over"
        </button>
        <button
          class="ghost small"
          disabled={not session.can_undo_clear}
          data-tip="Take back the last Clear"
          data-tip-keys="Ctrl+Z"
          on.click={controls.undo_clear()}
        >
          <Icon name={icons.undo_2}/>"Undo clear"
        </button>
      </div>
      <Hints/>
      <div class="zoom">
        <buttons.Buttons
          can_zoom_in={controls.camera.can_zoom_in()}
          can_zoom_out={not controls.camera.shows_all()}
          on.zoom={controls.zoom(value)}
        />
      </div>
    </div>
    <div class="panel" role="group" aria-label="Tools">
      for tool in Tool.all {
        <button
          class="ghost"
          aria-pressed={controls.tool == tool}
          data-tip={tool.label}
          data-tip-keys={tool.label.first_bytes(1)}
          on.click={controls.pick(tool)}
        >
          <Icon name={icon_of(tool)}/>{tool.label}
        </button>
      }
    </div>
    <Settings/>
  </footer>
}

// The hidden hints take up room too, so that the map doesn't move when another one shows.
view Hints() {
  <div class="hints">
    for tool in Tool.all {
      <div class="hint" class.picked={controls.tool == tool}>
        <p class="keys">{keys_hint(tool)}</p>
        <p>{tool.hint}</p>
      </div>
    }
  </div>
}

view Settings() {
  <div class="panel">
    <button
      class="ghost"
      aria-pressed={controls.flight is :touring(_)}
      data-tip="Fly along with the action"
      on.click={controls.toggle_tour()}
    >
      <Icon name={icons.video}/><span>"Drone"</span>
    </button>
    <button
      class="ghost"
      aria-pressed={controls.shows_plans}
      data-tip="White marks where each tank will fill, and blue is a cart's way to meet it"
      on.click={controls.toggle_plans()}
    >
      <Icon name={icons.radar}/><span>"Plans"</span>
    </button>
    <button
      class="ghost"
      aria-label="Pause"
      aria-pressed={session.is_paused}
      data-tip="Pause"
      on.click={session.toggle_pause()}
    >
      <Icon name={icons.pause}/>
    </button>
    <button
      class="ghost"
      aria-label="Speed {session.speed}×"
      data-tip="Change the speed"
      on.click={session.change_speed()}
    >
      <Icon name={icons.fast_forward}/>"{session.speed}×"
    </button>
    <label class="carts">
      {session.world.carts_on_duty.with_noun("cart", "carts")}
      <input
        type="range"
        aria-label="Carts on duty"
        min="0"
        max={yard.cart_count}
        value={session.world.carts_on_duty}
        on.input={session.set_carts_on_duty(value)}
      />
    </label>
  </div>
}
