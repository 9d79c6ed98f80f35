// The bar along the bottom, which has the viewer's controls.
import icons { Icon }
import ./controls
import ./rules/yard
import ./session

pub view Toolbar() {
  <footer class="toolbar">
    <Settings/>
  </footer>
}

view Settings() {
  <div class="panel">
    <button
      class="ghost"
      aria-pressed={controls.flight is :touring(_)}
      data-tip="Fly along with the action"
      on.click={controls.toggle_tour()}
    >
      <Icon name={icons.video}/><span>"Drone"</span>
    </button>
    <button
      class="ghost"
      aria-pressed={controls.shows_plans}
      data-tip="White marks where each tank will fill, and blue is a cart's way to meet it"
      on.click={controls.toggle_plans()}
    >
      <Icon name={icons.radar}/><span>"Plans"</span>
    </button>
    <button
      class="ghost"
      aria-label="Pause"
      aria-pressed={session.is_paused}
      data-tip="Pause"
      on.click={session.toggle_pause()}
    >
      <Icon name={icons.pause}/>
    </button>
    <button
      class="ghost"
      aria-label="Speed {session.speed}×"
      data-tip="Change the speed"
      on.click={session.change_speed()}
    >
      <Icon name={icons.fast_forward}/>"{session.speed}×"
    </button>
    <label class="carts">
      {session.world.carts_on_duty.with_noun("cart", "carts")}
      <input
        type="range"
        aria-label="Carts on duty"
        min="0"
        max={yard.cart_count}
        value={session.world.carts_on_duty}
        on.input={session.set_carts_on_duty(value)}
      />
    </label>
  </div>
}
