// The bar along the top, which shows where all the grain is and how each combine is doing.
import ./controls
import ./rules/machine { MachineId, tank_capacity }
import ./rules/yard
import ./session
import ./status

pub view Dashboard() {
  <header class="dashboard">
    <Ledger/>
    <div class="panel fleet" role="group" aria-label="Combines">
      for id in session.world.ids_of(:combine) { <CombineButton id={id}/> }
    </div>
  </header>
}

// The total is added up from the four figures, so the viewer can see for themselves that it holds.
view Ledger() {
  live tally = session.world.farm.tally()
  live total = @tally.standing + @tally.in_tanks + @tally.in_carts + @tally.in_silos

  <div class="panel">
    <h1>"Carts for the Combines"</h1>
    <dl class="ledger">
      <Figure label="Standing" grain={@tally.standing}/>
      <Figure label="In tanks" grain={@tally.in_tanks}/>
      <Figure label="In carts" grain={@tally.in_carts}/>
      <Figure label="In silos" grain={@tally.in_silos}/>
      <Figure label="Total kg" grain={@total}/>
    </dl>
  </div>
}

view Figure(label: Str, grain: Int) {
  <div><dt>{label}</dt><dd>{grain.with_commas()}</dd></div>
}

view CombineButton(id: MachineId) {
  live percent = session.world.farm.machines[id].grain * 100 / tank_capacity

  <button
    class="plain"
    aria-pressed={controls.flight.subject() == id}
    data-tip="Follow this combine"
    on.click={controls.toggle_following(id)}
  >
    <small>"Combine {yard.number_of(id)}"</small>
    <span class="activity">{status.describe(session.world, id)}</span>
    <span class="tank"><span style.width="{@percent}%"></span></span>
  </button>
}
