// The number that each field shows while the Squad tool is picked.
import ./controls
import ./session

pub view SquadSizes() {
  <ul class="squad-sizes" aria-label="Squad sizes">
    for k, plot in session.world.plots key k {
      (x, y) = controls.camera.label_place(plot.field.area)
      <li style.left="{x}px" style.top="{y}px">"{plot.squad_size}"</li>
    }
  </ul>
}
