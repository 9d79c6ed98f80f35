// Draws the whole picture, from the ground up.
import browser
import gpu
import graphics { Format, Frame, RenderPass, Texture }
import shading { Camera2d, black, transparent }
import ../rules/farm { Farm, Ground }
import ../rules/world { World }
import ./animation { Animation }
import ./buildings
import ./fields
import ./lamps
import ./machines
import ./marks { Mark }
import ./motes
import ./overlay { Ink }
import ./parts { Part }
import ./sky { Sky, cast_shadows }
import ./terrain
import ./trees { Tree }

// What only has to be made again when the viewer changes the land.
type Scenery { ground: List<Ground>, chart: Texture, trees: gpu.Buffer<Tree>, gates: List<Part> }

fn Scenery.new(farm: Farm) -> Scenery {
  Scenery {
    ground: farm.ground,
    chart: terrain.chart(farm),
    trees: trees.plant(farm),
    gates: farm.cells_of(:gate).flat_map(gate => buildings.gate_parts(farm, gate)),
  }
}

// What's kept on the GPU between frames.
pub type Scene { scenery: Scenery, wheel_marks: Texture }

pub fn Scene.new(farm: Farm) -> Scene {
  Scene { scenery: Scenery(farm), wheel_marks: marks.blank() }
}

// Brings the lasting parts of the picture up to date.
pub fn Scene.update(edit self, farm: Farm, new_marks: [Mark]) {
  if @scenery.ground != farm.ground { @scenery = Scenery(farm) }
  marks.stamp(@wheel_marks, new_marks)
}

pub fn Scene.draw(
  edit self,
  canvas: HTMLCanvasElement,
  world: World,
  animation: Animation,
  inks: [Ink],
  view: Camera2d,
) {
  var frame = Frame.new(canvas)
  sky = Sky(world.now, view.size.y / F32(frame.height))
  solids = gpu.Buffer.of(@all_parts(world, animation))
  birds = gpu.Buffer.of(animation.gulls.flat_map(gull => gull.parts(world.now)))
  shadows = layer(edit frame, view, :r8, (edit pass) => {
    trees.draw_shadows(edit pass, @scenery.trees, sky)
    parts.draw_shadows(edit pass, solids, sky)
    parts.draw_shadows(edit pass, birds, sky)
  })

  picture = layer(edit frame, view, :rgba16_float, (edit pass) => {
    terrain.draw(edit pass, @scenery.chart, sky)
    fields.draw(edit pass, world, sky)
    marks.draw(edit pass, @wheel_marks)
    cast_shadows(edit pass, shadows)
    parts.draw(edit pass, solids, sky)
    trees.draw(edit pass, @scenery.trees, sky)
    motes.draw(edit pass, animation.motes, world.now, sky)
    parts.draw(edit pass, birds, sky)
  })

  beams =
    layer(edit frame, view, :r16_float, (edit pass) => lamps.draw(edit pass, world, animation.rigs))
  frame.render_to_screen(black, (edit pass) => {
    pass.camera = view
    sky.illuminate(edit pass, picture, beams)
    overlay.draw(edit pass, inks, sky.pixel_size)
  })
}

// A picture of the same view as the screen's, for a later pass to use.
fn layer(edit frame: Frame, view: Camera2d, format: Format, draw: fn(edit RenderPass)) -> Texture {
  frame.render_to_texture(frame.width, frame.height, transparent, format: format, (edit pass) => {
    pass.camera = view
    draw(edit pass)
  })
}

fn Scene.all_parts(self, world: World, animation: Animation) -> List<Part> {
  var all = @scenery.gates
  buildings.add_yard(edit all, world.farm)

  // The combines have the lowest numbers, and go last so that their augers are over the carts.
  for id, machine in reverse world.farm.machines {
    machines.add(edit all, machine, animation.rigs[id])
  }

  all
}
