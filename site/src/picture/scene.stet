// Draws the whole picture, from the ground up.
import browser
import graphics { Frame, Texture }
import shading { Camera2d, black }
import ../rules/farm { Farm, Ground }
import ../rules/world { World, ticks_per_second }
import ./fields
import ./sky { Sky }
import ./terrain

// What's kept on the GPU between frames. It's made again whenever `ground` is out of date.
pub type Scene { ground: List<Ground>, chart: Texture }

pub fn Scene.new(farm: Farm) -> Scene { Scene { ground: farm.ground, chart: terrain.chart(farm) } }

pub fn Scene.draw(edit self, canvas: HTMLCanvasElement, world: World, view: Camera2d) {
  if @ground != world.farm.ground { self = Scene(world.farm) }

  frame = Frame.new(canvas)
  sky = Sky { time: F32(world.now) / ticks_per_second, pixel_size: view.size.y / F32(frame.height) }
  frame.render_to_screen(black, (edit pass) => {
    pass.camera = view
    terrain.draw(edit pass, @chart, sky)
    fields.draw(edit pass, world, sky)
  })
}
