// Draws the world, from far to near. A Scene has all that's kept on the GPU.
import browser
import gpu
import graphics { Frame, RenderPass }
import shading { Camera2d, transparent }
import /site/src/design { Girder }
import /site/src/job { Job }
import /site/src/world { World }
import ./air
import ./figures
import ./light { Light }
import ./marks { Mark }
import ./sea
import ./shape { Shape }
import ./steel
import ./stone { Stone }
import ./surface { Surface }

// `ticks` says which of the world's ticks the surface shows.
pub type Scene {
  girders: gpu.Buffer<Girder>,
  stones: gpu.Buffer<Stone>,
  surface: Surface,
  ticks: Int,
}

pub fn Scene.new(world: World) -> Scene {
  Scene {
    girders: gpu.Buffer.of(design.girders()),
    stones: gpu.Buffer.of(stone.all()),
    surface: Surface(world.bridge),
    ticks: world.ticks,
  }
}

// Call this before each frame, with the time since the last one.
pub fn Scene.follow(edit self, world: World, seconds: F32) {
  if @ticks != world.ticks { @surface.read(world.bridge) }
  @ticks = world.ticks
  @surface.refresh(seconds)
}

// `aim` is the job that a press would order.
pub fn Scene.draw(self, canvas: HTMLCanvasElement, world: World, view: Camera2d, aim: Job?) {
  var frame = Frame.new(canvas)
  light = Light(world.time, world.drift, world.weather(), view.size.y / F32(frame.height))

  in_front = gpu.Buffer.of(figures_of(world, light))
  var marks = world.crew.outstanding().map(job => Mark(job, false))
  if aim is some(job) { marks.push(Mark(job, true)) }

  // The waves blur the reflection, so a small picture will do.
  reflected = frame.render_to_texture(
    frame.width / 3 + 1,
    frame.height / 3 + 1,
    transparent,
    (edit pass) => {
      pass.camera = sea.mirrored(view)
      @draw_solids(edit pass, Light { ..light, pixel: light.pixel * 3 })
    },
  )

  frame.render_to_screen(light.haze, (edit pass) => {
    pass.camera = view
    pass.fill(pixel => sea.backdrop(pixel.position_2d(), light, reflected, view))
    @draw_solids(edit pass, light)
    pass.draw_quads(
      gpu.Buffer.of(marks),
      :alpha,
      mark => mark.quad(light),
      (pixel, mark) => mark.color_at(pixel.position_2d(), light),
    )
    draw_shapes(edit pass, in_front, light)
    pass.fill_with_alpha(
      :alpha,
      pixel => air.color_at(pixel.position_2d(), pixel.uv * view.size / view.size.y, light),
    )
  })
}

// Everything that the sea reflects.
fn Scene.draw_solids(self, edit pass: RenderPass, light: Light) {
  maps = @surface.maps
  pass.draw_quads(
    @girders,
    :alpha,
    girder => steel.quad(girder),
    (pixel, girder) => steel.color_at(pixel.position_2d(), girder, maps, light),
  )
  pass.draw_quads(
    @stones,
    :alpha,
    block => block.quad(),
    (pixel, block) => block.color_at(pixel.position_2d(), light),
  )
}

fn figures_of(world: World, light: Light) -> List<Shape> {
  var shapes = List<Shape>()
  figures.add_cable(edit shapes, light)
  figures.add_zinc(edit shapes, world.bridge)
  for number, worker in world.crew.workers {
    figures.add_worker(edit shapes, worker, number, light)
  }

  shapes
}

fn draw_shapes(edit pass: RenderPass, shapes: gpu.Buffer<Shape>, light: Light) {
  pass.draw_quads(
    shapes,
    :premultiplied,
    shape => shape.quad(light),
    (pixel, shape) => shape.color_at(pixel.position_2d(), light),
  )
}
