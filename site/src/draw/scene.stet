// Draws the world, from far to near. A Scene has all that's kept on the GPU.
import browser
import gpu
import graphics { Frame, RenderPass }
import shading { Camera2d, transparent }
import /site/src/design { Girder }
import /site/src/job { Job }
import /site/src/world { World }
import ./air
import ./figures
import ./harbor
import ./lens { Lens }
import ./light { Light }
import ./marks { Mark }
import ./sea
import ./shape { Shape }
import ./sheets
import ./specks { Specks }
import ./steel
import ./stone { Stone }
import ./surface { Surface }
import ./train

// The steel changes at each of the world's ticks, and at an Undo even while the game is paused.
// `ticks` and `undone_number` say which the surface shows, and `time` is the world's time at the
// last frame.
pub type Scene {
  girders: gpu.Buffer<Girder>,
  stones: gpu.Buffer<Stone>,
  surface: Surface,
  ticks: Int,
  undone_number: Size,
  specks: Specks = Specks(),
  time: F64,
}

pub fn Scene.new(world: World) -> Scene {
  Scene {
    girders: gpu.Buffer.of(design.girders()),
    stones: gpu.Buffer.of(stone.all()),
    surface: Surface(world.bridge),
    ticks: world.ticks,
    undone_number: world.offer.undone_number,
    time: world.time,
  }
}

// Call this before each frame, with the time since the last one.
pub fn Scene.catch_up(edit self, world: World, seconds: F32) {
  if (@ticks, @undone_number) != (world.ticks, world.offer.undone_number) {
    @surface.read(world.bridge)
  }

  (@ticks, @undone_number) = (world.ticks, world.offer.undone_number)
  @surface.refresh(seconds)
  @specks.step(world, F32(min(world.time - @time, 0.1)))
  @time = world.time
}

// How the player is looking at the world. `aim` is the job that a press would order.
pub data Viewpoint { view: Camera2d, lens: Lens, aim: Job? }

pub fn Scene.draw(self, canvas: HTMLCanvasElement, world: World, viewpoint: Viewpoint) {
  var frame = Frame.new(canvas)
  (view, seen_by) = (viewpoint.view, viewpoint.lens)
  light = Light(world.time, world.drift, world.weather(), view.size.y / F32(frame.height))
  behind = background(world, light)

  // The waves blur the reflection, so a small picture will do.
  reflected = frame.render_to_texture(
    frame.width / 3 + 1,
    frame.height / 3 + 1,
    transparent,
    (edit pass) => {
      coarse = Light { ..light, pixel: light.pixel * 3 }
      pass.camera = sea.mirrored(view)
      draw_shapes(edit pass, behind, coarse)
      @draw_stones(edit pass, coarse)
      @draw_girders(edit pass, coarse, seen_by)
    },
  )

  frame.render_to_screen(light.haze, (edit pass) => {
    pass.camera = view
    pass.fill(pixel => sea.backdrop(pixel.position_2d(), light, reflected, view))
    draw_shapes(edit pass, harbor.lighthouse(light) + behind, light)
    @draw_stones(edit pass, light)
    if seen_by != :plain {
      pass.fill_with_alpha(:alpha, _ => lens.backdrop.with_alpha(0.96))

      // These views are for reading the steel, so the sheets go faintly behind it.
      draw_sheets(edit pass, world, light, 0.25)
    }

    @draw_girders(edit pass, light, seen_by)
    if seen_by == :plain { draw_sheets(edit pass, world, light, 1) }
    draw_marks(edit pass, world, viewpoint.aim, light)
    draw_shapes(edit pass, foreground(world, light, seen_by) + @specks.shapes(), light)
    if seen_by == :plain {
      pass.fill_with_alpha(
        :alpha,
        pixel => air.color_at(pixel.position_2d(), pixel.uv * view.size / view.size.y, light),
      )
    }
  })
}

fn foreground(world: World, light: Light, seen_by: Lens) -> List<Shape> {
  var shapes = List<Shape>()
  if seen_by == :charge { lens.add_sparks(edit shapes, world.bridge, light) }
  figures.add_zinc(edit shapes, world.bridge)
  for number, worker in world.crew.workers {
    figures.add_worker(edit shapes, worker, number, light)
  }

  shapes
}

fn Scene.draw_girders(self, edit pass: RenderPass, light: Light, seen_by: Lens) {
  maps = @surface.maps
  pass.draw_quads(
    @girders,
    :alpha,
    girder => steel.quad(girder),
    (pixel, girder) => steel.color_at(pixel.position_2d(), girder, maps, light, seen_by),
  )
}

fn Scene.draw_stones(self, edit pass: RenderPass, light: Light) {
  pass.draw_quads(
    @stones,
    :alpha,
    block => block.quad(),
    (pixel, block) => block.color_at(pixel.position_2d(), light),
  )
}

fn draw_sheets(edit pass: RenderPass, world: World, light: Light, opacity: F32) {
  pass.draw_quads(
    gpu.Buffer.of(sheets.all(world.crew.workers, world.bridge.layout)),
    :alpha,
    sheet => sheet.quad(light),
    (pixel, sheet) => {
      color = sheet.color_at(pixel.position_2d(), light)
      color.rgb().with_alpha(color.a * opacity)
    },
  )
}

fn draw_marks(edit pass: RenderPass, world: World, aim: Job?, light: Light) {
  var marks = world.crew.outstanding().map(job => Mark(job, false))
  if aim is some(job) { marks.push(Mark(job, true)) }
  pass.draw_quads(
    gpu.Buffer.of(marks),
    :alpha,
    mark => mark.quad(light),
    (pixel, mark) => mark.color_at(pixel.position_2d(), light),
  )
}

fn draw_shapes(edit pass: RenderPass, shapes: [Shape], light: Light) {
  pass.draw_quads(
    gpu.Buffer.of(shapes),
    :premultiplied,
    shape => shape.quad(light),
    (pixel, shape) => shape.color_at(pixel.position_2d(), light),
  )
}

fn background(world: World, light: Light) -> List<Shape> {
  var shapes = List<Shape>()
  harbor.add_gulls(edit shapes, light)
  if world.railway.train is some(running) { train.add(edit shapes, running, light) }
  figures.add_cable(edit shapes, light)
  harbor.add_barge(edit shapes, world.bridge.scrapings, light)
  shapes
}
