// The page's state, and the loop that moves the world and draws it.
import browser
import gpu
import graphics
import ./camera { Camera }
import ./draw/scene { Scene }
import ./world { World }

// A hidden tab gets no frames, so the world waits for it in place of catching up.
const longest_frame = 0.1

var screen: HTMLCanvasElement? = none
pub var has_gpu: Bool? = none
var camera = Camera()

pub fn attach(canvas: HTMLCanvasElement) { @screen = canvas }

// A browser may take its GPU away, as after a long sleep, and then have none for a while.
task find_gpu {
  loop {
    @has_gpu = await gpu.start()
    if @has_gpu == true {
      await gpu.lost()
      @has_gpu = none
    }

    await sleep(2s)
  }
}

task play {
  run while @screen is some(canvas)

  var world = World(), scene: Scene? = none
  var last_frame = await Window.next_frame()
  loop {
    now = await Window.next_frame()
    seconds = min((now - last_frame) / 1000.0, longest_frame)
    last_frame = now
    if @has_gpu != true {
      scene = none
      continue
    }

    graphics.resize_to_display(canvas, most_pixels: 3_000_000)
    @camera.resize(F32(canvas.width) / F32(max(canvas.height, 1)))
    world.step(seconds)

    if scene is none { scene = Scene(world) }
    if edit scene is some(shown) {
      shown.follow(world, F32(seconds))
      shown.draw(canvas, world, @camera.view())
    }
  }
}
