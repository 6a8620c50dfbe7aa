// The page's state, and the loop that moves the world and draws it.
import browser
import gpu
import graphics
import router
import ./controls
import ./draw/scene { Scene, Viewpoint }
import ./job { Job, spot_near }
import ./notices { Notice }
import ./report { Report }
import ./rules/coat { Coat }
import ./stroke { Stroke }
import ./world { World }

// A hidden tab gets no frames, so the world waits for it in place of catching up.
const longest_frame = 0.1

var screen: HTMLCanvasElement? = none

// It's `lost` only if it has been shown, and so a game has begun.
pub type Picture = coming | shown | lost | unsupported
pub var picture = Picture.coming

// A loss may be over before the next frame comes, so it has to be remembered.
var was_gpu_lost = false

pub var report = Report {}

pub fn attach(canvas: HTMLCanvasElement) { @screen = canvas }

// A browser may take its GPU away, as after a long sleep, and then have none for a while.
task find_gpu {
  loop {
    if await gpu.start() {
      @picture = :shown
      await gpu.lost()
      (@picture, @was_gpu_lost) = (:lost, true)
      controls.let_go()
    } else if @picture == :coming {
      @picture = :unsupported
    }

    await sleep(2s)
  }
}

task guard_game {
  run while @report.is_worth_keeping

  await router.ask_before_leaving("Leave the bridge? The game isn't saved.")
}

task play {
  run while @screen is some(canvas)

  // Not even a lost GPU starts the game again.
  claim before World.new() { World.new never called }

  var world = World(), scene: Scene? = none, stroke: Stroke? = none
  var last_frame = await Window.next_frame()
  loop {
    now = await Window.next_frame()
    seconds = min((now - last_frame) / 1000.0, longest_frame)
    last_frame = now
    if replace(edit @was_gpu_lost, false) { scene = none }
    if @picture != :shown { continue }

    graphics.resize_to_display(canvas, most_pixels: 3_000_000)
    controls.resize(F32(canvas.width) / F32(max(canvas.height, 1)), F32(canvas.client_height))
    controls.count_frame(seconds)

    // One frame may go wrong many times, and the page doesn't change until it's over.
    var notices = Set<Notice>()
    for command in controls.take_commands() { obey(command, edit world, edit stroke, edit notices) }
    world.set_foreman(controls.has_foreman)
    short_plates = world.crew.short_plates()
    for _ in 0..controls.speed.steps { world.step(seconds) }
    if world.crew.short_plates() > short_plates { notices.add(:empty_barge) }
    for notice in notices { notice.show() }
    @report = Report(world, spot_under_pointer(world))

    if scene is none { scene = Scene(world) }
    if edit scene is some(shown) {
      shown.catch_up(world, F32(seconds))
      shown.draw(canvas, world, Viewpoint {
        view: controls.camera.view(),
        lens: controls.lens,
        aim: job_under_pointer(world),
      })
    }
  }
}

fn obey(
  command: controls.Command,
  edit world: World,
  edit stroke: Stroke?,
  edit notices: Set<Notice>,
) {
  match command {
    :begin(tool, tin, at, click) =>
      stroke = Stroke(world, tool, tin, at, click: click, previous: stroke)
    :drag(at) => if edit stroke is some(current) {
      for refusal in current.drag_to(edit world, at) { notices.add(:refused(refusal)) }
    }
    :finish => if edit stroke is some(current) and current.finish() is some(refusal) {
      notices.add(:refused(refusal))
    }
    :cancel_orders => world.cancel_orders()
    :undo => if world.undo() > 0 { notices.add(:not_put_back) }
  }
}

fn spot_under_pointer(world: World) -> Size? {
  spot_near(world.bridge.layout, controls.camera.place_of(try controls.hover))
}

fn job_under_pointer(world: World) -> Job? {
  coat = Coat { tin: controls.tin }
  Job(try controls.tool, world.bridge.layout, try spot_under_pointer(world), coat)
}
