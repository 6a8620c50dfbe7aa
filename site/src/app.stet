// The page: the picture, with the controls over it.
import browser
import widgets/toasts
import ./controls
import ./game
import ./toolbar { Toolbar }

view Page() {
  <main class="dark">
    <canvas
      role="img"
      aria-label="A steel cantilever bridge over the sea, in patchy paint and streaks of rust."
      on.mount={game.attach(element)}
      on.pointerdown={controls.press(event)}
      on.pointermove={controls.move(event)}
      on.pointerup={controls.lift(event)}
      on.pointercancel={controls.cancel(event)}
      on.pointerleave={controls.leave()}
    ></canvas>
    if game.has_gpu == false {
      <p class="panel no-gpu">"This page needs a browser that has WebGPU."</p>
    } else {
      <Toolbar/>
    }
    <toasts.ToastList/>
  </main>
}
