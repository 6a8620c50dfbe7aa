// The page: the picture, with the controls over it.
import browser
import ./game

view Page() {
  <main>
    <canvas
      role="img"
      aria-label="A steel cantilever bridge over the sea, in patchy paint and streaks of rust."
      on.mount={game.attach(element)}
    ></canvas>
    if game.has_gpu == false {
      <p class="no-gpu">"This page needs a browser that has WebGPU."</p>
    }
  </main>
}
