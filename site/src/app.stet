// The page: the picture, with the controls over it.
import browser
import widgets/toasts
import ./controls
import ./game
import ./help { Help }
import ./keys
import ./panels { Panels }
import ./toolbar { Toolbar }

// With no GPU there's no picture, so an order would land on steel that the player can't see.
live is_playable = game.picture is (:coming | :shown)

view Page() {
  <main class="dark" on.keydown={if @is_playable { keys.press(event) }}>
    <canvas
      role="img"
      aria-label="A steel cantilever bridge over the sea, in patchy paint and streaks of rust."
      class.looking={controls.tool is none}
      on.mount={game.attach(element)}
      on.pointerdown={if @is_playable { controls.press(event) }}
      on.pointermove={controls.move(event)}
      on.pointerup={controls.lift(event)}
      on.pointercancel={controls.cancel(event)}
      on.pointerleave={controls.leave(event)}
      on.wheel.prevent={controls.turn_wheel(event)}
      on.contextmenu.prevent={}
    ></canvas>
    if game.picture == :lost {
      <p class="panel no-gpu" role="alert">
        "The picture is lost for now, and the game is waiting for it. A reload would start again."
      </p>
    } else if game.picture == :unsupported {
      <p class="panel no-gpu">"This page needs a browser that has WebGPU."</p>
    } else {
      if controls.is_pointing_by_keys and controls.hover is some(uv) {
        <div class="cursor" style.left="{uv.x * 100}%" style.top="{uv.y * 100}%"></div>
      }
      <Panels/>
      <Toolbar/>
    }
    <Help/>
    <toasts.ToastList/>
  </main>
}
