// Ways to look at the steel that show what the paint hides.
import math { pi }
import shading { Rgb, Vec2, fract, gray, noise, random, rgb, saturate, sin, smoothstep, sqrt }
import /site/src/job { place_of }
import /site/src/rules/bridge { Bridge }
import /site/src/rules/circuit
import ./light { Light }
import ./shape { Shape }
import ./surface { Finish }

pub table Lens | label: Str {
  plain        | "Eye"
  salt         | "Salt"
  charge       | "Charge"
}

pub const backdrop = rgb(0.004, 0.012, 0.03)
const dry_steel = rgb(0.045, 0.06, 0.085)
const zinc_green = rgb(0.1, 1, 0.55)

// Salt on the outside is white, and salt beneath paint or rust is pink.
pub fn salt_color(finish: Finish, at: Vec2) -> Rgb {
  crystals = 0.75 + noise(at * 5) * 0.5
  dry_steel
    .mix(gray(0.95), saturate(finish.salt * crystals))
    .mix(rgb(1, 0.06, 0.4), saturate(sqrt(finish.buried_salt) * 1.3 - 0.1) * 0.9)
}

// Wet steel is blue, steel that's being eaten glows like an ember, and protected steel is green.
pub fn charge_color(finish: Finish, light: Light) -> Rgb {
  moisture = max(finish.water, finish.damp)
  wet = dry_steel.mix(
    rgb(0.02, 0.2, 0.8),
    smoothstep(0.12, 0.17, moisture) * (0.4 + moisture * 0.6),
  )
  ember = rgb(0.9, 0.1, 0.01).mix(rgb(1, 0.75, 0.15), smoothstep(0.4, 1, finish.eaten))
  wet
    .mix(ember, smoothstep(0, 0.45, finish.eaten))
    .mix(zinc_green * (0.3 + ripple(finish, light) * 0.6), smoothstep(0, 0.15, finish.cover))
}

// Even to the eye, a faint ripple shows how far a block's protection goes.
pub fn zinc_shimmer(finish: Finish, light: Light) -> Rgb {
  zinc_green * (ripple(finish, light).powi(3) * smoothstep(0, 0.2, finish.cover) * 0.2)
}

// Cover falls off with each step from the block, so its contours are rings about that.
fn ripple(finish: Finish, light: Light) -> F32 {
  0.5 + 0.5 * sin(finish.cover * circuit.reach * 1.4 + light.time * 4)
}

// Sparks hop from steel that's being eaten to the neighbors that it serves. A few are enough.
pub fn add_sparks(edit shapes: List<Shape>, bridge: Bridge, light: Light) {
  for spot in 0..bridge.anodes.size by 3 {
    anode = bridge.anodes[spot] else continue
    if anode == spot { continue }
    progress = fract(light.time * 1.2 + random(spot))
    at = place_of(bridge.layout, anode).mix(place_of(bridge.layout, spot), progress * 1.4)
    shapes.push(shape.dot(at, 0.2, rgb(1, 1, 0.8)).glowing().faded(sin(progress * pi)))
  }
}
