// The rain and the mist between the viewer and the bridge.
import shading { Rgba, Vec2, exp, floor, fract, noise, random, saturate, smoothstep, vec2 }
import /site/src/design { sea_level }
import ./light { Light }

// `on_screen` is measured in heights of the window, so that raindrops don't grow with the zoom.
pub fn color_at(at: Vec2, on_screen: Vec2, light: Light) -> Rgba {
  rain = (rain_at(on_screen, 70, light) + rain_at(on_screen + 5, 125, light) * 0.6) * 0.3
  banks = noise(vec2(at.x * 0.02 - light.time * 0.1 - light.drift * 0.02, at.y * 0.07))
  low = exp(-(at.y - sea_level + 6).abs() / 34)
  mist = (light.weather.fog * 0.55 + light.weather.spray() * 0.3) * low * (0.3 + banks * 0.8)
  (light.haze * (1 + rain * 2)).with_alpha(saturate(rain + mist))
}

// The drops fall in slanting lanes, and heavier rain fills more of those.
fn rain_at(on_screen: Vec2, lanes: F32, light: Light) -> F32 {
  across = (on_screen.x - (on_screen.y - 0.5) * (0.1 + light.weather.wind * 0.7)) * lanes
  luck = random(floor(across).to_int_clamped())
  down = on_screen.y * lanes / 22 - light.time * (4 + luck * 2) + luck * 40
  is_falling =
    smoothstep(0.05, 0, noise(vec2(floor(across) * 3, floor(down) * 3)) - light.weather.rain + 0.05)
  smoothstep(0.7, 1, fract(down)) * smoothstep(lanes / 700, 0, (fract(across) - 0.5).abs())
    * is_falling
}
