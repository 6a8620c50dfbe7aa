// The sea, which mirrors the sky and the bridge.
import graphics { Texture }
import shading { Camera2d, Rgb, Vec2, exp, gray, noise, rgb, saturate, sin, smoothstep, vec2 }
import /site/src/design { sea_level }
import ./light { Light, horizon, rough }
import ./sky

// The view that has in it whatever this one shows upside down.
pub fn mirrored(view: Camera2d) -> Camera2d {
  Camera2d {
    ..view,
    top_left: vec2(view.top_left.x, 2 * sea_level - view.top_left.y - view.size.y),
  }
}

// Where the water meets the things that stand or float in it.
pub fn waterline(x: F32, light: Light) -> F32 {
  swell = sin(x * 0.45 - light.time * 1.9) * 0.6 + sin(x * 1.1 + light.time * 1.3) * 0.4
  sea_level + swell * (0.25 + light.weather.wind * 0.8)
}

// Everything that's behind the bridge. `reflected` is a picture of the mirrored view.
pub fn backdrop(at: Vec2, light: Light, reflected: Texture, view: Camera2d) -> Rgb {
  out = max(at.y - horizon, 0)
  waves = wave_slope(at, light) * (0.5 + light.weather.wind)
  bent = vec2(at.x + waves.x * out * 0.16, min(at.y, horizon - out * (1.3 + waves.y * 1.5)))
  above = sky.color_at(bent, light)
  if out == 0 { return with_fog(above, at, light) }

  depths = rgb(0.004, 0.085, 0.15) * (light.sunlight * 0.4 + light.haze * 0.4 + light.zenith * 0.7)
    + light.zenith * (light.dusk * 0.12)
  water = depths.mix(above, saturate(0.1 + exp(-out / 16) * 0.55 + waves.y * 0.16))

  below_line = at.y - sea_level
  source = vec2(at.x, sea_level - below_line) + waves * vec2(2.2, 2.6) * (0.3 + below_line * 0.04)
  image = reflected.sample((source - mirrored(view).top_left) / view.size)
  clarity = smoothstep(-1.5, 0.5, below_line) * exp(-max(below_line, 0) / 90)
    * (0.8 - light.weather.wind * 0.35)
  mirror =
    water * (1 - image.a * clarity) + (image.rgb() * 0.62 + depths * (image.a * 0.5)) * clarity
  with_fog(
    mirror.mix(foam_color(light), foam(at, waves, light)) + glitter(at, waves, light),
    at,
    light,
  )
}

// Waves look smaller toward the horizon.
fn wave_slope(at: Vec2, light: Light) -> Vec2 {
  distance = 60 / (max(at.y - horizon, 0) + 9)
  on_water =
    vec2((at.x - 160) * (0.035 + distance * 0.035) - light.drift * 0.12, distance * 9 - at.y * 0.22)
  roll = vec2(0, light.time * 0.45)
  vec2(
    noise(on_water * 1.7 + roll + 7),
    noise(on_water + roll) * 0.6 + noise(on_water * 2.7 - roll) * 0.4,
  ) * 2 - 1
}

pub fn foam_color(light: Light) -> Rgb { light.sunlight * 0.45 + light.haze * 0.75 }

// Whitecaps come with the wind, and there's always some foam round the piers.
fn foam(at: Vec2, waves: Vec2, light: Light) -> F32 {
  lace = rough(at * vec2(0.5, 1.6) + vec2(light.time * 0.3, 0))
  whitecap = smoothstep(0, 0.12, waves.y + lace * 0.5 - 1.05 + light.weather.spray() * 0.05)
  from_tower = min((at.x - design.towers[0]).abs(), (at.x - design.towers[1]).abs())
  from_pier = vec2(from_tower - design.stance, (at.y - sea_level) * 4.5).length()
  wash = smoothstep(0, 0.15, lace - 0.15 - (from_pier - 8) / (7 + light.weather.wind * 14))
  max(whitecap, wash) * (0.12 + smoothstep(0.35, 0.7, noise(at * vec2(1.4, 3.5) + waves * 2)) * 0.5)
}

// A path of sparkles leads across the water to a low sun.
fn glitter(at: Vec2, waves: Vec2, light: Light) -> Rgb {
  path = exp(-((at.x - light.sun_at.x) / (8 + (at.y - horizon) * 0.45)).powi(2))
  strength = (0.12 + light.dusk) * (1 - light.night) * saturate(1 - light.weather.cloud * 1.2)
  light.sunlight * (
    path * strength * smoothstep(0.2, 0.4, waves.y * noise(at * vec2(0.5, 2.4) + light.time) * 1.6)
  )
}

fn with_fog(color: Rgb, at: Vec2, light: Light) -> Rgb {
  color.mix(light.haze, light.weather.fog * 0.85 * exp(-(at.y - horizon).abs() / 70))
}
