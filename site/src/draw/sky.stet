// The sky, and the hills across the water.
import shading { Rgb, Vec2, exp, floor, gray, noise, random, rgb, saturate, sin, smoothstep, vec2 }
import ./light { Light, horizon, rough }

pub fn color_at(at: Vec2, light: Light) -> Rgb {
  altitude = max(horizon - at.y, 0)
  air = light.haze.mix(light.zenith, 1 - exp(-altitude / 52))
  clear = 1 - smoothstep(0.4, 0.95, light.weather.cloud + light.weather.fog * 0.4)
  open_sky = air + (sun(at, light) + moon_and_stars(at, light)) * clear
  with_hills(with_clouds(open_sky, at, light), at, light)
}

fn sun(at: Vec2, light: Light) -> Rgb {
  distance = (at - light.sun_at).length()
  halo = exp(-distance / 42) * (0.18 + light.dusk * 0.5) + exp(-distance / 8) * 0.5
  light.sunlight * ((halo + smoothstep(5.2, 4.6, distance) * 3) * (1 - light.night))
}

fn moon_and_stars(at: Vec2, light: Light) -> Rgb {
  from_moon = at - vec2(208 - light.sun_at.x * 0.3, 12)
  crescent =
    light.coverage(max(from_moon.length() - 5, 4.6 - (from_moon - vec2(2.4, -1.2)).length()))

  cell = (at / 5).map(floor)
  luck = random((cell.x + cell.y * 977).to_int_clamped())
  from_star = (at - (cell + 0.2 + vec2(luck * 37 % 1, luck * 91 % 1) * 0.6) * 5).length()
  twinkle = 0.7 + 0.3 * sin(light.time * 2 + luck * 400)
  star = smoothstep(0.32, 0.05, from_star) * luck.powi(9) * twinkle * smoothstep(horizon, 50, at.y)
  rgb(0.85, 0.9, 1) * ((crescent + exp(-from_moon.length() / 14) * 0.07 + star) * light.night)
}

// Clouds look smaller and flatter toward the horizon.
fn cloud_density(at: Vec2, light: Light) -> F32 {
  distance = 150 / (max(horizon - at.y, 0) + 50)
  on_layer = vec2(
    ((at.x - 160) * (0.5 + distance * 0.35) - light.drift) * 0.02,
    distance * 4.5 + at.y * 0.012,
  )
  rough(on_layer) * 0.9
    + noise(on_layer * 11) * 0.05
    + noise(on_layer * 23) * 0.025
    - 0.62
    + light.weather.cloud * 0.34
}

fn with_clouds(sky: Rgb, at: Vec2, light: Light) -> Rgb {
  density = cloud_density(at, light)
  sunlit = saturate(0.62 + (density - cloud_density(at - vec2(1.5, 4), light)) * 5 - density * 1.2)
  shadow = light.zenith.mix(light.haze, 0.55) * (0.9 - density * light.weather.cloud * 1.5)
  cloud = shadow.mix(
    light.haze * 0.42 + light.sunlight * 0.7,
    sunlit * (1 - light.weather.cloud.powi(2) * 0.8),
  )
  sky.mix(cloud, smoothstep(0, 0.07, density) * smoothstep(horizon, horizon - 28, at.y) * 0.93)
}

// The hills part in the middle, where the estuary opens to the sea.
fn with_hills(sky: Rgb, at: Vec2, light: Light) -> Rgb {
  var color = sky
  for ridge in 0..3 {
    nearness = F32(ridge)
    inland = smoothstep(25 + nearness * 30, 150 + nearness * 14, (at.x - 168).abs())
    top = horizon
      + 0.4
      - inland * (30 - nearness * 7) * (0.25 + rough(vec2(at.x * 0.018, nearness * 7)))
    fields = 0.85 + noise(vec2(at.x * 0.09 + at.y * 0.2, at.y * 0.5 + nearness)) * 0.3
    land = rgb(0.07, 0.17, 0.11) * (light.sunlight + light.haze * 0.4) * fields
    hazy = light.haze.mix(light.zenith, 0.35).mix(land, 0.28 + nearness * 0.24)
    color = color.mix(hazy, light.coverage(top - at.y))
  }

  color
}
