// The light of one moment. Everything is colored by it, which makes the parts look like one place.
import math { tau }
import shading { Rgb, Vec2, Vec3, cos, gray, noise, rgb, saturate, sin, smoothstep, vec2, vec3 }
import /site/src/design
import /site/src/weather { Weather, day_seconds }

pub const horizon = 103.0

// `pixel` is the size of one of the screen's pixels, in patches. `night` and `dusk` run from 0.0 to
// 1.0, and at night `sunlight` is the moon's.
pub data Light {
  time: F32,
  drift: F32,
  pixel: F32,
  weather: Weather,
  sun_at: Vec2,
  night: F32,
  dusk: F32,
  sunlight: Rgb,
  zenith: Rgb,
  haze: Rgb,
}

pub fn Light.new(time: F64, drift: F64, weather: Weather, pixel: F32) -> Light {
  angle = F32(time % day_seconds / day_seconds * tau) + 0.25
  height = sin(angle) * 0.7 + 0.42
  (day, night) = (smoothstep(0.05, 0.55, height), smoothstep(0.04, -0.2, height))
  overcast = smoothstep(0.35, 1, weather.cloud)
  zenith = by_hour(day, night, rgb(0.1, 0.33, 0.7), rgb(0.1, 0.13, 0.36), rgb(0.004, 0.01, 0.04))
  haze = by_hour(day, night, rgb(0.76, 0.84, 0.84), rgb(1, 0.46, 0.22), rgb(0.03, 0.06, 0.14))
  sunlight = by_hour(day, night, rgb(1, 0.92, 0.76), rgb(1.1, 0.5, 0.22), rgb(0.08, 0.12, 0.22))
  Light {
    // An F32 would grow too coarse to animate by, so the clocks start again now and then.
    time: F32(time % 3600.0),
    drift: F32(drift % 20_000.0),
    pixel,
    weather,
    sun_at: vec2(160 - cos(angle) * 135, horizon - height * 112),
    night,
    dusk: (1 - day) * (1 - night),
    sunlight: sunlight * (1 - overcast * 0.4 - weather.fog * 0.3),
    zenith: zenith.mix(slate(zenith) * 0.22, overcast * 0.9).mix(slate(haze), weather.fog * 0.6),
    haze: haze.mix(slate(haze) * 0.42, overcast * 0.92),
  }
}

fn by_hour(day: F32, night: F32, by_day: Rgb, at_dusk: Rgb, by_night: Rgb) -> Rgb {
  at_dusk.mix(by_day, day).mix(by_night, night)
}

// The same color under cloud.
fn slate(color: Rgb) -> Rgb {
  rgb(0.68, 1, 1.25) * (color.r * 0.3 + color.g * 0.6 + color.b * 0.1)
}

// How much of a pixel is inside a shape, given its distance from the shape's edge.
pub fn Light.coverage(self, distance: F32) -> F32 { saturate(0.5 - distance / @pixel) }

// The viewer has the light behind them, whatever the sky shows, so that the steel is easy to read.
pub fn Light.direction(self) -> Vec3 {
  vec3((@sun_at.x - 160) / 260, -0.62, 0.66).normalize_or_zero()
}

// The light that falls on a surface facing this way. After dark, floodlights shine up at the
// bridge.
pub fn Light.on(self, normal: Vec3, at: Vec2) -> Rgb {
  sun = @sunlight * (saturate(normal.dot(@direction())) * 0.92)
  sky = (@zenith * 0.22 + @haze * 0.2 + gray(0.03)) * (0.8 - normal.y * 0.35)
  from_tower = min((at.x - design.towers[0]).abs(), (at.x - design.towers[1]).abs())
  flood = (0.4 + 0.6 * smoothstep(80, 0, from_tower)) * saturate(normal.y * 0.5 + normal.z * 0.75)
  sun + sky + rgb(0.85, 0.66, 0.42) * (flood * saturate(@night + @dusk * 0.4))
}

// Noise at three scales, from 0.0 to 1.0. Each is turned, which hides the noise's grid.
pub fn rough(at: Vec2) -> F32 {
  noise(at) * 0.55
    + noise(at.rotate(vec2(1.7, 1.3))) * 0.3
    + noise(at.rotate(vec2(2.1, -4.4))) * 0.15
}
