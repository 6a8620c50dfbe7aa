// The life round the bridge. Apart from the barge's load, the time alone says where it all is.
import shading { Rgb, Vec2, cos, direction, gray, modulo, random, rgb, saturate, sin, sqrt, vec2 }
import /site/src/design { sea_level }
import ./light { Light, horizon }
import ./shape { Shape, box, dot, halo, line }

const hull = rgb(0.02, 0.03, 0.05)
const lamplight = rgb(1, 0.72, 0.3)

// The barge carries all the scrapings, so its heap grows with scraping and shrinks with plating.
pub fn add_barge(edit shapes: List<Shape>, scrapings: Size, light: Light) {
  swell = 0.3 + light.weather.wind
  middle = vec2(160, sea_level - 1 + sin(light.time * 1.3) * 0.35 * swell)
  tilt = direction(cos(light.time * 1.1) * 0.035 * swell)
  for part in heap(scrapings) + barge(light) {
    shapes.push(Shape {
      ..part,
      middle: middle + part.middle.rotate(tilt),
      axis: part.axis.rotate(tilt),
    })
  }
}

// Lumps are stacked in a mound, lowest first. Each stands for more than the last.
fn heap(scrapings: Size) -> List<Shape> {
  lumps = sqrt(F32(scrapings) / 600_000).to_int_clamped(0, 60)
  List
    .filled_by(lumps, k => {
      height = F32(k) / 60
      at = vec2(
        3 + (modulo(F32(k) * 0.618, 1) - 0.5) * 15 * (1 - height * 0.9),
        -1.7 - height * 6.5,
      )
      dot(
        at,
        1.1 + random(k) * 0.4,
        rgb(0.3, 0.06, 0.015).mix(rgb(0.75, 0.22, 0.03), random(k + 99)),
      )
    })
    .reversed()
}

fn barge(light: Light) -> List<Shape> {
  [
    line(vec2(-10, -5), vec2(-10, -10), 0.25, hull),
    line(vec2(-10, -9.4), vec2(-8, -9.4 + sin(light.time * 6) * 0.3), 0.8, rgb(0.9, 0.1, 0.05)),
    box(vec2(-9, -3.3), vec2(5, 4), gray(0.85)),
    box(vec2(-9, -5.4), vec2(6, 0.6), rgb(0.5, 0.05, 0.03)),
    box(vec2(-8.6, -3.7), vec2(2.6, 1.3), (light.zenith * 0.5).mix(lamplight, light.night))
      .glowing(),
    box(vec2(0, -0.2), vec2(27, 2.9), hull, corner: 1.1),
    box(vec2(0, -1.5), vec2(27.6, 0.6), rgb(0.5, 0.05, 0.03), corner: 0.3),
    dot(vec2(-5, -0.4), 0.65, gray(0.25)),
    dot(vec2(1, -0.4), 0.65, gray(0.25)),
    dot(vec2(7, -0.4), 0.65, gray(0.25)),
  ]
}

pub fn lighthouse(light: Light) -> List<Shape> {
  foot = vec2(186, horizon + 0.6)
  parts = [
    box(foot + vec2(0, -4), vec2(1.9, 8), gray(0.95)),
    box(foot + vec2(0, -4.4), vec2(1.9, 1.8), rgb(0.7, 0.06, 0.04)),
    box(foot + vec2(0, -8), vec2(2.7, 0.4), hull),
    box(foot + vec2(0, -9.1), vec2(1.4, 1.8), hull, corner: 0.6),
    line(foot + vec2(-3, -0.2), foot + vec2(2.4, -0.2), 1.3, rgb(0.12, 0.13, 0.15)),
  ]
  var shapes = parts.map(part => part.faded(0.85 - light.weather.fog * 0.65))

  // The beam turns, so it seems to reach out to one side and then to the other.
  (lamp, reach) = (foot + vec2(0, -8.9), sin(light.time * 0.9) * 26)
  glow = lamplight * saturate(light.night + light.weather.fog * 0.5)
  shapes.push(halo(lamp, 3 + saturate(cos(light.time * 0.9)).powi(12) * 12, glow * 1.5))
  shapes.push(Shape { ..line(lamp, lamp + vec2(reach, 0), 3, glow * 0.35), style: :halo })
  shapes
}

// The gulls wheel round the towers, and roost at night.
pub fn add_gulls(edit shapes: List<Shape>, light: Light) {
  for gull in 0..9 {
    turn = light.time * (0.11 + random(gull) * 0.1) + F32(gull) * 2.3
    at = vec2(
      40 + random(gull + 20) * 240 + cos(turn) * 46,
      2 + random(gull + 40) * 50 + sin(turn * 2) * 9,
    )
    flap = sin(light.time * 7 + F32(gull)) * saturate(sin(turn * 5) * 3)
    opacity = 1 - light.night
    for side in [F32(-1), 1] {
      wrist = at + vec2(side * 1.1, -0.55 - flap * 0.5)
      shapes.push(line(at, wrist, 0.42, gray(1.1)).faded(opacity))
      shapes.push(
        line(wrist, wrist + vec2(side * 1.2, 0.25 - flap * 0.8), 0.28, gray(0.2)).faded(opacity)
      )
    }

    shapes.push(dot(at, 0.38, gray(1.2)).faded(opacity))
  }
}
