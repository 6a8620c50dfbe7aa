// The granite that the steel stands on, and the two shores.
import shading { Quad, Rgb, Rgba, Vec2, floor, fract, noise, rgb, saturate, smoothstep, vec2, vec3 }
import /site/src/design { deck_level, sea_level }
import ./light { Light, rough }
import ./sea

pub type Kind = viaduct | portal | pier | shore

// `size` is measured from the middle to a corner.
pub data Stone { kind: Kind, middle: Vec2, size: Vec2 }

// How far the shores go on, for a window that's very wide.
const inland = 200.0

pub fn all() -> List<Stone> {
  var stones = List<Stone>()
  for side in [F32(-1), 1] {
    stones.push(Stone {
      kind: :viaduct,
      middle: vec2(160 + side * (140 + inland), 92),
      size: vec2(inland, 23),
    })

    stones.push(Stone { kind: :portal, middle: vec2(160 + side * 142, 80), size: vec2(9, 36) })
    stones.push(Stone {
      kind: :shore,
      middle: vec2(160 + side * (122 + inland), 98),
      size: vec2(inland, 18),
    })

    for tower in design.towers {
      stones.push(Stone {
        kind: :pier,
        middle: vec2(tower + side * design.stance, 108),
        size: vec2(10, 7.5),
      })
    }
  }

  stones
}

pub fn Stone.quad(self) -> Quad { Quad.rectangle(@middle, @size * 2, 0) }

pub fn Stone.color_at(self, at: Vec2, light: Light) -> Rgba? {
  outside = max(@distance_to(at), at.y - sea.waterline(at.x, light))
  if outside > light.pixel { return none }

  // The sea leaves a dark band of weed at the foot of everything.
  weed = smoothstep(-4.5, -2.5, at.y - sea_level + noise(at * vec2(0.9, 0.2)) * 2 - 1)
  color = (if @kind == :shore { shore_color(at, outside) } else { masonry(at) }).mix(
    rgb(0.035, 0.06, 0.03),
    weed * 0.85,
  )
  roundness = if @kind == :viaduct or @kind == :shore {
    0
  } else {
    (at.x - @middle.x) / @size.x * 0.8
  }

  edge = (1 - 0.3 * smoothstep(-0.9, 0, outside)) * (if @kind == :viaduct { 0.72 } else { 1 })
  lit = color * light.on(vec3(roundness, 0, 1).normalize_or_zero(), at) * edge
  lit.with_alpha(light.coverage(outside))
}

fn Stone.distance_to(self, at: Vec2) -> F32 {
  across = (at.x - @middle.x).abs()
  match @kind {
    :pier => min(
      box(across, at.y, 8.6, 102.4, 104.2),
      box(across, at.y, 7.2 + (at.y - 104) * 0.1, 103, 120),
    )
    :portal => portal(across, at.y)
    :viaduct => viaduct((at.x - 160).abs() - 147, at.y)
    :shore => shore_top(at.x) - at.y
  }
}

fn box(across: F32, y: F32, half_width: F32, top: F32, bottom: F32) -> F32 {
  max(across - half_width, max(top - y, y - bottom))
}

// A tapering tower with two cornices, a stepped roof and a window.
fn portal(across: F32, y: F32) -> F32 {
  shaft = box(across, y, 5.6 + (y - 50) * 0.03, 50, 120)
  cornices = min(box(across, y, 7, 49, 51), box(across, y, 7.6, deck_level + 2, deck_level + 4))
  roof = min(box(across, y, 5, 46.5, 50), box(across, y, 2.6, 44.6, 50))
  window = vec2(across, y - y.clamp(60, 66)).length() - 2.2
  max(min(shaft, min(cornices, roof)), -max(window, y - 66.5))
}

fn viaduct(along: F32, y: F32) -> F32 {
  arch = vec2((fract(along / 17) - 0.5) * 17, min(y - 84, 0)).length() - 6.2
  max(deck_level - 2.4 - y, -arch)
}

// The height of the ground, which rises from the water at each end of the bridge.
pub fn shore_top(x: F32) -> F32 {
  from_water = (x - 160).abs() - 123
  sea_level
    + 2.5
    - smoothstep(-6, 50, from_water) * 24
    - rough(vec2(x * 0.16, 3)) * 5 * saturate(from_water / 6)
}

fn masonry(at: Vec2) -> Rgb {
  course = floor(at.y / 1.7)
  on_wall = vec2(at.x / 3.4 + course * 0.5, at.y / 1.7)
  from_middle = (on_wall.map(fract) - 0.5).abs()
  mortar = max(smoothstep(0.45, 0.5, from_middle.x), smoothstep(0.4, 0.5, from_middle.y))
  block = rgb(0.5, 0.42, 0.33).mix(rgb(0.66, 0.6, 0.52), noise(on_wall.map(floor) * 5))
  block * (0.85 + rough(at * 1.5) * 0.3 - mortar * 0.32)
}

// Turf grows on the rock wherever it's clear of the sea.
fn shore_color(at: Vec2, outside: F32) -> Rgb {
  crags = rough(at * vec2(0.22, 0.4))
  ledge = (crags - rough((at - vec2(0, 0.8)) * vec2(0.22, 0.4))) * 3
  rock = rgb(0.2, 0.18, 0.17) * saturate(0.6 + floor(crags * 5) * 0.1 + ledge)
  turf = rgb(0.1, 0.24, 0.05).mix(rgb(0.3, 0.4, 0.08), saturate(crags + ledge))
  rock.mix(turf, smoothstep(0, 0.6, outside + crags * 12 - smoothstep(96, 110, at.y) * 9))
}
