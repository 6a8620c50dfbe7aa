// The girders: their shapes and rivets, and the paint, rust, salt and water on them.
import math { tau }
import shading {
  Quad, Rgb, Rgba, Vec2, Vec3, direction, floor, fract, gray, noise, random, rgb, round, saturate,
  sign, smoothstep, sqrt, vec2, vec3,
}
import /site/src/design { Girder }
import ./lens { Lens }
import ./light { Light, rough }
import ./surface { Finish, Maps }

pub fn quad(girder: Girder) -> Quad {
  if girder.shape == :gusset { return Quad.square(girder.from, girder.radius + 0.5) }
  Quad.stroke(girder.from, girder.to, girder.radius + 0.5)
}

pub fn color_at(at: Vec2, girder: Girder, maps: Maps, light: Light, seen_by: Lens) -> Rgba? {
  outside = girder.distance_to(at)
  if outside > light.pixel { return none }

  // The patches are squares, and looking them up a little askew hides that.
  grain = rough(at * 0.9)
  finish = maps.at(at + vec2(noise(at * 1.3), noise(at * 1.3 + 17)) * 0.9 - 0.45)
  form = with_plate(form_of(girder, at), finish.plate, at)
  relief = form.shade * (0.45 + form.normal.z * 0.55)
  lit = match seen_by {
    :plain => lit_color(weathered(finish, at, grain), form, finish, at, light)
      + lens.zinc_shimmer(finish, light)
    :salt => lens.salt_color(finish, at) * relief
    :charge => lens.charge_color(finish, light) * relief
  }

  outlined = lit * (1 - 0.55 * smoothstep(-0.25 - light.pixel, 0, outside))

  // Thin steel turns to lace. Its edges are left as a shell of rust, so that nothing hangs in
  // midair.
  remaining =
    smoothstep(0, 0.02, finish.steel * 0.8 + 0.3 - grain + smoothstep(-1, -0.2, outside) * 0.45)
  with_bearings(outlined, at, light).with_alpha(light.coverage(outside) * remaining)
}

fn lit_color(color: Rgb, form: Form, finish: Finish, at: Vec2, light: Light) -> Rgb {
  wet = smoothstep(0.08, 0.3, finish.water)
  facing = saturate(form.normal.dot((light.direction() + vec3(0, -0.3, 1)).normalize_or_zero()))
  gloss = facing.powi(40) * (finish.paint.powi(4) * 0.07 + wet * 0.2)
  trickle = smoothstep(0.72, 0.9, noise(vec2(at.x * 3.2, at.y * 0.5 - light.time * 1.6)))
  pooled = smoothstep(0.35, 0.7, finish.water)
      * smoothstep(0.55, 0.62, noise(at * vec2(0.7, 1.8) + light.time * 0.2)) * 0.07
    + trickle * smoothstep(0.26, 0.34, finish.water) * 0.14
  color * light.on(form.normal, at) * (form.shade * (1 - wet * 0.22))
    + (light.sunlight + light.haze * 0.5) * gloss
    + light.haze * rgb(0.6, 0.85, 1.1) * pooled
}

// A black pad of rubber parts each span from the next.
fn with_bearings(color: Rgb, at: Vec2, light: Light) -> Rgb {
  from_gap = min((at.x - design.gaps[0]).abs(), (at.x - design.gaps[1]).abs())
  color.mix(gray(0.008), light.coverage(from_gap - 0.45))
}

// ## Shape

// Which way the surface faces, and how much light gets to it.
data Form { normal: Vec3, shade: F32 }

fn form_of(girder: Girder, at: Vec2) -> Form {
  if girder.shape == :gusset { return gusset_form(at - girder.from, girder.radius) }

  forward = (girder.to - girder.from).normalize_or_zero()
  along = (at - girder.from).dot(forward)
  across = (at - girder.from).dot(forward.perpendicular())
  local = match girder.shape {
    :tie => lattice_form(along, across, girder.radius)
    :deck => deck_form(along, across, girder.radius)
    else => tube_form(along, across, girder.radius)
  }

  Form { ..local, normal: Vec3.of(local.normal.xy().rotate(forward), local.normal.z) }
}

// A tube is made of lengths of plate, with a ring of rivets on each side of every seam.
fn tube_form(along: F32, across: F32, radius: F32) -> Form {
  from_seam = (fract(along / 7) - 0.5) * 7
  bulge = across / radius * 0.92
  head = rivet(vec2(from_seam - sign(from_seam) * 0.5, (fract(across / 0.8) - 0.5) * 0.8))
  tilted(vec2(0, bulge) + head, 1 - 0.35 * smoothstep(0.16, 0.04, from_seam.abs()))
}

// A tie has a flange on each side, and a zigzag of bars between them.
fn lattice_form(along: F32, across: F32, radius: F32) -> Form {
  zigzag = ((fract(along / 4.4) - 0.5).abs() * 4 - 1) * (radius - 0.3)
  bar = smoothstep(0.52, 0.36, (across - zigzag).abs())
  flange = smoothstep(radius - 0.7, radius - 0.55, across.abs())
  tilted(vec2(0, sign(across) * flange * 0.4), 0.42 + 0.58 * max(flange, bar * 0.85))
}

// The deck is a flat web with a flange above and below, and a stiffener every few patches.
fn deck_form(along: F32, across: F32, radius: F32) -> Form {
  from_rib = (fract(along / 5) - 0.5) * 5
  rib = smoothstep(0.4, 0.25, from_rib.abs())
  flange = smoothstep(radius - 0.75, radius - 0.6, across.abs())
  overhang = smoothstep(-0.6, 0.7 - radius, across) * 0.35
  head = rivet(vec2((fract(along) - 0.5), across - sign(across) * (radius - 1.1)))
  tilted(
    vec2(from_rib * rib * 2, flange * -0.3) + head,
    (0.85 - overhang) * (1 - max(rib, flange)) + max(rib, flange),
  )
}

// A gusset has a beveled rim, a ring of rivets and a pin in the middle.
fn gusset_form(offset: Vec2, radius: F32) -> Form {
  spacing = tau / round(radius * 4)
  nearest = direction(round(offset.y.atan2(offset.x) / spacing) * spacing) * (radius - 1.1)
  rim = smoothstep(radius - 0.6, radius - 0.3, design.octagon(offset))
  pin = smoothstep(radius * 0.3, radius * 0.3 - 0.12, offset.length())
  slope = offset / radius * (0.15 + rim * 0.6 + pin * 2.2) + rivet((offset - nearest) * 0.7)
  tilted(slope, 1 - pin * (1 - pin) * 2)
}

// A plate stands proud of the girder, and is studded all over.
fn with_plate(form: Form, plate: F32, at: Vec2) -> Form {
  studs = rivet(((at / 1.4).map(fract) - 0.5) * 1.2) * smoothstep(0.7, 0.9, plate)
  Form {
    normal: (form.normal + Vec3.of(studs, 0)).normalize_or_zero(),
    shade: form.shade * (1 - smoothstep(0.2, 0.05, (plate - 0.5).abs()) * 0.5),
  }
}

// The slope of a rivet's head, at this offset from its middle.
fn rivet(offset: Vec2) -> Vec2 { offset * (3.2 * smoothstep(0.27, 0.2, offset.length())) }

fn tilted(slope: Vec2, shade: F32) -> Form {
  Form {
    normal: Vec3.of(slope, sqrt(max(1 - slope.length_squared(), 0.02))).normalize_or_zero(),
    shade,
  }
}

// ## Color

const primer = rgb(0.5, 0.07, 0.025)
const streak_orange = rgb(0.8, 0.27, 0.03)

fn weathered(finish: Finish, at: Vec2, grain: F32) -> Rgb {
  streak = streakiness(finish, at)
  beneath = bare_steel(finish, at)
    .mix(streak_orange, streak)
    .mix(rust(finish, at), smoothstep(0, 0.05, finish.rust - 0.03 - grain * 0.2))

  // Paint comes away in flakes, and shows a line of primer where it has broken.
  grip = finish.paint - (0.08 + grain * 0.62)
  coat = primer.mix(painted(finish, at).mix(streak_orange, streak), smoothstep(0.02, 0.05, grip))
  color = beneath.mix(coat, smoothstep(-0.015, 0.015, grip))

  crust = smoothstep(0, 0.25, finish.salt * 0.6 - rough(at * 2.6)) * 0.6 + finish.salt * 0.06
  color.mix(gray(0.92), crust * smoothstep(0.3, 0.1, finish.water))
}

// A stain runs down in threads, and the fainter it is, the fewer of them show.
fn streakiness(finish: Finish, at: Vec2) -> F32 {
  threads = noise(vec2(at.x * 1.3, at.y * 0.05)) * 0.7 + noise(vec2(at.x * 4.3, at.y * 0.16)) * 0.3
  smoothstep(0, 0.22, sqrt(finish.stain) * 0.66 - threads) * 0.82
}

fn bare_steel(finish: Finish, at: Vec2) -> Rgb {
  scratches = noise(vec2(at.x + at.y, at.x - at.y) * vec2(0.6, 7))
  rgb(0.5, 0.55, 0.62) * (0.8 + scratches * 0.35) * (0.4 + finish.steel * 0.6)
}

// Rust is bright when it's new, and darkens as it thickens.
fn rust(finish: Finish, at: Vec2) -> Rgb {
  depth = finish.rust + (rough(at * 1.1 + 5) - 0.5) * 0.9 + (noise(at * 6) - 0.5) * 0.25
  rgb(0.9, 0.28, 0.03)
    .mix(rgb(0.48, 0.095, 0.015), smoothstep(0.2, 0.6, depth))
    .mix(rgb(0.13, 0.032, 0.016), smoothstep(0.6, 1.2, depth))
}

// Paint turns chalky as it ages, and blisters over salt and rust.
fn painted(finish: Finish, at: Vec2) -> Rgb {
  chalky = finish.color.mix(finish.color * 0.7 + gray(0.2), saturate((1 - finish.paint) * 1.3))
  brushed = chalky * (0.94 + noise(at * vec2(4, 0.5)) * 0.12)

  cell = (at * 0.8).map(floor)
  luck = noise(cell * 7)
  from_middle = at * 0.8 - cell - 0.3 - vec2(luck, noise(cell * 7 + 3)) * 0.4
  swelling = saturate(finish.rust * 2 + finish.buried_salt * finish.damp * 2 - luck * 0.6) * 0.3
  blister = smoothstep(0, 0.06, swelling - from_middle.length())
  brushed.mix(
    brushed.mix(streak_orange, saturate(finish.rust * 2.5)) * (1.05 - from_middle.y * 2.6),
    blister,
  )
}
