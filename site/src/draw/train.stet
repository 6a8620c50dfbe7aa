// A steam train, seen through the girders.
import shading { Rgb, Vec2, fract, gray, random, rgb, sin, vec2 }
import /site/src/design
import /site/src/railway { Train }
import ./light { Light }
import ./shape { Shape, box, dot, halo }

const rail = design.deck_level - 2.4
const soot = rgb(0.018, 0.02, 0.025)
const maroon = rgb(0.3, 0.015, 0.03)
const brass = rgb(0.9, 0.6, 0.15)

pub fn add(edit shapes: List<Shape>, train: Train, light: Light) {
  add_steam(edit shapes, train, light)
  add_engine(edit shapes, train, light)
  for carriage in 0..4 {
    add_carriage(edit shapes, train, 24 + F32(carriage) * 14.4, light)
  }
}

// A place on the train, measured back from its front and up from the rail.
fn place(train: Train, back: F32, up: F32) -> Vec2 {
  vec2(train.front() - train.heading * back, rail - up)
}

fn add_engine(edit shapes: List<Shape>, train: Train, light: Light) {
  shapes.extend([
    box(place(train, 1.8, 5), vec2(1.1, 2.6), soot),
    box(place(train, 5, 4.7), vec2(1.3, 1.6), brass, corner: 0.6),
    box(place(train, 4.8, 3.1), vec2(9, 2.9), soot, corner: 1),
    box(place(train, 3.4, 3.1), vec2(0.3, 2.9), brass),
    box(place(train, 6.6, 3.1), vec2(0.3, 2.9), brass),
    box(place(train, 10, 3.6), vec2(3.2, 4.2), maroon),
    box(place(train, 10, 5.8), vec2(4, 0.5), soot, corner: 0.25),
    box(place(train, 10, 4.4), vec2(1.5, 1.3), rgb(1, 0.5, 0.12)).glowing(),
    box(place(train, 14.3, 2.7), vec2(4.6, 3.2), soot, corner: 0.4),
    box(place(train, 8, 1.6), vec2(16.4, 0.4), rgb(0.6, 0.03, 0.02)),
    halo(place(train, -1, 2.8), 7, rgb(1, 0.85, 0.5) * light.night),
  ])
  for back in [F32(2), 4.8, 7.6, 10.4, 13.2, 15.4] {
    shapes.push(dot(place(train, back, 1), 1, soot))
  }
}

fn add_carriage(edit shapes: List<Shape>, train: Train, back: F32, light: Light) {
  shapes.extend([
    box(place(train, back - 7, 2.4), vec2(2, 2), soot),
    box(place(train, back, 4.7), vec2(13.2, 1.6), gray(0.12), corner: 0.8),
    box(place(train, back, 2.9), vec2(13.6, 3.8), maroon, corner: 0.3),
    box(place(train, back, 2.2), vec2(13.6, 0.2), brass),
  ])
  glass = (light.haze * 0.8).mix(rgb(1, 0.75, 0.3), max(light.night, light.dusk))
  for window in -2..=2 {
    shapes.push(box(place(train, back + F32(window) * 2.5, 3.6), vec2(1.6, 1.4), glass).glowing())
  }

  for wheel in [F32(-5), -3.4, 3.4, 5] {
    shapes.push(dot(place(train, back + wheel, 0.6), 0.65, soot))
  }
}

// Each puff stays where the funnel left it, and swells as it rises.
fn add_steam(edit shapes: List<Shape>, train: Train, light: Light) {
  for puff in 0..24 {
    behind = F32(puff) + fract(train.traveled / 2.4)
    luck = random((train.traveled / 2.4).to_int_clamped() - puff)
    age = behind / 24
    at = place(train, 1.8 + behind * 2.4, 7 + age.sqrt() * (7 + luck * 5))
      + vec2(light.weather.wind * age * 14, 0)
    shapes.push(Shape {
      ..dot(at, 1.2 + age * (4 + luck * 3), gray(1.05)),
      style: :puff,
      opacity: (1 - age).powi(2),
    })
  }
}
