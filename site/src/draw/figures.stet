// The crew in their bosun's chairs, the cable that they hang from, and the zinc that they bolt on.
import shading { Rgb, Vec2, cos, gray, rgb, sin, sqrt, srgb, vec2 }
import /site/src/design
import /site/src/job { Job, Stage, place_of }
import /site/src/rules/bridge { Bridge }
import /site/src/rules/patch { zinc_block }
import /site/src/worker { Worker }
import ./light { Light }
import ./shape { Shape, box, dot, halo, line }

const iron = rgb(0.03, 0.035, 0.045)
const rope = rgb(0.8, 0.7, 0.5)
const wood = rgb(0.4, 0.22, 0.08)
const trousers = rgb(0.02, 0.04, 0.13)
const oilskin = rgb(1, 0.82, 0.02)
const helmets: [Rgb; _] = [gray(1), rgb(0.9, 0.05, 0.04), rgb(0.1, 0.5, 1), rgb(1, 0.3, 0.55)]

const skins: [Rgb; _] = [
  rgb(0.85, 0.5, 0.34), rgb(0.3, 0.14, 0.07), rgb(0.9, 0.6, 0.45), rgb(0.55, 0.3, 0.15),
]

pub fn add_cable(edit shapes: List<Shape>, light: Light) {
  for k, post in design.cable {
    if k > 0 {
      shapes.push(line(design.cable[k - 1], post, 0.2, iron).faded(0.7))
    }

    shapes.push(line(post, post + vec2(0, 7), 0.45, iron))

    // Each post has a lamp, and those on the towers blink to warn aircraft.
    is_high = post.y < 10
    color = if is_high {
      rgb(1, 0.05, 0.02) * (0.65 + 0.35 * sin(light.time * 2.5))
    } else {
      rgb(1, 0.75, 0.4)
    }

    shapes.push(dot(post, 0.55, color.mix(iron, (1 - light.night) * 0.6)).glowing())
    shapes.push(halo(post, 6, color * light.night))
  }
}

// `number` tells one worker from another.
pub fn add_worker(edit shapes: List<Shape>, worker: Worker, number: Size, light: Light) {
  swing = sin(light.time * 1.7 + F32(number) * 2) * (0.12 + light.weather.spray() * 0.9)
  seat = worker.at + vec2(swing - 4.4, 2.6)
  hook = seat + vec2(0.4, -6.6)
  pulley = design.cable_above(seat.x + worker.velocity.x * 0.08)
  shapes.extend([
    line(pulley, hook, 0.22, rope),
    dot(pulley, 0.6, iron),
    line(hook, seat + vec2(-1.7, 0.6), 0.18, rope),
    line(hook, seat + vec2(1.9, 0.6), 0.18, rope),
  ])
  add_body(edit shapes, seat, number, light)

  sweep = vec2(cos(light.time * 13 + F32(number)) * 1.6, sin(light.time * 5) * 1.4)
  tip = if worker.is_working() { worker.at + sweep } else { seat + vec2(3.6, -1.8) }
  shoulder = seat + vec2(0.1, -2.3)
  hand = shoulder.mix(tip, 0.55)
  if worker.job() is some(job) {
    add_tool(edit shapes, job, worker.progress.stage, seat, hand, tip)
  }

  shapes.push(line(shoulder, hand, 0.85, oilskin * 0.8))
  shapes.push(dot(hand, 0.45, skins[number % skins.size]))
  shapes.push(halo(seat + vec2(2.6, -3), 10, rgb(0.3, 0.24, 0.14) * light.night))
}

fn add_body(edit shapes: List<Shape>, seat: Vec2, number: Size, light: Light) {
  knee = seat + vec2(1.8, 0)
  foot = knee + vec2(sin(light.time * 2.3 + F32(number)) * 0.45, 2.1)
  (head, helmet) = (seat + vec2(0.15, -3.8), helmets[number % helmets.size])
  shapes.extend([
    box(seat + vec2(0, 0.7), vec2(3.8, 0.5), wood),

    // A dark edge picks the figure out against rust.
    line(seat + vec2(-0.1, -0.6), seat + vec2(0, -2.1), 2.4, iron),
    dot(head, 1.25, iron),
    line(seat, knee, 1.1, trousers),
    line(knee, foot, 0.95, trousers),
    line(foot, foot + vec2(0.6, 0.1), 0.8, iron),
    line(seat + vec2(-0.1, -0.6), seat + vec2(0, -2.1), 1.95, oilskin),
    box(seat + vec2(-0.1, -0.9), vec2(1.9, 0.32), gray(1)),
    dot(head, 1, skins[number % skins.size]),
    box(head + vec2(0, -0.7), vec2(2.2, 1.2), helmet, corner: 0.6),
    line(head + vec2(-1, -0.2), head + vec2(1.45, -0.2), 0.3, helmet),
    dot(head + vec2(0.5, 0.2), 0.14, iron),
  ])
}

fn add_tool(edit shapes: List<Shape>, job: Job, stage: Stage, seat: Vec2, hand: Vec2, tip: Vec2) {
  shapes.push(line(hand, tip, 0.35, wood))
  match job.activity_at(stage) {
    :scraping => shapes.push(box(tip, vec2(0.7, 1.5), gray(0.8)))
    :washing => {
      shapes.push(line(hand, tip, 0.5, rgb(0.8, 0.55, 0.1)))
      shapes.push(box(seat + vec2(-1.6, -1.3), vec2(1.2, 2.6), rgb(0.05, 0.35, 0.8), corner: 0.5))
    }
    :painting => {
      color = srgb(job.coat.tin.color)
      shapes.push(box(tip, vec2(0.9, 2), color * 1.3, corner: 0.4))
      shapes.push(box(seat + vec2(-1.4, 2.1), vec2(1.5, 1.7), gray(0.6), corner: 0.25))
      shapes.push(box(seat + vec2(-1.4, 2.2), vec2(1.5, 0.9), color))
    }
    :bolting => shapes.push(box(tip, vec2(2.2, 1.2), gray(0.85), corner: 0.3))
    :plating => shapes.push(box(tip, vec2(1.5, 0.9), iron))
    :drying => {
      // It's a blower of hot air.
      shapes.push(line(hand, tip, 1, iron))
      shapes.push(halo(tip, 3.5, rgb(0.9, 0.35, 0.05)))
    }
    :rigging => shapes.push(line(hand, tip, 0.5, rope))
  }
}

// Blocks on one patch make a pile, of which no more than three show.
pub fn add_zinc(edit shapes: List<Shape>, bridge: Bridge) {
  for spot, patch in bridge.patches {
    for height in 0..min(patch.zinc.ceil_div(zinc_block), 3) {
      left = min(F32(patch.zinc - height * zinc_block) / zinc_block, 1)
      add_block(edit shapes, place_of(bridge.layout, spot) - vec2(0, F32(height) * 1.5), left)
    }
  }
}

// A block shrinks and dulls on its strap as it's eaten.
fn add_block(edit shapes: List<Shape>, at: Vec2, left: F32) {
  size = vec2(3.4, 2.2) * (0.25 + left * 0.75)
  shapes.extend([
    box(at, vec2(5.2, 0.8), iron, corner: 0.3),
    dot(at - vec2(2.15, 0), 0.25, gray(0.7)),
    dot(at + vec2(2.15, 0), 0.25, gray(0.7)),
    box(at, size + 0.45, iron, corner: 0.6),
    box(at, size, rgb(0.82, 0.9, 1) * (0.55 + left * 0.5), corner: 0.4),
    box(at - vec2(0, size.y * 0.22), size * vec2(0.75, 0.22), gray(1.3)),
  ])
}
