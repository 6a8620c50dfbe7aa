// Carries the state of every patch to the GPU, as textures that the girders' shader reads.
import gpu
import graphics { Texture }
import shading {
  Rgb, Rgba, Vec2, floor, fract, random, rgb, rgba, saturate, smoothstep, sqrt, srgb, vec2,
}
import /site/src/design { height, width }
import /site/src/rules/bridge { Bridge }
import /site/src/rules/circuit
import /site/src/rules/coat { Coat, Tin }
import /site/src/rules/corrosion
import /site/src/rules/layout { Layout }
import /site/src/rules/patch { Patch, full, full_steel }
import /site/src/rules/wetting

// What shows at one point of the steel. Each number runs from 0.0 to 1.0. `eaten` is how quickly
// it's corroding, and `cover` is how near it is to zinc that protects it.
pub data Finish {
  color: Rgb,
  paint: F32,
  rust: F32,
  stain: F32,
  steel: F32,
  plate: F32,
  water: F32,
  damp: F32,
  salt: F32,
  buried_salt: F32,
  eaten: F32,
  cover: F32,
}

// A patch travels as four numbers for each of the four maps. A plain list of numbers is many times
// quicker to send than a list of records.
const numbers_per_patch = 16

// The steel changes ten times a second, so `shown` eases toward `latest`. `nearest` has a patch for
// every texel, even those in the air, so that a girder's edge doesn't blend with nothing.
pub type Surface {
  nearest: gpu.Buffer<u32>,
  latest: gpu.Buffer<F32>,
  shown: gpu.Buffer<F32>,
  pub readonly maps: Maps,
}

pub type Maps { coat: Texture, metal: Texture, brine: Texture, charge: Texture }

pub fn Surface.new(bridge: Bridge) -> Surface {
  Surface {
    nearest: gpu.Buffer.of(nearest_patches(bridge.layout)),
    latest: measure(bridge),
    shown: measure(bridge),
    maps: Maps { coat: blank_map(), metal: blank_map(), brine: blank_map(), charge: blank_map() },
  }
}

fn blank_map() -> Texture { graphics.create_writable_texture(width, height) }

fn nearest_patches(layout: Layout) -> List<u32> {
  var nearest = List.filled(width * height, u32(0))

  // Each patch claims the texels round it, and nearer claims are made later.
  for offset in offsets_from_far_to_near() {
    for at, site in layout.sites {
      (x, y) = (site.x + offset.0, site.y + offset.1)
      if 0 <= x < width and 0 <= y < height { nearest[y * width + x] = u32(at) }
    }
  }

  nearest
}

fn offsets_from_far_to_near() -> List<(Int, Int)> {
  List.filled_by(25, k => (k % 5 - 2, k / 5 - 2)).sorted_by(((x, y)) => -(x * x + y * y))
}

// The order here is the one in which `Maps.at` reads them back.
fn measure(bridge: Bridge) -> gpu.Buffer<F32> {
  colors = Tin.all.map(tin => srgb(tin.color))
  eaten = grams_eaten(bridge)
  var numbers = List.filled(bridge.patches.size * numbers_per_patch, F32(0))
  for spot, patch in bridge.patches {
    color = batch_color(colors[Int(patch.coat.tin)], patch.coat)
    cover = bridge.covers[spot].map(found => 1 - F32(found.steps) / (circuit.reach + 3)) else 0
    put(edit numbers, spot, 0, color.with_alpha(F32(patch.paint) / full))
    put(edit numbers, spot, 1, metal_of(patch))
    put(edit numbers, spot, 2, brine_of(patch))
    put(edit numbers, spot, 3, rgba(eaten[spot] / 1500, cover, 0, 0))
  }

  gpu.Buffer.of(numbers)
}

fn put(edit numbers: [F32], spot: Size, map: Size, texel: Rgba) {
  start = spot * numbers_per_patch + map * 4
  (numbers[start], numbers[start + 1]) = (texel.r, texel.g)
  (numbers[start + 2], numbers[start + 3]) = (texel.b, texel.a)
}

fn metal_of(patch: Patch) -> Rgba {
  rgba(
    sqrt(saturate(F32(patch.rust) / 1_600_000)),
    saturate(F32(patch.stain) / wetting.deepest_stain),
    F32(patch.steel) / full_steel,
    if patch.is_plated { 1 } else { 0 },
  )
}

fn brine_of(patch: Patch) -> Rgba {
  rgba(
    F32(patch.water) / full,
    F32(patch.damp) / full,
    saturate(F32(patch.salt) / 5000),
    saturate(F32(patch.buried_salt) / 5000),
  )
}

// What each patch lost in the latest tick, on its own behalf and on its neighbors'.
fn grams_eaten(bridge: Bridge) -> List<F32> {
  var eaten = List.filled(bridge.patches.size, F32(0))
  for spot, patch in bridge.patches {
    if bridge.anodes[spot] is some(anode) { eaten[anode] += F32(corrosion.charge_drawn(patch)) }
  }

  eaten
}

// Each batch is a little lighter or darker than the tin's label, and a little warmer or cooler.
fn batch_color(tin_color: Rgb, coat: Coat) -> Rgb {
  (lightness, warmth) = (fract(F32(coat.batch) * 0.618), fract(F32(coat.batch) * 0.271) - 0.5)
  tin_color * rgb(1 + warmth * 0.2, 1, 1 - warmth * 0.35) * (0.68 + lightness * 0.5)
}

pub fn Surface.read(edit self, bridge: Bridge) { @latest = measure(bridge) }

// Call this before each frame.
pub fn Surface.refresh(edit self, seconds: F32) {
  ease = saturate(seconds * 14)
  @shown.each((at, edit number) => number += (@latest.items()[at] - number) * ease)
  @maps.coat.fill((x, y) => @texel(x, y, 0))
  @maps.metal.fill((x, y) => @texel(x, y, 1))
  @maps.brine.fill((x, y) => @texel(x, y, 2))
  @maps.charge.fill((x, y) => @texel(x, y, 3))
}

fn Surface.texel(self, x: Size, y: Size, map: Size) -> Rgba {
  start = Int(@nearest.items()[y * width + x]) * numbers_per_patch + map * 4
  numbers = @shown.items()
  rgba(numbers[start], numbers[start + 1], numbers[start + 2], numbers[start + 3])
}

// Most things blend from patch to patch, but one coat meets the next at a sharp edge.
pub fn Maps.at(self, at: Vec2) -> Finish {
  sharpened = at.map(part => floor(part) + smoothstep(0.4, 0.6, fract(part)))
  uv = to_uv(at)
  (metal, brine, charge) = (@metal.sample(uv), @brine.sample(uv), @charge.sample(uv))
  Finish {
    color: @coat.sample(to_uv(sharpened)).rgb(),
    paint: @coat.sample(uv).a,
    rust: metal.r,
    stain: metal.g,
    steel: metal.b,
    plate: metal.a,
    water: brine.r,
    damp: brine.g,
    salt: brine.b,
    buried_salt: brine.a,
    eaten: charge.r,
    cover: charge.g,
  }
}

fn to_uv(at: Vec2) -> Vec2 { (at + 0.5) / vec2(width, height) }
