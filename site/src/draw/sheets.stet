// The pale cloth that a Repair is done under.
import shading { Quad, Rgba, Vec2, cos, rgb, saturate, sin, smoothstep, vec2, vec3 }
import /site/src/job { Stage, Tool, place_of }
import /site/src/rules/layout { Layout }
import /site/src/worker { Worker }
import ./light { Light }

const cloth = rgb(1.05, 1.02, 0.92)
const cord = rgb(0.2, 0.14, 0.07)

// How far a sheet reaches past the middles of its outermost patches, and how much further the wind
// can take it.
const margin = 0.9
const slack = 2.0

// `half` is measured from the middle to a corner. `unrolled` runs from 0.0 to 1.0.
pub data Sheet { middle: Vec2, half: Vec2, unrolled: F32 }

pub fn all(workers: [Worker], layout: Layout) -> List<Sheet> {
  workers.filter(worker => worker.has_sheet()).map(worker => sheet_of(worker, layout))
}

fn sheet_of(worker: Worker, layout: Layout) -> Sheet {
  places = worker.plan[0].patches.map(spot => place_of(layout, spot))
  var low = places[0], high = places[0]
  for place in places { (low, high) = (low.min(place), high.max(place)) }

  stages = worker.progress.spent / Tool.repair.seconds
  Sheet {
    middle: low.mix(high, 0.5),
    half: (high - low) / 2 + margin,
    unrolled: smoothstep(0, 0.6, min(stages, F32(Stage.all.size) - stages)),
  }
}

pub fn Sheet.quad(self, light: Light) -> Quad {
  Quad.rectangle(@middle, (@half + slack + light.pixel) * 2, 0)
}

// It hangs from a cord along its top, so it moves most at the bottom. The ripples go by the clouds'
// drift, which makes them quicker in a stronger wind.
pub fn Sheet.color_at(self, at: Vec2, light: Light) -> Rgba {
  wind = light.weather.wind
  top = @middle.y - @half.y
  looseness = saturate((at.y - top) / (@half.y * 2))
  wave = at.x * 1.25 + at.y * 0.45 - light.drift * 4.5
  flutter = sin(at.y * 0.9 - light.drift * 6)
  blown = vec2(wind * 0.9 + flutter * (0.15 + wind * 0.45), sin(wave) * (0.25 + wind * 0.5))
  on_cloth = at - blown * looseness

  bottom = top + @half.y * 2 * @unrolled
  beside = (on_cloth.x - @middle.x).abs() - @half.x
  outside = max(beside, max(top - on_cloth.y, on_cloth.y - bottom))
  hem = smoothstep(-0.55, -0.35, outside)

  // The cloth is thin enough to see the work through, but less so where it's folded or hemmed.
  fold = cos(wave + flutter * 0.6) * (0.45 + wind * 0.35) * (0.3 + looseness * 0.7)
  lit = cloth * light.on(vec3(fold, -0.2, 1).normalize_or_zero(), at) * (1 + fold * 0.25)
  opacity = max(0.38 + fold * 0.22, hem * 0.85) * light.coverage(outside)
  on_cord = light.coverage(max((at.y - top).abs() - 0.14, beside - 0.6))
  lit.mix(cord, on_cord).with_alpha(max(opacity, on_cord))
}
