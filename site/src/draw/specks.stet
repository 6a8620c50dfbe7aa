// Flakes, drips, sparks and spray. They show what's happening, and have no effect on it.
import random { Rng }
import shading { Rgb, Vec2, gray, rgb, saturate, sin, srgb, vec2 }
import /site/src/design
import /site/src/job { place_of }
import /site/src/rules/bridge { Bridge }
import /site/src/rules/wetting
import /site/src/weather { Weather }
import /site/src/worker { Worker }
import /site/src/world { World }
import ./shape { Shape, Style, dot, line }

// `drag` is how quickly a speck takes on the wind's speed, and `blur` stretches it along its path.
table Kind | style: Style | radius: F32 | life: F32 | drag: F32 | blur: F32 {
  flake    | :solid       | 0.3         | 2.6       | 2.2       | 0.02
  drop     | :solid       | 0.17        | 1.6       | 0.5       | 0.04
  spark    | :lamp        | 0.14        | 0.6       | 1         | 0.04
  mist     | :puff        | 2.6         | 1.9       | 1.3       | 0
}

data Speck { kind: Kind, at: Vec2, velocity: Vec2, color: Rgb, age: F32 = 0 }

const gravity = 34.0
const water = rgb(0.85, 1.05, 1.25)

pub type Specks { all: List<Speck> = [], rng: Rng = random.new(3) }

pub fn Specks.new() -> Specks { Specks {} }

pub fn Specks.step(edit self, world: World, seconds: F32) {
  weather = world.weather()
  for worker in world.crew.workers { @add_work(worker, world.bridge, seconds) }
  @add_drips(world.bridge, world.crew.sheeted(), seconds)
  @add_spray(weather, world.time, seconds)

  wind = vec2(weather.wind * 16, 0)
  for edit speck in @all {
    speck.velocity += (vec2(0, gravity) + (wind - speck.velocity) * speck.kind.drag) * seconds
    speck.at += speck.velocity * seconds
    speck.age += seconds
  }

  @all.retain(speck => speck.age < speck.kind.life and speck.at.y < design.sea_level + 1)
}

// How many things happen in this step, if `expected` do on average.
fn Specks.how_many(edit self, expected: F32) -> Size {
  (expected + F32(@rng.float())).to_int_clamped(0, 1000)
}

// From -1.0 to 1.0 each way.
fn Specks.scatter(edit self) -> Vec2 { vec2(F32(@rng.float()), F32(@rng.float())) * 2 - 1 }

fn Specks.add_work(edit self, worker: Worker, bridge: Bridge, seconds: F32) {
  job = worker.job() else return
  if not worker.is_working() { return }

  // What flies off comes from the patch that's next to be worked.
  spot = job.patches[min(worker.progress.done, job.patches.size - 1)]
  patch = bridge.patches[spot]
  if job.passes_over(patch) { return }
  activity = job.activity_at(worker.progress.stage)
  (kind, color, rate) = match activity {
    :rigging | :drying => return
    :scraping if patch.rust > 20_000 => (Kind.flake, rgb(0.75, 0.2, 0.03), F32(70))
    :scraping if patch.paint > 0 => (Kind.flake, srgb(patch.coat.tin.color), F32(50))
    :washing => (Kind.drop, water, F32(220))
    :painting => (Kind.drop, srgb(job.coat.tin.color) * 1.3, F32(20))
    else => (Kind.spark, rgb(1, 0.75, 0.25), F32(90))
  }

  for _ in 0..@how_many(rate * seconds * (0.4 + job.pace * 0.6)) {
    at = place_of(bridge.layout, spot).mix(job.at, 0.5) + @scatter()
    velocity = @scatter() * (if activity == :painting { 2 } else { 12 }) - vec2(0, 4)
    @all.push(Speck { kind, at, velocity, color })
  }
}

// Water drips from the lowest edges and from above a sheet, in the color of any stain there.
fn Specks.add_drips(edit self, bridge: Bridge, sheeted: [Size], seconds: F32) {
  for _ in 0..@how_many(1200 * seconds) {
    spot = @rng.below(bridge.patches.size)
    patch = bridge.patches[spot]
    if patch.water < 2900 { continue }
    if bridge.layout.drains[spot] is some(below) and not sheeted.has(below) { continue }
    color = water.mix(rgb(1, 0.35, 0.05), saturate(F32(patch.stain) / wetting.deepest_stain))
    @all.push(Speck {
      kind: :drop,
      at: place_of(bridge.layout, spot),
      velocity: Vec2.zero(),
      color,
    })
  }
}

// A wave bursts on each pier every few seconds, and goes higher in a stronger wind.
fn Specks.add_spray(edit self, weather: Weather, time: F64, seconds: F32) {
  for tower in design.towers {
    for pier in [tower - design.stance, tower + design.stance] {
      burst = saturate(F32((time * 1.7 + F64(pier)).sin()) * 4 - 3)
      for _ in 0..@how_many(burst * weather.spray() * 300 * seconds) {
        at = vec2(pier - 7, design.sea_level) + @scatter() * vec2(3, 0.5)
        velocity = (vec2(0.04, -0.62) + @scatter() * vec2(0.16, 0.4)) * (22 + weather.wind * 42)
        @all.push(Speck {
          kind: if @rng.below(3) == 0 { :mist } else { :drop },
          at,
          velocity,
          color: gray(1.5),
        })
      }
    }
  }
}

pub fn Specks.shapes(self) -> List<Shape> {
  @all.map(speck => {
    (kind, spent) = (speck.kind, speck.age / speck.kind.life)
    is_mist = kind == :mist
    width = kind.radius * 2 * (if is_mist { 0.4 + spent * 1.3 } else { 1 })
    Shape {
      ..line(speck.at, speck.at - speck.velocity * kind.blur, width, speck.color),
      style: kind.style,
      opacity: if is_mist { (1 - spent) * 0.3 } else { saturate((1 - spent) * 3) },
    }
  })
}
