// The bridge as the player finds it, after years of other people's upkeep.
import shading { Vec2, floor, noise, random, smoothstep, vec2 }
import ./design { to_level }
import ./rules/bridge { Bridge }
import ./rules/coat { Coat, Tin }
import ./rules/layout { Site }
import ./rules/patch { full }
import ./rules/wetting { Air }

// The bridge is meant to be green, but green isn't always to be had.
const usual_tins: [Tin; _] = [:green, :green, :green, :green, :green, :blue, :sage, :sage, :cream]

pub fn usual_coat(seed: Int) -> Coat {
  pick = (random(seed) * F32(usual_tins.size)).to_int_clamped(0, usual_tins.size - 1)
  Coat { tin: usual_tins[pick], batch: u8.wrap(seed) }
}

pub fn old_bridge() -> Bridge {
  layout = design.survey()
  var bridge = Bridge(layout)
  for at, site in layout.sites {
    job = old_job(site)
    sore = soreness(site)
    bridge.paint(at, usual_coat(job))
    bridge.age(
      at,
      to_level(random(job + 1) * 0.22 + smoothstep(0, 0.45, sore)),
      to_level(sore * 0.6),
      to_level(smoothstep(0.1, 1, sore)) * 70,
    )
  }

  for (x, y) in [(120, 85), (200, 37), (249, 97)] {
    bridge.bolt_zinc(layout.find(x, y) else panic("these are on joints"))
  }

  // One last storm draws the first streaks, and leaves some salt.
  for _ in 0..90 { bridge.expose(Air { rain: full, spray: full }) }

  bridge
}

fn place(site: Site) -> Vec2 { vec2(F32(site.x), F32(site.y)) }

// A number for the job in which this site was last painted. Each job covered a ragged block.
fn old_job(site: Site) -> Int {
  ragged = place(site) + vec2(noise(place(site) * 0.08), noise(place(site) * 0.08 + 9)) * 16
  block = (ragged / vec2(24, 19)).map(floor)
  (block.x * 7 + block.y * 311).to_int_clamped()
}

// How far rust has got here, from 0.0 to 1.0. It's worst low down, and at the joints.
fn soreness(site: Site) -> F32 {
  luck = noise(place(site) * 0.13 + 3) * 0.75 + noise(place(site) * 0.4) * 0.25
  risk = F32(site.exposure) / full * 0.14 + (if site.is_joint { 0.1 } else { 0 })
  smoothstep(0.73, 0.93, luck + risk)
}
