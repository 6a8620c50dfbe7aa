// The foreman finds work for anyone who has no orders. He goes by what he can see, so he knows
// nothing of the salt beneath sound paint.
import random { Rng }
import shading { Vec2 }
import ./history
import ./job { Job, place_of }
import ./rules/bridge { Bridge }
import ./rules/patch { Patch, full, full_steel }

// He glances at this many patches each time, and not at the whole bridge.
const glances = 50
const drying_seconds = 2.0

// He lets things be that look less shabby than this.
const tolerance = 40

// A proper repair for a shabby spot that's near the worker and away from other work, if he sees
// one.
pub fn plan_repair(
  bridge: Bridge,
  worker_at: Vec2,
  taken: [Job],
  has_spare_zinc: Bool,
  edit rng: Rng,
) -> List<Job> {
  layout = bridge.layout
  seen = List.filled_by(glances, _ => rng.below(layout.sites.size))
  candidates = seen.filter(
    spot => shabbiness(bridge.patches[spot]) > tolerance
      and taken.all(other => (other.at - place_of(layout, spot)).length() > 11)
  )
  spot = candidates.max_by(
    spot => shabbiness(bridge.patches[spot])
      - (place_of(layout, spot) - worker_at).length().to_int_clamped(0, 999)
  ) else return []

  var plan: List<Job> = [Job(:scrape, layout, spot)]
  if bridge.patches[spot].steel < full_steel * 3 / 4 { plan.push(Job(:plate, layout, spot)) }
  plan.push(Job(:wash, layout, spot))
  coat = history.usual_coat(rng.below(10_000))
  plan.push(Job { ..Job(:paint, layout, spot, coat), delay: drying_seconds })
  if has_spare_zinc and layout.sites[spot].is_joint { plan.push(Job(:zinc, layout, spot)) }
  plan
}

// This is 0 for new paint, and 200 for heavy rust.
fn shabbiness(patch: Patch) -> Int { (full - patch.paint) / 100 + min(patch.rust / 5000, 100) }
