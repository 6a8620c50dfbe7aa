// The foreman finds work for anyone who has no orders. He goes by what he can see, so he knows
// nothing of the salt beneath sound paint.
import random { Rng }
import shading { Vec2 }
import ./history
import ./job { Job, Tool, place_of }
import ./rules/bridge { Bridge }
import ./rules/patch { Patch, full, full_steel }

// He glances at this many patches each time, and not at the whole bridge.
const glances = 50
const elbow_room = 11
const drying_seconds = 2.0

// He lets things be that look less shabby than this.
const tolerance = 40

// The jobs with hand tools that will mend a shabby spot that's near the worker and away from other
// work, if he sees one.
pub fn plan_upkeep(
  bridge: Bridge,
  worker_at: Vec2,
  taken: [Job],
  has_spare_zinc: Bool,
  edit rng: Rng,
) -> List<Job> {
  claim every job in result { not job.is_ordered }

  seen = List.filled_by(glances, _ => rng.below(bridge.patches.size))
  shabby = seen.filter(spot => shabbiness(bridge.patches[spot]) > tolerance)
  spot = shabby
      .filter(spot => taken.all(job => distance(bridge, spot, job.at) > elbow_room))
      .max_by(spot => shabbiness(bridge.patches[spot]) - distance(bridge, spot, worker_at))
    else return []

  pace = pace_for(F32(shabby.size) / glances)
  coat = history.usual_coat(rng.below(10_000))
  tools_for(bridge, spot, has_spare_zinc).map(tool => Job {
    ..Job(tool, bridge.layout, spot, coat),
    pace,
    delay: if tool == :paint { drying_seconds } else { 0 },
  })
}

fn tools_for(bridge: Bridge, spot: Size, has_spare_zinc: Bool) -> List<Tool> {
  var tools: List<Tool> = [:scrape, :wash, :paint]
  if bridge.patches[spot].steel < full_steel * 3 / 4 { tools.insert(1, :plate) }
  if has_spare_zinc and bridge.layout.sites[spot].is_joint and bridge.covers[spot] is none {
    tools.push(:zinc)
  }

  tools
}

// He takes it easy until the bridge looks bad, so he neither finishes it nor loses it.
fn pace_for(shabby_share: F32) -> F32 { min(0.12 + shabby_share, 0.7) }

fn distance(bridge: Bridge, spot: Size, from: Vec2) -> Int {
  (place_of(bridge.layout, spot) - from).length().to_int_clamped(0, 999)
}

// This is 0 for new paint, and 200 for heavy rust. He doesn't come for rust that he mayn't get at.
fn shabbiness(patch: Patch) -> Int {
  if patch.has_sound_ordered_coat() { return 0 }
  (full - patch.paint) / 100 + min(patch.rust / 5000, 100)
}
