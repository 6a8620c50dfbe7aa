// A piece of work for one of the crew.
import shading { Vec2, vec2 }
import ./rules/bridge { Bridge }
import ./rules/coat { Coat }
import ./rules/layout { Layout }
import ./rules/patch { Patch, salt_in }
import ./rules/promised

// `radius` is how far round the spot a job reaches, and `seconds` is how long it takes at full
// pace. A Repair takes that long over each of its stages.
pub table Tool | label: Str | radius: Size | seconds: F32 {
  scrape       | "Scrape"   | 4            | 0.8
  wash         | "Wash"     | 5            | 0.5
  paint        | "Paint"    | 4            | 0.6
  zinc         | "Zinc"     | 0            | 1.0
  plate        | "Plate"    | 4            | 1.2
  repair       | "Repair"   | 4            | 1.3
}

// What a worker's hands are doing. To rig is to put a sheet up or take it down.
pub type Activity = scraping | washing | painting | bolting | plating | drying | rigging

// A Repair goes over all its patches in each of these, in turn.
pub table Stage | activity: Activity {
  rig           | :rigging
  scrape        | :scraping
  plate         | :plating
  wash          | :washing
  dry           | :drying
  paint         | :painting
  take_down     | :rigging
}

// `patches` has all that the job covers, in ascending order, which is how they're worked. The
// worker waits for `delay` seconds before starting, and then goes at `pace`, where 1.0 is flat out.
// `stroke_number` says which of the player's strokes with Scrape it's part of.
pub data Job {
  tool: Tool,
  at: Vec2,
  patches: List<Size>,
  coat: Coat = Coat {},
  delay: F32 = 0,
  pace: F32 = 1,
  is_ordered: Bool = false,
  stroke_number: Size? = none,
}

// A job of zinc is for just one block.
pub spec fn is_well_formed(job: Job) -> Bool { job.tool != :zinc or job.patches.size == 1 }

// Whether any of these jobs is the player's, and covers this patch.
pub spec fn is_ordered_at(jobs: [Job], at: Size) -> Bool {
  any job in jobs { job.is_ordered and job.patches.has(at) }
}

// The blocks of zinc that are set aside for these jobs.
pub spec fn blocks_for(jobs: [Job]) -> Int { jobs.count(job => job.tool == :zinc) }

pub spec fn repairs_in(jobs: [Job]) -> Int { jobs.count(job => job.tool == :repair) }

pub fn Job.new(tool: Tool, layout: Layout, spot: Size, coat: Coat = Coat {}) -> Job {
  claim result.tool == tool and is_well_formed(result)

  site = layout.sites[spot]
  Job {
    tool,
    at: place_of(layout, spot),
    patches: layout.around(site.x, site.y, tool.radius).sorted(),
    coat,
  }
}

pub fn place_of(layout: Layout, spot: Size) -> Vec2 {
  vec2(F32(layout.sites[spot].x), F32(layout.sites[spot].y))
}

// The patch that a pointer at this place is on, or has only just missed.
pub fn spot_near(layout: Layout, at: Vec2) -> Size? {
  layout.around(at.x.round().to_int_clamped(-999, 999), at.y.round().to_int_clamped(-999, 999), 3)
    .min_by(spot => ((place_of(layout, spot) - at).length() * 100).to_int_clamped())
}

pub fn Job.is_part_of(self, stroke_number: Size) -> Bool {
  @is_ordered and @tool == :scrape and @stroke_number == stroke_number
}

pub fn Job.overlaps(self, other: Job) -> Bool {
  (@at - other.at).length() <= F32(@tool.radius + other.tool.radius + 1)
}

// In a gale this may be asked of every pair of orders at every step, so it goes along both lists
// just once.
pub fn Job.shares_patch_with(self, other: Job) -> Bool {
  if not @overlaps(other) { return false }
  var next = 0
  for spot in @patches {
    while next < other.patches.size and other.patches[next] < spot { next += 1 }
    if other.patches.get(next) == spot { return true }
  }

  false
}

// Only a Repair has stages, so any other job is one activity throughout.
pub fn Job.activity_at(self, stage: Stage) -> Activity {
  match @tool {
    :scrape => :scraping
    :wash => :washing
    :paint => :painting
    :zinc => :bolting
    :plate => :plating
    :repair => stage.activity
  }
}

// The foreman's scraper spares the player's sound coats. His plates and paint keep off all that it
// has spared, even if that's less sound by then, or he would seal in rust. This is asked at the
// patch, since Undo may put a coat back after he has made his plans.
pub fn Job.passes_over(self, patch: Patch) -> Bool {
  not @is_ordered and match @tool {
    :scrape => patch.has_sound_ordered_coat()
    :plate | :paint => patch.has_ordered_coat()
    :wash | :zinc | :repair => false
  }
}

// Whether this tool could have made that change to a patch.
pub spec fn could_do(tool: Tool, was: Patch, now: Patch) -> Bool {
  if tool == :repair {
    return now.zinc == was.zinc and (now.steel == was.steel or was.steel < promised.worn_steel)
  }

  (tool == :scrape or now.buried_salt >= was.buried_salt)
    and (tool == :wash or salt_in(now) == salt_in(was))
    and (tool == :paint or (now.paint <= was.paint and now.coat == was.coat))
    and (tool == :scrape or tool == :plate or now.paint >= was.paint)
    and (tool == :scrape or now.rust >= was.rust)
    and (tool == :zinc or now.zinc == was.zinc)
    and (tool == :plate or now.steel == was.steel)
    and (tool != :plate or was.steel < promised.worn_steel)
}

// Whether a coat that the player ordered is just as it was, if it was at least 80% sound.
pub spec fn keeps_ordered_coat(was: Patch, now: Patch) -> Bool {
  if was.coat.is_ordered and was.paint >= promised.sound_paint {
    (now.coat, now.paint) == (was.coat, was.paint)
  }
}

// Dry and bright, with no salt at all.
pub spec fn is_prepared(patch: Patch) -> Bool {
  patch.water < promised.wet_level
    and patch.damp < promised.wet_level
    and patch.paint == 0
    and patch.rust < promised.crust
    and patch.salt == 0
    and patch.buried_salt == 0
}

pub fn Job.apply(self, edit bridge: Bridge, spot: Size, stage: Stage) {
  spec was = old bridge.patches
  claim every at in 0..was.size {
    bridge.patches[at].buried_salt >= was[at].buried_salt or Bridge.scrape(at: at) called
  }

  claim every at in 0..was.size {
    salt_in(bridge.patches[at]) == salt_in(was[at]) or Bridge.wash(at: at) called
  }

  // Only an order to scrape marks a patch as a stroke's, and it marks it as its own.
  claim before Bridge.scrape(_, _, stroke_number) {
    stroke_number == (if @tool == :scrape { @stroke_number } else { none })
  }

  claim (Bridge.plate called) == (@activity_at(stage) == :plating and not @passes_over(was[spot]))

  // The foreman has no Repairs, and none of his other jobs harms the player's sound coats.
  claim every at in 0..was.size {
    @is_ordered or @tool == :repair or keeps_ordered_coat(was[at], bridge.patches[at])
  }

  // A coat is marked as the player's just when it goes on at their order.
  spec marked = Coat { ..@coat, is_ordered: @is_ordered }
  claim before Bridge.paint(_, _, laid) { laid == marked }

  // A Repair paints only a patch that's prepared, and passes over none for being spoiled.
  claim before Bridge.paint(painted, at, _) { @tool != :repair or is_prepared(painted.patches[at]) }
  claim if @tool == :repair and stage == :paint {
    bridge.patches[spot].paint == promised.new_paint and bridge.patches[spot].coat == marked
  }

  if @passes_over(bridge.patches[spot]) { return }
  coat = Coat { ..@coat, is_ordered: @is_ordered }
  match @tool {
    :scrape => bridge.scrape(spot, stroke_number: @stroke_number)
    :wash => bridge.wash(spot)
    :paint => bridge.paint(spot, coat)
    :zinc => bridge.bolt_zinc(spot)
    :plate => bridge.plate(spot)
    :repair => repair(edit bridge, spot, stage, coat)
  }
}

fn repair(edit bridge: Bridge, spot: Size, stage: Stage, coat: Coat) {
  match stage {
    :rig | :take_down => {}
    :scrape => bridge.scrape(spot)
    :plate => bridge.plate(spot)
    :wash => bridge.wash(spot)
    :dry => bridge.dry(spot)
    :paint => {
      // Damp creeps in from the steel beside the sheet. A patch that it has spoiled is prepared
      // again and painted at once, or it might be spoiled again without end.
      if not bridge.patches[spot].is_fit_to_paint() {
        bridge.scrape(spot)
        bridge.wash(spot)
        bridge.dry(spot)
      }

      bridge.paint(spot, coat)
    }
  }
}
