// One of the crew, who hangs on a rope and is winched from job to job.
import shading { Vec2, saturate }
import ./job { Job, Stage, Tool, blocks_for, could_do, is_well_formed, keeps_ordered_coat }
import ./rules/bridge { Bridge, is_only_worked_on }
import ./rules/patch { salt_in }
import ./rules/promised

const top_speed = 42.0

// How far a worker has got with the job in hand. `spent` is the time since arriving at it, and
// `done` is how many of its patches are finished, or for a Repair, how many have been through this
// `stage`.
pub data Progress { spent: F32, stage: Stage, done: Size }

// He goes back to this whenever the job in hand changes.
const not_begun = Progress { spent: 0, stage: :rig, done: 0 }

// The first job in `plan` is the one in hand. `short_plates` counts the worn patches that he has
// left short of whole on the player's orders, for want of scrapings.
pub type Worker {
  pub readonly at: Vec2,
  pub readonly velocity: Vec2 = Vec2.zero(),
  pub readonly plan: List<Job> = [],
  pub readonly progress: Progress = not_begun,
  pub readonly short_plates: Size = 0,
}
  claim every job in @plan { is_well_formed(job) }
  // The foreman never uses Repair.
  claim every job in @plan { job.is_ordered or job.tool != :repair }
  claim @progress.done == 0 or (@plan.size > 0 and @progress.done <= @plan[0].patches.size)
  // A job of zinc is over as soon as its block is on, so that block can't be returned to the store.
  claim @progress.done == 0 or @plan[0].tool != :zinc

pub fn Worker.new(at: Vec2) -> Worker { Worker { at } }

pub fn Worker.job(self) -> read Job? { @plan.first() }

pub fn Worker.is_working(self) -> Bool { @job() is some(job) and @progress.spent > job.delay }

pub fn Worker.has_order(self) -> Bool { @job()?.is_ordered == true }

// His sheet covers the patches of the Repair in hand, from when he arrives. It's kept nowhere else,
// so it can't be left behind.
pub fn Worker.has_sheet(self) -> Bool { @job()?.tool == Tool.repair and @progress.spent > 0 }

// These go ahead of anything that's planned. A job that's interrupted is later begun again.
pub fn Worker.take_on(edit self, jobs: List<Job>) {
  proved require every job in jobs {
    is_well_formed(job) and (job.is_ordered or job.tool != :repair)
  }

  @plan = jobs + @plan
  @progress = not_begun
}

// Drops the player's jobs or the foreman's. Returns how many blocks of zinc that frees.
pub fn Worker.drop_jobs(edit self, are_ordered: Bool) -> Size {
  claim identical(@plan, (old @plan).filter(job => job.is_ordered != are_ordered))
  claim blocks_for(@plan) + result == blocks_for(old @plan)

  if @job()?.is_ordered == are_ordered { @progress = not_begun }
  freed = @plan.count(job => job.tool == :zinc and job.is_ordered == are_ordered)
  @plan.retain(job => job.is_ordered != are_ordered)
  freed
}

pub fn Worker.drop_stroke(edit self, stroke_number: Size) {
  if @job() is some(job) and job.is_part_of(stroke_number) { @progress = not_begun }

  @plan.retain(job => not job.is_part_of(stroke_number))
}

// Takes these patches out of all the foreman's jobs alike, so that what's left of his plan is still
// washed before it's painted. Returns how many blocks of zinc that frees.
pub fn Worker.give_up(edit self, patches: [Size]) -> Size {
  if not @has_order() and @job() is some(job) and job.patches.any(spot => patches.has(spot)) {
    @progress = not_begun
  }

  for edit job in @plan {
    if not job.is_ordered { job.patches.retain(spot => not patches.has(spot)) }
  }

  freed = @plan.count(job => job.tool == :zinc and job.patches.is_empty())
  @plan.retain(job => not job.patches.is_empty())
  freed
}

pub fn Worker.step(edit self, edit bridge: Bridge, seconds: F32) {
  spec was = old bridge.patches
  claim is_only_worked_on(old bridge, bridge)

  // He touches only the patches of the job in hand, and only with that job's tool.
  claim every at in 0..was.size {
    bridge.patches[at] == was[at]
      or (old @plan.first() is some(job)
        and job.patches.has(at)
        and could_do(job.tool, was[at], bridge.patches[at]))
  }

  // It takes one of the player's orders to take off or cover a sound coat of theirs.
  claim every at in 0..was.size {
    (old self).has_order() or keeps_ordered_coat(was[at], bridge.patches[at])
  }

  // He uncovers salt only by scraping, and takes it off only by washing.
  claim every spot in 0..was.size {
    bridge.patches[spot].buried_salt >= was[spot].buried_salt or Bridge.scrape(at: spot) called
  }

  claim every spot in 0..was.size {
    salt_in(bridge.patches[spot]) == salt_in(was[spot]) or Bridge.wash(at: spot) called
  }

  // Each block that he bolts on is one that he was given.
  claim blocks_for(@plan) + bridge.blocks_bolted == blocks_for(old @plan) + old bridge.blocks_bolted

  // He counts a short plate just when he leaves one on an order, and the barge is then empty.
  claim @short_plates >= old @short_plates
  claim if @short_plates > old @short_plates { bridge.scrapings == 0 }
  claim (@short_plates > old @short_plates)
    == ((old self).has_order() and any at in 0..was.size {
      was[at].steel < promised.worn_steel
        and bridge.patches[at].steel < promised.whole_steel
        and Bridge.plate(at: at) called
    })

  job = copy (@job() else {
    @move_toward(@at, 0, seconds)
    return
  })

  @move_toward(job.at, top_speed * (0.2 + job.pace * 0.8), seconds)
  if @progress.spent == 0 and (job.at - @at).length() > 1.5 { return }

  @progress.spent += seconds
  stage = @progress.stage
  share_done =
    saturate((@progress.spent - job.delay) * job.pace / job.tool.seconds - F32(Int(stage)))
  activity = job.activity_at(stage)
  due = (share_done * F32(job.patches.size)).to_int_clamped(0, job.patches.size)
  var short = 0
  for spot in job.patches[@progress.done..due] {
    invariant short >= 0
    invariant every at in 0..was.size {
      job.is_ordered or keeps_ordered_coat(was[at], bridge.patches[at])
    }

    invariant every at in 0..was.size {
      bridge.patches[at].steel == was[at].steel or Bridge.plate(at: at) called
    }

    invariant every at in 0..was.size {
      bridge.patches[at].buried_salt >= was[at].buried_salt or Bridge.scrape(at: at) called
    }

    invariant every at in 0..was.size {
      salt_in(bridge.patches[at]) == salt_in(was[at]) or Bridge.wash(at: at) called
    }

    invariant activity == :plating or Bridge.plate never called
    invariant if short > 0 {
      job.is_ordered and activity == :plating and bridge.scrapings == 0
    }

    invariant (short > 0)
      == (job.is_ordered and any at in 0..was.size {
        was[at].steel < promised.worn_steel
          and bridge.patches[at].steel < promised.whole_steel
          and Bridge.plate(at: at) called
      })

    if job.is_ordered and activity == :plating and bridge.is_short_for(spot) { short += 1 }
    job.apply(edit bridge, spot, stage)
  }

  @short_plates += short
  @progress.done = due
  if share_done != 1 { return }
  if job.tool == :repair and stage != :take_down {
    (@progress.stage, @progress.done) = (Stage.all[Int(stage) + 1], 0)
  } else {
    _ = @plan.remove(0)
    @progress = not_begun
  }
}

// The winch slows as it gets near, and takes a moment to change speed.
fn Worker.move_toward(edit self, goal: Vec2, speed: F32, seconds: F32) {
  wanted = (goal - @at).normalize_or_zero() * min(speed, (goal - @at).length() * 5)
  @velocity = @velocity.mix(wanted, saturate(seconds * 12))
  @at += @velocity * seconds
}
