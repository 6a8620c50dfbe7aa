// The crew, the player's orders, and the store of zinc.
import random { Rng }
import shading { vec2 }
import ./foreman
import ./job { Job, blocks_for, is_ordered_at, is_well_formed, keeps_ordered_coat, repairs_in }
import ./preparation { Preparation }
import ./rules/bridge { Bridge, is_only_worked_on }
import ./rules/patch { salt_in }
import ./rules/promised
import ./worker { Worker }

pub const most_orders = 150
pub const most_zinc = 6
const seconds_per_delivery = 25.0

pub type Refusal = too_many_orders | no_zinc | unprepared | nothing_worn

// `orders` has those that nobody has taken yet, oldest first.
pub type Crew {
  pub readonly workers: List<Worker>,
  pub readonly orders: List<Job> = [],
  preparation: Preparation = Preparation(),
  pub readonly zinc: Size = 4,
  since_delivery: F32 = 0,
  pub readonly has_foreman: Bool = true,
  rng: Rng = random.new(7),
}
  claim every job in @orders { job.is_ordered and is_well_formed(job) }
  // Ordering, canceling and the foreman only move blocks between the store and the jobs.
  claim every method except [step] { @blocks() == (old self).blocks() }
  // Nor can they hurry a delivery.
  claim every method except [step] { identical(@since_delivery, old @since_delivery) }

// All the zinc that the crew has: in the store, or set aside for a job.
pub spec fn Crew.blocks(self) -> Int {
  @zinc + blocks_for(@orders) + @workers.sum(worker => blocks_for(worker.plan))
}

// Whether one of the player's orders covers this patch, be it waiting or with a worker.
spec fn Crew.has_order_at(self, at: Size) -> Bool {
  is_ordered_at(@orders, at) or any worker in @workers { is_ordered_at(worker.plan, at) }
}

pub fn Crew.new() -> Crew {
  Crew { workers: [vec2(60, 62), vec2(112, 52), vec2(204, 60), vec2(262, 50)].map(Worker.new) }
}

fn Crew.jobs(self) -> List<Job> { @workers.flat_map(worker => worker.plan) + @orders }

// All the player's jobs that aren't finished.
pub fn Crew.outstanding(self) -> List<Job> { @jobs().filter(job => job.is_ordered) }

// The patches that are under a sheet.
pub fn Crew.sheeted(self) -> List<Size> {
  claim every worker in @workers {
    if worker.has_sheet() {
      every spot in worker.plan[0].patches { result.has(spot) }
    }
  }

  // No sheet outlasts its order.
  claim every spot in result {
    any worker in @workers {
      worker.has_order() and worker.plan[0].tool == :repair and worker.plan[0].patches.has(spot)
    }
  }

  var patches = List<Size>()
  for worker in @workers {
    if worker.has_sheet() { patches.extend(worker.plan[0].patches) }
  }

  patches
}

// How often the player's plates have left a worn patch short of whole, for want of scrapings.
pub fn Crew.short_plates(self) -> Int { @workers.sum(worker => worker.short_plates) }

// An order for zinc takes its block from the store at once, so that no block is promised twice.
pub fn Crew.order(edit self, job: Job) {
  proved require is_well_formed(job)

  // Nothing that the foreman has planned is left on a patch that the player wants worked.
  claim if succeeds and job.tool != :zinc {
    every worker in @workers {
      every planned in worker.plan {
        planned.is_ordered or every spot in planned.patches { not job.patches.has(spot) }
      }
    }
  }

  // An order that's refused, or is for zinc, changes nobody's plans.
  claim if fails or job.tool == :zinc { identical(@workers, old @workers) }

  // Zinc is refused only if the store is empty or the list is full, and then costs nothing.
  claim if job.tool == :zinc {
    succeeds == (old @zinc > 0 and (old @orders).size < promised.most_orders)
  }

  claim if fails { @zinc == old @zinc and identical(@orders, old @orders) }
  claim if succeeds {
    identical(@orders, old @orders + [Job { ..job, is_ordered: true }])
  }

  if @orders.size >= most_orders {
    @preparation.note(job, @orders)
    fail Refusal.too_many_orders
  }

  if job.tool == :paint and job.patches.any(spot => @preparation.fell_short(spot)) {
    fail Refusal.unprepared
  }

  if job.tool == :zinc {
    if @zinc == 0 { fail Refusal.no_zinc }
    @zinc -= 1
  } else {
    for edit worker in @workers { @zinc += worker.give_up(job.patches) }
  }

  @orders.push(Job { ..job, is_ordered: true })
  @preparation.note(job, @orders)
}

pub fn Crew.cancel_orders(edit self) {
  // No order is left, and all the zinc that was set aside for them is back in the store.
  claim @orders.is_empty()
  claim every worker in @workers { worker.plan.all(job => not job.is_ordered) }
  claim every worker in @workers { not worker.has_sheet() }
  claim @zinc
    == old @zinc
      + blocks_for(old @orders)
      + (old @workers).sum(worker => worker.plan.count(job => job.is_ordered and job.tool == :zinc))

  @drop_jobs(are_ordered: true)
}

// Whether the player's orders to scrape in this stroke have gone, and every other job is as it was.
pub spec fn has_lost_just(stroke_number: Size, was: Crew, now: Crew) -> Bool {
  identical(now.orders, without(stroke_number, was.orders))
    and now.workers.size == was.workers.size
    and every k in 0..was.workers.size {
      identical(now.workers[k].plan, without(stroke_number, was.workers[k].plan))
    }
}

spec fn without(stroke_number: Size, jobs: [Job]) -> [Job] {
  jobs.filter(
    job => not (job.is_ordered and job.tool == :scrape and job.stroke_number == stroke_number)
  )
}

// Cancels just the orders of one stroke with Scrape.
pub fn Crew.drop_stroke(edit self, stroke_number: Size) {
  claim has_lost_just(stroke_number, old self, self)

  @orders.retain(job => not job.is_part_of(stroke_number))
  for edit worker in @workers { worker.drop_stroke(stroke_number) }
}

pub fn Crew.set_foreman(edit self, has_foreman: Bool) {
  @has_foreman = has_foreman
  if not has_foreman { @drop_jobs(are_ordered: false) }
}

// Drops all the player's jobs or all the foreman's, and puts their zinc back in the store.
fn Crew.drop_jobs(edit self, are_ordered: Bool) {
  if are_ordered {
    @zinc += @orders.count(job => job.tool == :zinc)
    @orders.clear()
  }

  for edit worker in @workers { @zinc += worker.drop_jobs(are_ordered) }
}

pub fn Crew.step(edit self, edit bridge: Bridge, seconds: F32, is_gale: Bool = false) {
  spec was = old bridge.patches
  claim is_only_worked_on(old bridge, bridge)

  // Salt comes out from under a patch's paint only by scraping it, and off it only by washing it.
  claim every spot in 0..was.size {
    bridge.patches[spot].buried_salt >= was[spot].buried_salt or Bridge.scrape(at: spot) called
  }

  claim every spot in 0..was.size {
    salt_in(bridge.patches[spot]) == salt_in(was[spot]) or Bridge.wash(at: spot) called
  }

  // Whatever the foreman plans, the player's sound coats change only where they have an order.
  claim every at in 0..was.size {
    keeps_ordered_coat(was[at], bridge.patches[at]) or (old self).has_order_at(at)
  }

  // Nobody sets out on a Repair in a gale.
  claim if is_gale { repairs_in(@orders) == repairs_in(old @orders) }

  // A block comes only in a delivery, and goes only by being bolted to the bridge.
  spec waited = old @since_delivery + seconds
  spec is_due = waited >= promised.seconds_per_delivery
  claim identical(@since_delivery, if is_due { 0 } else { waited })
  claim @blocks() + bridge.blocks_bolted
    == (old self).blocks()
      + old bridge.blocks_bolted
      + (if is_due and old @zinc < promised.most_zinc { 1 } else { 0 })

  @since_delivery += seconds
  if @since_delivery >= seconds_per_delivery {
    @since_delivery = 0
    if @zinc < most_zinc { @zinc += 1 }
  }

  held = if is_gale { @held_by_gale() } else { [] }
  @hand_out_order(held)
  if @has_foreman and @orders.size == held.size { @find_work(bridge) }

  // Neither of those passes any work off as the player's that they hadn't ordered.
  prove every worker in @workers {
    every at in 0..was.size {
      if is_ordered_at(worker.plan, at) { (old self).has_order_at(at) }
    }
  }

  for edit worker in @workers { worker.step(edit bridge, seconds) }
}

// The foreman leaves the zinc to the player, unless the store is full.
fn Crew.find_work(edit self, bridge: Bridge) {
  claim every at: Size { not @has_order_at(at) or (old self).has_order_at(at) }

  idle = @workers.find_where(worker => worker.plan.is_empty()) else return
  plan = foreman.plan_upkeep(bridge, @workers[idle].at, @jobs(), @zinc >= most_zinc, edit @rng)
  @zinc -= plan.count(job => job.tool == :zinc)
  @workers[idle].take_on(plan)
}

// The positions of the orders that a gale holds up: each Repair, and any work that has to follow
// such an order on the same patches.
fn Crew.held_by_gale(self) -> List<Size> {
  claim every k in 0..@orders.size { @orders[k].tool != :repair or result.has(k) }

  var held = List<Size>()
  for position, job in @orders {
    if job.tool == :repair or held.any(k => must_follow(job, @orders[k])) { held.push(position) }
  }

  held
}

// Gives the oldest order that can be started to the nearest worker who is free for it.
fn Crew.hand_out_order(edit self, held: [Size]) {
  claim every at: Size { not @has_order_at(at) or (old self).has_order_at(at) }
  claim repairs_in(@orders) == repairs_in(old @orders)
    or any k in 0..(old @orders).size { (old @orders)[k].tool == :repair and not held.has(k) }

  free = List.filled_by(@workers.size, k => k).filter(k => not @workers[k].has_order())
  if free.is_empty() { return }
  ready = List.filled_by(@orders.size, k => k).filter(k => not held.has(k))
  next = ready.first_where(k => @can_start(k, ready)) else return
  job = @orders.remove(next)
  nearest = free.min_by(k => (@workers[k].at - job.at).length().to_int_clamped()) else return
  @workers[nearest].take_on([job])
}

// Work on one spot is done in the order that it was asked for, so paint never overtakes a wash.
fn Crew.can_start(self, position: Size, ready: [Int]) -> Bool {
  job = @orders[position]
  not ready.any(k => k < position and must_wait(job, @orders[k]))
    and not @workers.any(worker => worker.has_order() and must_wait(job, worker.plan[0]))
}

// A Repair is slow, so it holds up only work on its very patches. Unlike a hand tool, it would undo
// another like it.
fn must_wait(job: Job, earlier: Job) -> Bool {
  if job.tool == :repair or earlier.tool == :repair { return job.shares_patch_with(earlier) }
  job.overlaps(earlier) and (job.tool, job.coat) != (earlier.tool, earlier.coat)
}

fn must_follow(job: Job, earlier: Job) -> Bool {
  must_wait(job, earlier) and job.shares_patch_with(earlier)
}
