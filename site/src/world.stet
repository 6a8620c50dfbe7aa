// Everything that happens, with nothing about how it's drawn. It's all kept on the CPU, so it
// outlasts the loss of a GPU.
import ./crew { Crew, Refusal }
import ./history
import ./job { Job, is_well_formed, repairs_in }
import ./railway { Railway }
import ./rules/bridge { Bridge }
import ./rules/patch { salt_in }
import ./rules/promised
import ./rules/stripping { is_put_back }
import ./undo { Offer }
import ./weather { Weather }

const tick_seconds = 0.1
const ticks_per_creep = 5
const seconds_worth_keeping = 60.0

// `drift` is how far the wind has carried the clouds. It's unique, so that nothing can go back to
// an earlier copy.
pub unique type World {
  pub readonly bridge: Bridge,
  pub readonly crew: Crew = Crew(),
  pub readonly railway: Railway = Railway(),
  pub readonly time: F64 = 0.0,
  pub readonly ticks: Int = 0,
  pub readonly drift: F64 = 0.0,
  pub readonly offer: Offer = Offer(),
  has_taken_order: Bool = false,
}
  // An order isn't forgotten when it's finished or canceled, and the foreman's jobs don't count.
  claim every method except [order] { @has_taken_order == old @has_taken_order }
  // A stroke that's been undone stays undone, and only an order makes an offer or prolongs one.
  claim every method except [undo] { @offer.undone_number == old @offer.undone_number }
  claim every method except [order, undo] { identical(@offer, old @offer) }
  // It keeps the bridge that it began with, and all the salt that's buried there until it's
  // scraped. What Undo may uncover is in that method's claims.
  claim every method {
    @bridge.salt_landed >= old @bridge.salt_landed
      and @bridge.salt_rinsed >= old @bridge.salt_rinsed
  }
  claim every method except [undo] {
    @bridge.patches.sum(p => p.buried_salt) >= (old @bridge.patches).sum(p => p.buried_salt)
      or Bridge.scrape called
  }
  // What the player asks for changes only the crew's plans, unless it's Undo. The rest takes time.
  claim every method except [step, tick, undo] { identical(@bridge, old @bridge) }
  claim every method except [step, tick] { @crew.blocks() == (old @crew).blocks() }

pub fn World.new() -> World { World { bridge: history.old_bridge() } }

pub fn World.weather(self) -> Weather { weather.at(@time) }

fn World.is_gale(self) -> Bool { weather.spell_at(@time) == :gale }

pub fn World.is_repair_held_up(self) -> Bool {
  @is_gale() and @crew.orders.any(job => job.tool == :repair)
}

// How much of the surface has enough rust on it to see.
pub fn World.rusty_percent(self) -> Int {
  @bridge.patches.count(patch => patch.rust > 60_000) * 100 / @bridge.patches.size
}

// Whether a reload would lose anything that the player might miss.
pub fn World.is_worth_keeping(self) -> Bool { @has_taken_order or @time >= seconds_worth_keeping }

pub fn World.order(edit self, job: Job) {
  proved require is_well_formed(job)

  // A plate is ordered if it covers a worn patch and there's room, whatever the barge holds.
  spec was = old @bridge.patches
  claim if job.tool == :plate {
    succeeds
      == ((old @crew.orders).size < promised.most_orders
        and job.patches.any(spot => spot < was.size and was[spot].steel < promised.worn_steel))
  }

  // A Repair is refused only for want of room.
  claim if job.tool == :repair { succeeds == ((old @crew.orders).size < promised.most_orders) }

  // An order that isn't taken leaves the foreman's plans alone.
  claim if fails { identical(@crew.workers, old @crew.workers) }
  claim @has_taken_order == (succeeds or old @has_taken_order)

  if job.tool == :plate and not job.patches.any(spot => @bridge.patches[spot].is_worn()) {
    fail Refusal.nothing_worn
  }

  @crew.order(job)
  @has_taken_order = true
  if job.stroke_number is some(stroke_number) { @offer.note_order(stroke_number, @time) }
}

pub fn World.cancel_orders(edit self) { @crew.cancel_orders() }

pub fn World.can_undo(self) -> Bool { @offer.is_open(@time) }

// Takes back the stroke that's on offer, if any is. Returns how many of its patches couldn't be put
// back.
pub fn World.undo(edit self) -> Size {
  spec latest = old @offer.stroke_number
  spec is_offered = (old self).can_undo()
  spec was = old @bridge.patches
  spec stripped = old @bridge.strippings
  claim is_offered or (result == 0 and identical(self, old self))

  // No stroke is undone twice.
  claim if is_offered {
    old @offer.undone_number < latest and @offer.undone_number == latest
  }

  claim not @can_undo()

  // It drops no order but that stroke's, and changes no patch that the stroke didn't strip.
  claim if is_offered { crew.has_lost_just(latest, old @crew, @crew) }
  claim every at in 0..was.size {
    @bridge.patches[at] == was[at]
      or (stripped[at]?.stroke_number == latest
        and stripped[at]?.before is some(before)
        and is_put_back(before, was[at], @bridge.patches[at]))
  }

  // It neither makes nor loses salt, and seals in no more than the stroke found buried.
  claim every at in 0..was.size { salt_in(@bridge.patches[at]) == salt_in(was[at]) }
  claim every at in 0..was.size {
    @bridge.patches[at] == was[at]
      or (stripped[at]?.before is some(found)
        and @bridge.patches[at].buried_salt <= found.buried_salt)
  }

  // If it reports none left, it has put them all back.
  claim if is_offered and result == 0 {
    every at in 0..was.size {
      if stripped[at]?.stroke_number == latest {
        stripped[at]?.before is some(before) and is_put_back(before, was[at], @bridge.patches[at])
      }
    }
  }

  stroke_number = @offer.take_up(@time) else return 0
  @crew.drop_stroke(stroke_number)
  var left = 0
  spots = @bridge.stripped_by(stroke_number)
  for k, at in spots {
    // Each patch is either untouched, or has been put back and can't be again.
    invariant every spot in 0..was.size {
      if @bridge.strippings[spot] == stripped[spot] {
        @bridge.patches[spot] == was[spot]
      } else {
        stripped[spot]?.stroke_number == latest
          and @bridge.strippings[spot]?.before is none
          and stripped[spot]?.before is some(before)
          and is_put_back(before, was[spot], @bridge.patches[spot])
      }
    }

    invariant left > 0 or every j in 0..k { @bridge.strippings[spots[j]] != stripped[spots[j]] }

    if not @bridge.put_back(at) { left += 1 }
  }

  left
}

pub fn World.set_foreman(edit self, has_foreman: Bool) { @crew.set_foreman(has_foreman) }

// Things that move do so at every step, and the steel changes at every tick.
pub fn World.step(edit self, seconds: F64) {
  // The bridge's past is over, so not even a helper in its history may be called to age it.
  claim never uses Bridge.age

  // No zinc is lost, and no more comes than the crew's one delivery.
  spec blocks = (old @crew).blocks() + old @bridge.blocks_bolted
  claim blocks <= @crew.blocks() + @bridge.blocks_bolted <= blocks + 1

  // While the weather reads "Gale", every Repair that's waiting goes on waiting.
  claim if weather.spell_at(@time) == :gale {
    repairs_in(@crew.orders) == repairs_in(old @crew.orders)
  }

  @time += seconds
  @drift += seconds * (0.3 + F64(@weather().wind) * 2.0)
  @crew.step(edit @bridge, F32(seconds), is_gale: @is_gale())
  @railway.step(F32(seconds))
  while F64(@ticks + 1) * tick_seconds <= @time { @tick() }
}

fn World.tick(edit self) {
  spec was = old @bridge.patches

  // Steel that's shown as protected has lost nothing in the whole tick, and none has grown back.
  claim every at in 0..was.size {
    if @bridge.covers[at] is none {
      @bridge.patches[at].steel <= was[at].steel
    } else {
      @bridge.patches[at].steel == was[at].steel
    }
  }

  // With corrosion just once, nor has steel that was dry at that moment.
  claim Bridge.corrode.calls.size == 1

  // No water or salt comes to the outside of a patch under a sheet. What creeps in beneath is
  // another matter, so the weather is also told of every sheet.
  claim every worker in old @crew.workers {
    every at in 0..was.size {
      if worker.has_sheet() and worker.plan[0].patches.has(at) {
        @bridge.patches[at].water <= was[at].water and @bridge.patches[at].salt <= was[at].salt
      }
    }
  }

  claim before Bridge.expose(_, _, sheeted) {
    every worker in old @crew.workers {
      if worker.has_sheet() {
        every spot in worker.plan[0].patches { sheeted.has(spot) }
      }
    }
  }

  @ticks += 1
  @bridge.expose(@weather().air(), sheeted: @crew.sheeted())
  @bridge.corrode()
  if @ticks % ticks_per_creep == 0 {
    @bridge.creep()
    @railway.inspect(@bridge)
  }
}
