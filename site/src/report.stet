// The figures that the page shows.
import ./inspection { Inspection }
import ./railway { Line }
import ./rules/ledger { Ledger }
import ./weather { Spell }
import ./world { World }

pub data Report {
  ledger: Ledger = Ledger {},
  rusty_percent: Int = 0,
  buried_salt_grams: Int = 0,
  line: Line = :open,
  crossings: Int = 0,
  day: Int = 1,
  spell: Spell = :fair,
  next_spell: Spell = :fair,
  zinc: Size = 0,
  orders: Size = 0,
  can_undo: Bool = false,
  is_repair_held_up: Bool = false,
  inspection: Inspection? = none,
  is_worth_keeping: Bool = false,
}

// `spot` is the patch under the pointer.
pub fn Report.new(world: World, spot: Size?) -> Report {
  Report {
    ledger: Ledger(world.bridge),
    rusty_percent: world.rusty_percent(),
    buried_salt_grams: world.bridge.patches.sum(patch => patch.buried_salt) / 1000,
    line: world.railway.line,
    crossings: world.railway.crossings,
    day: 1 + (world.time / weather.day_seconds).to_int_clamped(),
    spell: weather.spell_at(world.time),
    next_spell: weather.spell_after(world.time),
    zinc: world.crew.zinc,
    orders: world.crew.outstanding().size,
    can_undo: world.can_undo(),
    is_repair_held_up: world.is_repair_held_up(),
    inspection: spot.map(at => Inspection(world.bridge, at, sheeted: world.crew.sheeted())),
    is_worth_keeping: world.is_worth_keeping(),
  }
}
