// The weather comes in spells, each of which blends into the next.
import shading { smoothstep }
import ./design { to_level }
import ./rules/wetting { Air }

pub const day_seconds = 240.0
const spell_seconds = 30.0
const blend_seconds = 7.0

// Each of these runs from 0.0 to 1.0.
pub data Weather { cloud: F32 = 0, wind: F32 = 0, rain: F32 = 0, fog: F32 = 0, drying: F32 = 0 }
pub Weather is vector

pub table Spell | label: Str | weather: Weather {
  fair          | "Fair"     | Weather { cloud: 0.1, wind: 0.15, drying: 1 }
  breeze        | "Breezy"   | Weather { cloud: 0.35, wind: 0.5, drying: 0.8 }
  rain          | "Rain"     | Weather { cloud: 0.85, wind: 0.3, rain: 0.8, drying: 0.1 }
  fog           | "Sea fog"  | Weather { cloud: 0.4, wind: 0.05, fog: 1 }
  gale          | "Gale"     | Weather { cloud: 1, wind: 1, rain: 0.3, drying: 0.2 }
}

const cycle: [Spell; _] = [
  :fair, :breeze, :gale, :fair, :fair, :rain, :breeze, :fog, :fair, :gale, :rain,
]

pub fn spell_at(time: F64) -> Spell {
  cycle[(time / spell_seconds).floor().to_int_clamped().floor_mod(cycle.size)]
}

// The next spell that's any different.
pub fn spell_after(time: F64) -> Spell {
  var later = time
  while spell_at(later) == spell_at(time) { later += spell_seconds }
  spell_at(later)
}

pub fn at(time: F64) -> Weather {
  (now, next) = (spell_at(time).weather, spell_at(time + spell_seconds).weather)
  into_spell = F32(time - (time / spell_seconds).floor() * spell_seconds)
  now + (next - now) * smoothstep(spell_seconds - blend_seconds, spell_seconds, into_spell)
}

// It takes a strong wind to throw much spray.
pub fn Weather.spray(self) -> F32 { @wind * @wind }

pub fn Weather.air(self) -> Air {
  Air {
    rain: to_level(@rain),
    spray: to_level(@spray()),
    fog: to_level(@fog),
    drying: to_level(@drying),
  }
}
