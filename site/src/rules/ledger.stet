// Where the bridge's metal is now, in whole tonnes.
import ./bridge { Bridge }
import ./patch { full_steel, metal_in }
import ./promised

const grams_per_tonne = 1_000_000

pub data Ledger { steel: Int = 0, rust: Int = 0, scrapings: Int = 0 }

// Running totals are rounded in place of the parts, so that the figures on the page add up too.
pub fn Ledger.new(bridge: Bridge) -> Ledger {
  claim (result.steel + result.rust + result.scrapings) * promised.grams_per_tonne
    == bridge.layout.sites.size * full_steel
  claim is_close(result.steel, bridge.patches.sum(p => p.steel))
  claim is_close(result.rust, bridge.patches.sum(p => p.rust + p.stain))
  claim is_close(result.scrapings, bridge.scrapings)

  var steel = 0, rust = 0
  for at, patch in bridge.patches {
    invariant steel + rust == bridge.patches[..at].sum(metal_in)

    steel += patch.steel
    rust += patch.all_rust()
  }

  sound = steel / grams_per_tonne
  standing = (steel + rust) / grams_per_tonne
  all = (steel + rust + bridge.scrapings) / grams_per_tonne
  Ledger { steel: sound, rust: standing - sound, scrapings: all - standing }
}

spec fn is_close(tonnes: Int, grams: Int) -> Bool {
  (tonnes * promised.grams_per_tonne - grams).abs() < promised.grams_per_tonne
}

pub fn Ledger.total(self) -> Int { @steel + @rust + @scrapings }
