// What the player learns by pointing at a patch.
import ./rules/bridge { Bridge }
import ./rules/patch { Patch, full, full_steel, wet_level, zinc_block }

pub data Inspection { paint: Text, steel: Text, salt: Text, state: Text }

pub fn Inspection.new(bridge: Bridge, spot: Size, sheeted: [Size] = []) -> Inspection {
  patch = bridge.patches[spot]
  Inspection {
    paint: if patch.paint == 0 {
      "None"
    } else {
      "{patch.coat.tin.label}, {patch.paint * 100 / full}% sound"
    },
    steel: "{patch.steel * 100 / full_steel}% left, {patch.all_rust() / 1000} kg of rust",
    salt: "{grams(patch.salt)} outside, {grams(patch.buried_salt)} buried",
    state: (if sheeted.has(spot) { "Under a sheet. " } else { "" }) + state_of(bridge, spot),
  }
}

fn grams(milligrams: Size) -> Text { "{(F64(milligrams) / 1000.0).to_fixed(1)} g" }

fn zinc_left(zinc: Size) -> Text {
  if zinc <= zinc_block { return "{(zinc * 100).ceil_div(zinc_block)}% is" }
  "{(F64(zinc) / F64(zinc_block)).to_fixed(1)} blocks are"
}

fn state_of(bridge: Bridge, spot: Size) -> Text {
  patch = bridge.patches[spot]
  if patch.steel == 0 { return "Rusted right through." }
  if bridge.covers[spot] is some(cover) {
    return "Protected by zinc, of which {zinc_left(bridge.patches[cover.block].zinc)} left."
  }

  served = bridge.layout.neighbors[spot].count(next => bridge.anodes[next] == spot)
  if served > 0 {
    return "Corroding on behalf of {served.with_noun("neighbor", "neighbors")}."
  }

  match bridge.anodes[spot] {
    some(anode) if anode == spot => "Corroding."
    some(_) => "Damp, and a neighbor is corroding for it."
    none if patch.water >= wet_level => "Wet, but only on the outside."
    none if patch.is_wet() => "Damp."
    none => "Dry, so nothing is happening."
  }
}
