// The tins of paint that the crew has.

pub table Tin | label: Str      | color: u32 | swatch: Literal {
  green       | "Harbor green"  | 0x1f8a7d   | "#1f8a7d"
  blue        | "Ferry blue"    | 0x3373ad   | "#3373ad"
  sage        | "Surplus sage"  | 0x86b596   | "#86b596"
  cream       | "Station cream" | 0xeadfbd   | "#eadfbd"
  red         | "Signal red"    | 0xb8283c   | "#b8283c"
  yellow      | "Buoy yellow"   | 0xedc531   | "#edc531"
}

// No two batches of a color quite match. `is_ordered` says that it went on at the player's order.
pub data Coat { tin: Tin = :green, batch: u8 = 0, is_ordered: Bool = false }
