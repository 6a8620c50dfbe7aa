// Small layouts for tests.
import ./layout { Layout, Site }

// A digit is a site in that span, and anything else is air.
pub fn sketch(rows: [Str]) -> Layout {
  var sites = List<Site>()
  for y, row in rows {
    for x, mark in row.bytes {
      if mark.to_digit(10) is some(span) { sites.push(Site { x, y, span: u8(span) }) }
    }
  }

  Layout(sites)
}
