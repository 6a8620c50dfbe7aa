// Helpers for tests of the crew alone, on a plain beam that has no weather.
import /site/src/crew { Crew, most_orders }
import /site/src/job { Job, Tool }
import /site/src/rules/bridge { Bridge }
import /site/src/rules/coat { Coat }
import /site/src/rules/layout { Layout, Site }

pub const ordered_red = Coat { tin: :red, is_ordered: true }

// One long beam, with salt and rust all along it.
pub fn rusty_beam() -> Bridge {
  var bridge = Bridge(Layout(List.filled_by(200, x => Site { x, y: 60 })))
  for at in 0..200 { bridge.age(at, 5000, 70, 1000) }
  bridge
}

// A short beam of thin joints, for which the foreman wants every tool. Its rust has been scraped
// off already, so there are scrapings enough for any plates.
pub fn shabby_joints() -> Bridge {
  var bridge = Bridge(Layout(List.filled_by(64, k => Site { x: 100 + k, y: 60, is_joint: true })))
  for at in 0..64 {
    bridge.age(at, 0, 0, 2_000_000)
    bridge.scrape(at)
    bridge.paint(at, Coat {})
    bridge.age(at, 9000, 70, 0)
  }

  bridge
}

pub fn crew_alone() -> Crew {
  var crew = Crew()
  crew.set_foreman(false)
  crew
}

pub fn work(edit crew: Crew, edit bridge: Bridge, seconds: Int, is_gale: Bool = false) {
  for _ in 0..seconds * 20 { crew.step(edit bridge, 0.05, is_gale: is_gale) }
}

// Orders a row of jobs along the east of the beam, and lets the crew work a little after each.
pub fn order_row(edit crew: Crew, edit bridge: Bridge, tool: Tool, steps_between: Int = 0) {
  for spot in 100..200 by 4 {
    for _ in 0..steps_between { crew.step(edit bridge, 0.05) }
    crew.order(Job(tool, bridge.layout, spot, Coat { tin: :red })) catch _ { continue }
  }
}

// Fills the crew's list with work at the west end, until it has room for just so many more orders.
pub fn crowd(edit crew: Crew, bridge: Bridge, room: Int) {
  while crew.orders.size < most_orders - room { crew.order(Job(:wash, bridge.layout, 0)) }
}
