// Where the patches are, and which of them touch. None of this ever changes.
import ./patch { Level }

pub type Coordinate = Int where -1000 <= it <= 1000

// y runs down. Each `span` rests on rubber bearings, so no metal joins it to the next. `exposure`
// is how much spray reaches the site, and `flaw` is how poor its steel is. Water gathers in a
// joint.
pub data Site {
  x: Coordinate,
  y: Coordinate,
  span: u8 = 0,
  exposure: Level = patch.full,
  flaw: Level = 0,
  is_joint: Bool = false,
}

// Whether two sites are side by side in one piece of metal.
pub fn are_joined(a: Site, b: Site) -> Bool {
  a.span == b.span and (a.x - b.x).abs() + (a.y - b.y).abs() == 1
}

// A patch is known by its site's position in `sites`. `drains` says where each one's water runs
// to, and is none where it drips into the sea.
pub type Layout {
  pub readonly sites: List<Site>,
  pub readonly neighbors: List<List<Size>>,
  pub readonly drains: List<Size?>,
  by_place: Map<(Int, Int), Size>,
}
  claim @neighbors.size == @sites.size and @drains.size == @sites.size
  claim every site in @sites { @by_place.has((site.x, site.y)) }
  claim every at in 0..@sites.size {
    every other in @neighbors[at] {
      other < @sites.size and are_joined(@sites[at], @sites[other])
    }
  }
  // No neighbor is missed.
  claim every at in 0..@sites.size {
    every other in 0..@sites.size {
      if are_joined(@sites[at], @sites[other]) { @neighbors[at].has(other) }
    }
  }

pub spec fn are_apart(sites: [Site]) -> Bool {
  every later in 0..sites.size {
    every earlier in 0..later {
      sites[earlier].x != sites[later].x or sites[earlier].y != sites[later].y
    }
  }
}

pub fn Layout.new(sites: List<Site>) -> Layout {
  proved require are_apart(sites)
  claim result.sites == sites

  var by_place = Map<(Int, Int), Size>()
  for at, site in sites {
    invariant every k in 0..at { by_place.get((sites[k].x, sites[k].y)) == k }

    by_place[(site.x, site.y)] = at
  }

  neighbors = sites.map(site => neighbors_of(site, sites, by_place))
  drains = sites.map(site => drain_of(site, by_place))
  Layout { sites, neighbors, drains, by_place }
}

fn neighbors_of(site: Site, sites: [Site], by_place: Map<(Int, Int), Size>) -> List<Size> {
  claim every other in result { other < sites.size and are_joined(site, sites[other]) }
  claim every other in 0..sites.size {
    if are_joined(site, sites[other]) and by_place.get((sites[other].x, sites[other].y)) == other {
      result.has(other)
    }
  }

  var found = List<Size>()
  for step in [(0, -1), (-1, 0), (1, 0), (0, 1)] {
    other = by_place.get((site.x + step.0, site.y + step.1)) else continue
    if are_joined(site, sites[other]) { found.push(other) }
  }

  found
}

// Water runs straight down if it can, and otherwise clings to a sloping edge.
fn drain_of(site: Site, by_place: Map<(Int, Int), Size>) -> Size? {
  for sideways in [0, -1, 1] {
    if by_place.get((site.x + sideways, site.y + 1)) is some(below) { return below }
  }

  none
}

pub fn Layout.find(self, x: Int, y: Int) -> Size? { try @by_place.get((x, y)) }

// The patches in a circle, row by row from the top.
pub fn Layout.around(self, x: Int, y: Int, radius: Size) -> List<Size> {
  var found = List<Size>()
  for down in -radius..=radius {
    for across in -radius..=radius {
      if across * across + down * down > radius * (radius + 1) { continue }
      if @find(x + across, y + down) is some(at) { found.push(at) }
    }
  }

  found
}
