// The shape of the bridge: two cantilevers, and a short span between their tips. A unit is one
// patch, x runs from the west shore to the east, and y runs down.
import shading { Vec2, noise, saturate, smoothstep, vec2 }
import ./rules/layout { Layout, Site }
import ./rules/patch { Level }

pub const width = 320
pub const height = 112
pub const sea_level = 113.0
pub const deck_level = 72.0
pub const towers: [F32; 2] = [84, 236]

// How far each tower's feet are from its middle.
pub const stance = 13.0

// The deck rests on rubber here, so that the three spans share no metal.
pub const gaps: [F32; 2] = [144.5, 175.5]

// The crew's ropes run on a cable, which is strung between posts at these points.
pub const cable: [Vec2; _] = [
  vec2(18, 38), vec2(48, 27), vec2(73, 4), vec2(95, 4), vec2(120, 27), vec2(141, 46.5),
  vec2(179, 46.5), vec2(200, 27), vec2(225, 4), vec2(247, 4), vec2(272, 27), vec2(302, 38),
]

pub fn cable_above(x: F32) -> Vec2 {
  next = cable.count(post => post.x < x).clamp(1, cable.size - 1)
  (west, east) = (cable[next - 1], cable[next])
  west.mix(east, saturate((x - west.x) / (east.x - west.x)))
}

// They're drawn in this order. A gusset is the eight-sided plate over a joint.
pub type Shape = tie | tube | deck | gusset

pub data Girder { shape: Shape, from: Vec2, to: Vec2, radius: F32 }

pub fn girders() -> List<Girder> {
  var all = middle_span()
  for tower in towers { all += arm(tower, -1) + arm(tower, 1) + tower_braces(tower) }
  all.push(Girder {
    shape: :deck,
    from: vec2(25, deck_level),
    to: vec2(295, deck_level),
    radius: 2.4,
  })

  all.sorted_by(girder => Int(girder.shape))
}

fn tie(from: Vec2, to: Vec2) -> Girder { Girder { shape: :tie, from, to, radius: 1.5 } }

fn tube(from: Vec2, to: Vec2, radius: F32) -> Girder { Girder { shape: :tube, from, to, radius } }

fn gusset(at: Vec2, radius: F32) -> Girder { Girder { shape: :gusset, from: at, to: at, radius } }

// One leg of a tower, and the arm that reaches out from it. `side` is -1 for west or 1 for east.
fn arm(tower: F32, side: F32) -> List<Girder> {
  (head, foot) = (vec2(tower + side * 11, 15), vec2(tower + side * stance, 98))
  (shoulder, knee) = (vec2(tower + side * 36, 37), vec2(tower + side * 36, 85))
  (upper_tip, lower_tip) = (vec2(tower + side * 57, 56), vec2(tower + side * 57, 77))
  [
    tie(head, knee),
    tie(shoulder, lower_tip),
    tube(foot, shoulder, 1.9),
    tube(knee, upper_tip, 1.7),
    tube(upper_tip, lower_tip, 1.7),
    tube(head, shoulder, 2.2),
    tube(shoulder, upper_tip, 2.0),
    tube(knee, lower_tip, 2.4),
    tube(foot, knee, 3.0),
    tube(head, foot, 3.2),
    gusset(head, 4.4),
    gusset(foot, 5.2),
    gusset(shoulder, 3.6),
    gusset(knee, 4.0),
    gusset(upper_tip, 2.9),
    gusset(lower_tip, 2.9),
  ]
}

fn tower_braces(tower: F32) -> List<Girder> {
  [
    tie(vec2(tower - 11, 15), vec2(tower + stance, 98)),
    tie(vec2(tower + 11, 15), vec2(tower - stance, 98)),
    tube(vec2(tower - 11, 15), vec2(tower + 11, 15), 2.2),
    tube(vec2(tower - stance, 98), vec2(tower + stance, 98), 2.6),
    gusset(vec2(tower, 53), 3.0),
  ]
}

fn middle_span() -> List<Girder> {
  (west, east, middle) = (vec2(152, 56), vec2(168, 56), vec2(160, deck_level))
  [
    tie(west, middle),
    tie(east, middle),
    tube(vec2(147, deck_level), west, 1.8),
    tube(vec2(173, deck_level), east, 1.8),
    tube(west, east, 1.8),
    gusset(west, 2.8),
    gusset(east, 2.8),
  ]
}

// The distance from a point to the girder's surface, which is negative inside it.
pub fn Girder.distance_to(self, at: Vec2) -> F32 {
  if @shape == :gusset { return octagon(at - @from) - @radius }

  run = @to - @from
  along = saturate((at - @from).dot(run) / max(run.length_squared(), 0.001))
  (at - @from - run * along).length() - @radius
}

// The size of the octagon about the origin that passes through this point.
pub fn octagon(at: Vec2) -> F32 {
  max(at.max_abs_component(), (at.x.abs() + at.y.abs()) * 0.72)
}

// Divides the girders into patches, row by row from the top.
pub fn survey() -> Layout {
  all = girders()
  var sites = List<Site>()
  for y in 0..height {
    near = all.filter(
      girder => min(girder.from.y, girder.to.y) - 6 < F32(y) < max(girder.from.y, girder.to.y) + 6
    )
    for x in 0..width {
      invariant layout.are_apart(sites)
      invariant every site in sites { site.y < y or (site.y == y and site.x < x) }

      // The last girder is the one in front.
      girder = near.last_where(girder => girder.distance_to(vec2(F32(x), F32(y))) < 0) else continue
      sites.push(site_at(x, y, girder))
    }
  }

  Layout(sites)
}

fn site_at(x: layout.Coordinate, y: layout.Coordinate, girder: Girder) -> Site {
  at = vec2(F32(x), F32(y))
  lowness = smoothstep(20, 105, at.y)
  Site {
    x,
    y,
    span: u8(gaps.count(gap => gap < at.x)),
    exposure: to_level((0.15 + 0.85 * lowness) * (0.4 + 0.6 * noise(at * 0.11))),
    flaw: to_level(noise(at * 0.16 + 40).powi(3) + noise(at * 0.7) * 0.25),
    is_joint: girder.shape == :gusset,
  }
}

pub fn to_level(fraction: F32) -> Level { (fraction * patch.full).to_int_clamped(0, patch.full) }
