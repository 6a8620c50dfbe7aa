// Helpers for tests that play the game in a World, with no page. Times are in the world's seconds.
import shading { Vec2, vec2 }
import /site/src/crew { Refusal }
import /site/src/job { Tool }
import /site/src/rules/coat { Tin }
import /site/src/rules/patch { Patch }
import /site/src/stroke { Stroke }
import /site/src/world { World }

pub const west_leg = vec2(95, 28)
pub const east_leg = vec2(247, 28)
pub const rusty_foot = vec2(97, 97)

// ## Time

// A new game that has been left alone until then.
pub fn game_at(time: F64, has_foreman: Bool = false) -> World {
  var world = World()
  world.set_foreman(has_foreman)
  run_until(edit world, time)
  world
}

// Tenths of a second don't add up exactly, so this allows for falling a little short.
pub fn run_until(edit world: World, time: F64) {
  while world.time < time - 0.01 { world.step(0.1) }
}

pub fn run_for(edit world: World, seconds: F64) { run_until(edit world, world.time + seconds) }

// ## Orders
// These make a stroke, as the page does, and return the patches of its orders that were taken.

// It goes on past any orders that are refused.
pub fn drag(edit world: World, tool: Tool, path: [Vec2]) -> List<Size> {
  var stroke = Stroke(world, tool, :red, path[0])
  waiting = world.crew.orders.size
  for point in path { _ = stroke.drag_to(edit world, point) }
  ordered_patches(world, after: waiting)
}

// It fails if it's refused.
pub fn click(edit world: World, tool: Tool, at: Vec2, tin: Tin = :red) -> List<Size> fails Refusal {
  var stroke = Stroke(world, tool, tin, at)
  waiting = world.crew.orders.size
  if stroke.drag_to(edit world, at).first() is some(refusal) { fail refusal }
  if stroke.finish() is some(refusal) { fail refusal }
  ordered_patches(world, after: waiting)
}

// The patches of the orders that are waiting, but for the first so many.
pub fn ordered_patches(world: World, after: Size = 0) -> List<Size> {
  Set.of(world.crew.orders[after..].flat_map(job => job.patches)).keys()
}

// ## The steel

// The foreman never uses red, so any that's on the bridge was ordered.
pub fn is_red(patch: Patch) -> Bool { patch.coat.tin == :red and patch.paint > 0 }

// Whether the patch reads Signal red, and at least 90% sound.
pub fn is_sound_red(world: World, spot: Size) -> Bool {
  world.bridge.patches[spot].coat.tin == :red and world.bridge.patches[spot].paint >= 9000
}

pub fn bare(world: World, patches: [Size]) -> Int {
  patches.count(at => world.bridge.patches[at].paint == 0)
}

// How the inspector would name each patch's paint.
pub fn coats(world: World, patches: [Size]) -> List<(Tin, Int)> {
  patches.map(at => (world.bridge.patches[at].coat.tin, world.bridge.patches[at].paint / 100))
}

// All the metal and all the salt are accounted for.
pub fn books_add_up(world: World) -> Bool {
  bridge = world.bridge
  bridge.patches.sum(p => p.steel + p.rust + p.stain) + bridge.scrapings == 9123 * 6_000_000
    and bridge.patches.sum(p => p.salt + p.buried_salt) + bridge.salt_rinsed == bridge.salt_landed
}
