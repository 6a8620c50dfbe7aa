// What the player has chosen, and what they've asked for since the last frame.
import shading { Vec2, saturate, vec2 }
import extra/gestures
import ./camera { Camera }
import ./draw/lens { Lens }
import ./job { Tool }
import ./rules/coat { Tin }
import ./stroke { Click }

pub type Command = begin(Tool, Tin, Vec2, Click?) | drag(Vec2) | finish | cancel_orders | undo

// `steps` is how many times the world is stepped for each frame.
pub table Speed | label: Str     | steps: Size {
  paused        | "Pause"        | 0
  normal        | "Play"         | 1
  fast          | "Fast forward" | 5
}

// How many patches a key moves the pointer by, before zooming in.
const key_step = 4.0

// How long a window that has no room to keep the tool's advice shows it for.
const advice_seconds = 8.0

// With no tool, a drag moves the view.
pub var tool: Tool? = Tool.scrape
pub var tin = Tin.red
pub var has_foreman = true
pub var speed = Speed.normal
pub var lens = Lens.plain
pub var camera = Camera()

// These run from (0, 0) to (1, 1) across the window.
pub var hover: Vec2? = none
var unused_press: Vec2? = none

// The keys have no cursor of their own, so the page draws one where they point.
pub var is_pointing_by_keys = false

// Only frames count, so the advice can't go unseen in a hidden tab, or while the page is loading.
var seconds_advised = 0.0
pub live is_advice_stale = @seconds_advised >= advice_seconds

var pointers = gestures.Pointers.new()
var is_panning = false
var commands = List<Command>()

pub fn choose_tool(chosen: Tool?) { (@tool, @seconds_advised) = (chosen, 0.0) }

pub fn choose_tin(chosen: Tin) {
  @tin = chosen
  choose_tool(if @tool == Tool.repair { Tool.repair } else { Tool.paint })
}

pub fn count_frame(seconds: F64) { @seconds_advised += seconds }

pub fn cancel_orders() { @commands.push(:cancel_orders) }

pub fn undo() { @commands.push(:undo) }

pub fn set_foreman(has_foreman: Bool) { @has_foreman = has_foreman }

pub fn choose_lens(chosen: Lens) { @lens = chosen }

pub fn set_speed(chosen: Speed) { @speed = chosen }

pub fn take_commands() -> List<Command> { replace(edit @commands, []) }

pub fn resize(aspect: F32, height: F32) { @camera.resize(aspect, height) }

// Keys and buttons work in fractions of the window, so they take its size to be 1 by 1.
pub fn zoom_by(scale: F64) {
  move_camera(gestures.Motion { x: 0.5, y: 0.5, scale }, 1.0, 1.0)
}

pub fn pan_by(right: F64, down: F64) {
  move_camera(gestures.Motion { x: 0.5, y: 0.5, dx: -right, dy: -down }, 1.0, 1.0)
}

// It starts from the middle of the window, unless something is pointed at already.
pub fn point_by(direction: Vec2) {
  step = direction * (key_step / @camera.zoom) / @camera.view().size
  @hover = ((@hover else vec2(0.5, 0.5)) + step).map(saturate)
  @is_pointing_by_keys = true
}

// Gives the order that a click would.
pub fn order_here() {
  chosen = @tool else return
  at = @camera.place_of(@hover else return)
  @commands.extend([:begin(chosen, @tin, at, none), :drag(at), :finish])
}

pub fn turn_wheel(event: PointerEvent) {
  move_camera(gestures.wheel(event, always_zooms: true), event.width, event.height)
}

fn move_camera(motion: gestures.Motion, width: F64, height: F64) {
  from = to_uv(motion.x - motion.dx, motion.y - motion.dy, width, height)
  @camera.drag(from, to_uv(motion.x, motion.y, width, height), scale: F32(motion.scale))
}

fn to_uv(x: F64, y: F64, width: F64, height: F64) -> Vec2 {
  vec2(F32(x / max(width, 1.0)), F32(y / max(height, 1.0)))
}

fn uv_of(event: PointerEvent) -> Vec2 { to_uv(event.x, event.y, event.width, event.height) }

fn point_at(event: PointerEvent) { (@hover, @is_pointing_by_keys) = (uv_of(event), false) }

// A press orders nothing until it moves or lifts, since it may be the first finger of a pinch.
pub fn press(event: PointerEvent) {
  @pointers.press(event)
  point_at(event)
  @unused_press = uv_of(event)
  @is_panning = @tool is none or event.button != 0 or @pointers.count() > 1
}

pub fn move(event: PointerEvent) {
  point_at(event)
  motion = @pointers.move(event) else return
  if @is_panning { move_camera(motion, event.width, event.height) } else { use_tool(event) }
}

pub fn lift(event: PointerEvent) {
  if @pointers.lift(event) and not @is_panning {
    use_tool(event, click: Click { x: event.x, y: event.y, ms: event.time_stamp })
  }

  @commands.push(:finish)
}

pub fn cancel(event: PointerEvent) {
  @pointers.cancel(event)
  @commands.push(:finish)
}

// Ends any drag that's under way.
pub fn let_go() {
  @pointers = gestures.Pointers.new()
  @commands.push(:finish)
}

// A finger has no way to hover, so the place where it lifted stays under inspection.
pub fn leave(event: PointerEvent) {
  if not event.touch { @hover = none }
}

fn use_tool(event: PointerEvent, click: Click? = none) {
  chosen = @tool else return
  if @unused_press.take() is some(uv) {
    @commands.push(:begin(chosen, @tin, @camera.place_of(uv), click))
  }

  @commands.push(:drag(@camera.place_of(uv_of(event))))
}
