// What the player has chosen, and what they've asked for since the last frame.
import shading { Vec2, vec2 }
import extra/gestures
import ./camera { Camera }
import ./job { Tool }
import ./rules/coat { Tin }

pub type Command = begin(Tool, Tin, Vec2) | drag(Vec2) | cancel_orders

pub var tool: Tool? = Tool.scrape
pub var tin = Tin.red
pub var has_foreman = true
pub var camera = Camera()

// These run from (0, 0) to (1, 1) across the window.
pub var hover: Vec2? = none
var unused_press: Vec2? = none

var pointers = gestures.Pointers.new()
var commands = List<Command>()

pub fn choose_tool(chosen: Tool?) { @tool = chosen }

pub fn choose_tin(chosen: Tin) { (@tin, @tool) = (chosen, Tool.paint) }

pub fn cancel_orders() { @commands.push(:cancel_orders) }

pub fn set_foreman(has_foreman: Bool) { @has_foreman = has_foreman }

pub fn take_commands() -> List<Command> { replace(edit @commands, []) }

pub fn resize(aspect: F32) { @camera.resize(aspect) }

fn uv_of(event: PointerEvent) -> Vec2 {
  vec2(F32(event.x / max(event.width, 1.0)), F32(event.y / max(event.height, 1.0)))
}

// A press orders nothing until it moves or lifts, since it may be the first finger of a pinch.
pub fn press(event: PointerEvent) {
  @pointers.press(event)
  (@hover, @unused_press) = (uv_of(event), uv_of(event))
}

pub fn move(event: PointerEvent) {
  @hover = uv_of(event)
  if @pointers.move(event) is not none { use_tool(event) }
}

pub fn lift(event: PointerEvent) {
  if @pointers.lift(event) { use_tool(event) }
}

pub fn cancel(event: PointerEvent) { @pointers.cancel(event) }

pub fn leave() { @hover = none }

fn use_tool(event: PointerEvent) {
  chosen = @tool else return
  if @unused_press.take() is some(uv) { @commands.push(:begin(chosen, @tin, @camera.place_of(uv))) }
  @commands.push(:drag(@camera.place_of(uv_of(event))))
}
