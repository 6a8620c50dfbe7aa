// Which part of the world the window shows.
import shading { Camera2d, Vec2, vec2 }

// With room for both shores, and for the sky and the sea.
const whole_view = vec2(336, 170)
const middle = vec2(160, 68)

// `aspect` is the window's width over its height.
pub type Camera { aspect: F32 = 1.6 }

pub fn Camera.new() -> Camera { Camera {} }

pub fn Camera.resize(edit self, aspect: F32) { @aspect = aspect }

pub fn Camera.view(self) -> Camera2d {
  size = vec2(@aspect, 1) * max(whole_view.x / @aspect, whole_view.y)
  Camera2d { top_left: middle - size / 2, size }
}

// `uv` runs from (0, 0) to (1, 1) across the window.
pub fn Camera.place_of(self, uv: Vec2) -> Vec2 { @view().top_left + uv * @view().size }
