// Which part of the world the window shows.
import shading { Camera2d, Vec2, clamp, vec2 }
import ./design

// With room for both shores, and for the sky and the sea.
const whole_view = vec2(336, 170)
const whole_middle = vec2(160, 68)
const closest_zoom = 7.0

// The towers' heads and feet, which a short window has to fit between its panels.
const highest_steel = 10.5
const lowest_steel = 104.0

// The pixels that are kept clear there, with one or two to spare. In the style sheet's short
// layout, the weather's panel ends 93 from the top when it has a legend, and one row of tools
// begins 76 from the bottom. Those are with a mouse. A touch screen makes both taller, the tools by
// 20, and the camera doesn't allow for that.
const panel_height = 94.0
const toolbar_height = 78.0

// `aspect` is the window's width over its height, once that's known. `above` and `below` are the
// shares of its height that the bridge keeps out of, until it's zoomed in on.
pub type Camera {
  aspect: F32? = none,
  above: F32 = 0,
  below: F32 = 0,
  middle: Vec2 = whole_middle,
  pub readonly zoom: F32 = 1,
}

pub fn Camera.new() -> Camera { Camera {} }

// `height` is in the style sheet's pixels.
pub fn Camera.resize(edit self, aspect: F32, height: F32) {
  // On an upright phone the whole bridge would be a thread, so that begins at one tower.
  if @aspect is none and aspect < 0.8 { (@zoom, @middle.x) = (2.5, design.towers[0]) }
  @aspect = aspect

  // However short the window is, the bridge gets some of it.
  (@above, @below) = (panel_height / max(height, 300), toolbar_height / max(height, 300))
  @stay_in_bounds()
}

fn Camera.whole_size(self) -> Vec2 {
  aspect = @aspect else 1.6
  between_panels = (lowest_steel - highest_steel) / (1 - @above - @below)
  vec2(aspect, 1) * max(max(whole_view.x / aspect, whole_view.y), between_panels)
}

pub fn Camera.view(self) -> Camera2d {
  size = @whole_size() / @zoom
  Camera2d { top_left: @middle - size / 2, size }
}

// `uv` runs from (0, 0) to (1, 1) across the window.
pub fn Camera.place_of(self, uv: Vec2) -> Vec2 { @view().top_left + uv * @view().size }

pub fn Camera.can_zoom_in(self) -> Bool { @zoom < closest_zoom }

// Zooms by `scale`, and brings whatever was at one point of the window to another.
pub fn Camera.drag(edit self, from: Vec2, to: Vec2, scale: F32 = 1) {
  held = @place_of(from)
  @zoom = clamp(@zoom * scale, 1, closest_zoom)
  @middle += held - @place_of(to)
  @stay_in_bounds()
}

fn Camera.stay_in_bounds(edit self) {
  slack = whole_view * (1 - 1 / @zoom) / 2
  clear_of_panel = highest_steel + (0.5 - @above) * @whole_size().y
  home = vec2(whole_middle.x, min(whole_middle.y, clear_of_panel))
  @middle = @middle.max(home - slack).min(home + slack)
}
