// Everything small is put together from rounded boxes, which one shader draws.
import shading { Quad, Rgb, Rgba, Vec2, direction, saturate, smoothstep, vec2, vec3 }
import ./light { Light }

// A solid shape takes the scene's light, and a lamp has its own. A puff is solid with a soft edge,
// and a halo adds light to whatever is behind it.
pub type Style = solid | lamp | puff | halo

// `half` is measured from the middle to a corner, and `axis` is the way that its width runs.
pub data Shape {
  middle: Vec2,
  half: Vec2,
  color: Rgb,
  corner: F32 = 0,
  axis: Vec2 = vec2(1, 0),
  opacity: F32 = 1,
  style: Style = :solid,
}

pub fn box(middle: Vec2, size: Vec2, color: Rgb, corner: F32 = 0.1) -> Shape {
  Shape { middle, half: size / 2, color, corner }
}

pub fn dot(middle: Vec2, radius: F32, color: Rgb) -> Shape {
  Shape { middle, half: vec2(radius, radius), color, corner: radius }
}

pub fn line(from: Vec2, to: Vec2, width: F32, color: Rgb) -> Shape {
  Shape {
    middle: from.mix(to, 0.5),
    half: vec2((to - from).length() + width, width) / 2,
    color,
    corner: width / 2,
    axis: (to - from).normalize() else vec2(1, 0),
  }
}

pub fn halo(middle: Vec2, radius: F32, color: Rgb) -> Shape {
  Shape { ..dot(middle, radius, color), style: :halo }
}

pub fn Shape.glowing(self) -> Shape { Shape { ..self, style: :lamp } }

pub fn Shape.faded(self, opacity: F32) -> Shape { Shape { ..self, opacity } }

pub fn Shape.quad(self, light: Light) -> Quad {
  Quad {
    center: @middle,
    across: @axis * (@half.x + light.pixel),
    down: @axis.perpendicular() * (@half.y + light.pixel),
  }
}

// The color is premultiplied.
pub fn Shape.color_at(self, at: Vec2, light: Light) -> Rgba {
  offset = at - @middle
  beyond = vec2(offset.dot(@axis), offset.dot(@axis.perpendicular())).abs() - @half + @corner
  outside = beyond.max(Vec2.zero()).length() + min(max(beyond.x, beyond.y), 0) - @corner
  depth = saturate(-outside / min(@half.x, @half.y))

  // Tilting the surface outward makes a flat shape look a little rounded.
  bulge = offset / max(@half.x, @half.y) * 0.45
  lit = @color * light.on(vec3(bulge.x, bulge.y, 1).normalize_or_zero(), at)
  match @style {
    :solid => lit.opaque() * (light.coverage(outside) * @opacity)
    :lamp => @color.opaque() * (light.coverage(outside) * @opacity)
    :puff => lit.opaque() * (smoothstep(0, 0.7, depth) * @opacity)
    :halo => (@color * (depth.powi(3) * @opacity)).with_alpha(0)
  }
}
