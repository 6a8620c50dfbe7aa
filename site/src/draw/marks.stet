// The chalk that shows where work has been ordered, and where the next order would go.
import math { tau }
import shading { Quad, Rgb, Rgba, Vec2, black, fract, rgb, smoothstep, srgb }
import /site/src/job { Job, Tool }
import ./light { Light }

pub data Mark { at: Vec2, radius: F32, color: Rgb, is_pointer: Bool }

pub fn Mark.new(job: Job, is_pointer: Bool) -> Mark {
  color = match job.tool {
    :scrape => rgb(1, 1, 1)
    :wash => rgb(0.2, 0.75, 1)
    :paint => srgb(job.coat.tin.color) * 1.6
    :zinc => rgb(0.3, 1, 0.8)
    :plate => rgb(1, 0.6, 0.9)
    :repair => rgb(0.55, 0.45, 1)
  }

  Mark { at: job.at, radius: F32(max(job.tool.radius, 2)) + 0.5, color, is_pointer }
}

pub fn Mark.quad(self, light: Light) -> Quad { Quad.square(@at, @radius + light.pixel * 4) }

// The pointer has a ring round all that it would reach, and an order has a small one whose dashes
// circle.
pub fn Mark.color_at(self, at: Vec2, light: Light) -> Rgba {
  offset = at - @at
  from_ring = (offset.length() - (if @is_pointer { @radius } else { 1.3 })).abs() / light.pixel
  dashes = fract(offset.y.atan2(offset.x) / tau * 4 - light.time * 0.8)
  shown = if @is_pointer or dashes < 0.7 { smoothstep(2.4, 1.4, from_ring) } else { 0 }
  tint = light.coverage(offset.length() - @radius) * 0.07
  @color.mix(black, smoothstep(0.9, 1.7, from_ring) * shown * 0.8)
    .with_alpha(max(shown * 0.9, tint))
}
