// Shapes for shaders to cut out. Each gives the distance to its outline, which is negative inside.
import math { tau }
import shading { Rgb, Rgba, Vec2, abs, direction, round, saturate, smoothstep, vec2 }

// A thing that lies on the map casts its shadow this far.
pub const shadow_fall = vec2(0.2, 0.35)

// How much of a pixel lies inside an outline, given the pixel's width.
pub fn inside(distance: F32, pixel: F32) -> F32 { saturate(0.5 - distance / pixel) }

// The same for a line along the outline. One that's thinner than a pixel gets fainter instead.
pub fn stroke(distance: F32, width: F32, pixel: F32) -> F32 {
  inside(abs(distance) - max(width, pixel) / 2, pixel) * saturate(width / pixel)
}

pub fn disc(at: Vec2, radius: F32) -> F32 { at.length() - radius }

pub fn box(at: Vec2, half_size: Vec2) -> F32 {
  beyond = at.abs() - half_size
  beyond.max(Vec2.zero()).length() + min(max(beyond.x, beyond.y), 0)
}

pub fn segment(at: Vec2, from: Vec2, to: Vec2) -> F32 {
  along = saturate((at - from).dot(to - from) / (to - from).length_squared())
  (at - from.mix(to, along)).length()
}

// A triangle whose tip is at the origin, and whose base is `size.y` below and `size.x` to each
// side.
pub fn peak(at: Vec2, size: Vec2) -> F32 {
  max(vec2(abs(at.x), at.y).dot(vec2(size.y, -size.x)) / size.length(), at.y - size.y)
}

// Turns a place about the origin, until it's within half a step of the x axis.
pub fn folded(at: Vec2, steps: F32) -> Vec2 {
  at.rotate(direction(-round(at.y.atan2(at.x + 1e-6) / tau * steps) * tau / steps))
}

// A shape and its soft shadow, as one premultiplied color.
pub fn with_shadow(color: Rgb, outline: F32, shadow_outline: F32, pixel: F32) -> Rgba {
  cover = inside(outline, pixel)
  shadow = smoothstep(0.7, -0.3, shadow_outline) * 0.55
  (color * cover).with_alpha(cover + shadow * (1 - cover))
}
