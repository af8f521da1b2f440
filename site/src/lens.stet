// Which part of the map the canvas shows.
import shading { Camera2d, Vec2, vec2 }
import ./map/land { map_size }

pub const most_zoom: F32 = 4

// `size` is the canvas's, in CSS pixels. At a `zoom` of 1 the whole map is in view.
pub data Lens { size: Vec2 = vec2(900, 680), zoom: F32 = 1, center: Vec2 = Vec2.zero() }

// How many CSS pixels one unit of the map covers.
pub fn Lens.scale(self) -> F32 { min(@size.x / map_size.x, @size.y / map_size.y) * @zoom }

pub fn Lens.to_screen(self, place: Vec2) -> Vec2 { (place - @center) * @scale() + @size / 2 }

pub fn Lens.to_map(self, point: Vec2) -> Vec2 { (point - @size / 2) / @scale() + @center }

pub fn Lens.camera(self) -> Camera2d {
  Camera2d { top_left: @to_map(Vec2.zero()), size: @size / @scale() }
}

// Zooms, and brings what was at `from` on the screen to `to`, as far as the map's edges allow.
pub fn Lens.drag(edit self, from: Vec2, to: Vec2, growth: F32) {
  held = @to_map(from)
  @zoom = (@zoom * growth).clamp(1, most_zoom)
  limit = map_size / 2 * (1 - 1 / @zoom)
  @center = (@center + held - @to_map(to)).min(limit).max(-limit)
}
