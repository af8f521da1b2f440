// Which part of the map the canvas shows.
import shading { Camera2d, Vec2, vec2 }
import ./map/land { map_size }

// `size` is the canvas's, in CSS pixels.
pub data Lens { size: Vec2 = vec2(900, 680) }

// How many CSS pixels one unit of the map covers.
pub fn Lens.scale(self) -> F32 { min(@size.x / map_size.x, @size.y / map_size.y) }

pub fn Lens.to_screen(self, place: Vec2) -> Vec2 { place * @scale() + @size / 2 }

pub fn Lens.to_map(self, point: Vec2) -> Vec2 { (point - @size / 2) / @scale() }

pub fn Lens.camera(self) -> Camera2d {
  Camera2d { top_left: @to_map(Vec2.zero()), size: @size / @scale() }
}
