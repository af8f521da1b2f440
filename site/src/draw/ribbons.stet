// A treaty is a ribbon between two offices. A payer's is gold, with arrows that creep toward the
// office that's paid. One between equals is blue and double, like a long equals sign.
import shading { Quad, Rgb, Rgba, Vec2, abs, fract }
import ../map/atlas { Atlas }
import ../map/road { Road }
import ../rules/treaties { Treaty }
import ./inks
import ./shapes { inside, stroke, with_shadow }

const half_width: F32 = 0.6

// If `is_paid`, the road runs from the customer to the supplier.
pub data Ribbon { road: Road, is_paid: Bool }

pub fn Ribbon.of(treaty: Treaty, atlas: Atlas) -> Ribbon {
  (first, second) = (treaty.first, treaty.second)
  Ribbon {
    road: if treaty.role == :customer {
      atlas.road(second, first)
    } else {
      atlas.road(first, second)
    },
    is_paid: treaty.role != :equal,
  }
}

pub fn Ribbon.quad(self) -> Quad { @road.quad(2) }

pub fn Ribbon.color_at(self, place: Vec2, time: F32, pixel: F32) -> Rgba {
  at = @road.locate(place)
  outline = max(abs(at.y) - half_width, max(-at.x, at.x - @road.length()))
  color = if @is_paid { arrows(at, time, pixel) } else { double_line(at, pixel) }
  with_shadow(color, outline, outline + 0.25, pixel)
}

fn arrows(at: Vec2, time: F32, pixel: F32) -> Rgb {
  spacing: F32 = 2.2
  to_arrow = (fract((at.x + abs(at.y) * 1.2 - time * 1.2) / spacing) - 0.5) * spacing
  edges = inside(half_width - 0.13 - abs(at.y), pixel)
  inks.gold.mix(inks.bronze, max(stroke(to_arrow, 0.7, pixel * 1.5), edges))
}

fn double_line(at: Vec2, pixel: F32) -> Rgb {
  inks.navy.mix(inks.stamp_paper, stroke(at.y, 0.46, pixel))
}
