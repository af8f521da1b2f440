// Each post office is marked by its country's seal.
import shading { Quad, Rgba, Vec2, cos }
import ../rules/treaties { Office }
import ./emblems
import ./inks
import ./shapes { disc, inside, shadow_fall, stroke, with_shadow }

pub const seal_radius: F32 = 3.6

// An office that's `in_profit` has a gold rim, and one that the pointer is on is drawn larger.
pub data Seal { office: Office, center: Vec2, in_profit: Bool, size: F32 }

pub fn Seal.quad(self) -> Quad { Quad.square(@center, seal_radius * @size + 1.5) }

pub fn Seal.color_at(self, place: Vec2, map_pixel: F32) -> Rgba {
  (at, pixel) = ((place - @center) / @size, map_pixel / @size)
  scallops = cos(at.y.atan2(at.x + 1e-6) * 18) * 0.1
  badge = inside(emblems.outline(@office, at / 1.7) * 1.7, pixel)
  ring = stroke(disc(at, seal_radius - 1), 0.14, pixel)
  face = inks.of(@office).mix(inks.stamp_paper, max(badge, ring))
  rim = if @in_profit { inks.gold } else { inks.stamp_paper }
  color = rim.mix(face, inside(disc(at, seal_radius - 0.55), pixel))
  with_shadow(color, disc(at, seal_radius + scallops), disc(at - shadow_fall, seal_radius), pixel)
}
