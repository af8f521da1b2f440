// Each post office is marked by its country's seal.
import shading { Quad, Rgba, Vec2, cos }
import ../rules/treaties { Office }
import ./emblems
import ./inks
import ./shapes { disc, inside, shadow_fall, stroke, with_shadow }

pub const seal_radius: F32 = 3.4

pub data Seal { office: Office, center: Vec2 }

pub fn Seal.quad(self) -> Quad { Quad.square(@center, seal_radius + 1.5) }

pub fn Seal.color_at(self, place: Vec2, pixel: F32) -> Rgba {
  at = place - @center
  scallops = cos(at.y.atan2(at.x + 1e-6) * 18) * 0.1
  badge = inside(emblems.outline(@office, at / 1.75) * 1.75, pixel)
  ring = stroke(disc(at, seal_radius - 0.95), 0.14, pixel)
  face = inks.of(@office).mix(inks.stamp_paper, max(badge, ring))
  color = inks.stamp_paper.mix(face, inside(disc(at, seal_radius - 0.45), pixel))
  with_shadow(color, disc(at, seal_radius + scallops), disc(at - shadow_fall, seal_radius), pixel)
}
