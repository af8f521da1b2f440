// What's laid over a seal: a ring round the office whose book is open, and a barrier across the one
// that won't carry the followed mail.
import shading { Quad, Rgba, Vec2, abs, fract, vec2 }
import ../rules/treaties { Office }
import ../world { World }
import ./inks
import ./shapes { box, disc, inside, shadow_fall, stroke, with_shadow }

const ring_radius: F32 = 5.1
const half_barrier = vec2(1.15, 6.2)

pub type Kind = ring | barrier

// A barrier lies across `heading`.
pub data Marker { kind: Kind, center: Vec2, heading: Vec2 = vec2(1, 0) }

pub fn all(world: World, open: Office?) -> List<Marker> {
  var markers = List<Marker>()
  if open is some(office) {
    markers.push(Marker { kind: :ring, center: world.atlas.place(office) })
  }

  if world.followed_reason() is some(:unpaid(carrier, from, to)) {
    heading = (world.atlas.place(to) - world.atlas.place(from)).normalize_or_zero()
    markers.push(Marker { kind: :barrier, center: world.atlas.place(carrier), heading })
  }

  markers
}

pub fn Marker.quad(self) -> Quad { Quad.square(@center, half_barrier.y + 1.5) }

// The color is premultiplied.
pub fn Marker.color_at(self, place: Vec2, pixel: F32) -> Rgba {
  match @kind {
    :ring => ring(place - @center, pixel)
    :barrier => barrier(@turned(place), @turned(place - shadow_fall), pixel)
  }
}

fn Marker.turned(self, place: Vec2) -> Vec2 {
  vec2((place - @center).dot(@heading), @heading.cross(place - @center))
}

// It's edged in white, so that it shows over any stamp.
fn ring(at: Vec2, pixel: F32) -> Rgba {
  outline = abs(disc(at, ring_radius)) - 0.45
  inks.stamp_paper.mix(inks.violet, inside(outline, pixel)).opaque() * inside(outline - 0.26, pixel)
}

// A striped pole, as at a frontier.
fn barrier(at: Vec2, shadow_at: Vec2, pixel: F32) -> Rgba {
  (outline, spacing) = (box(at, half_barrier), F32(3.2))
  to_stripe = (fract((at.y + at.x * 0.7) / spacing + 0.5) - 0.5) * spacing
  paint = inks.stamp_paper.mix(inks.red, stroke(to_stripe, spacing / 2, pixel))
  color = inks.sepia.mix(paint, inside(outline + 0.22, pixel))
  with_shadow(color, outline, box(shadow_at, half_barrier), pixel)
}
