// A treaty is a ribbon between two offices. A payer's is gold, with arrows that creep toward the
// office that's paid. One between equals is blue and double, like a long equals sign.
import shading { Quad, Rgb, Rgba, Vec2, abs, fract, mix, sin, sqrt, vec2 }
import ../map/atlas { Atlas }
import ../map/road { Road }
import ../rules/treaties { Treaty }
import ../world { World }
import ./inks
import ./shapes { inside, stroke, with_shadow }

const half_width: F32 = 0.6

// If `is_paid`, the road runs from the customer to the supplier. `drawn` goes from 0 to 1 as a
// treaty is signed, and `torn` as it's torn up.
pub data Ribbon { road: Road, is_paid: Bool, drawn: F32 = 1, torn: F32 = 0 }

// A ribbon for each treaty in force, and for each that's still coming apart. The one that's
// `threatened` has begun to tear.
pub fn all(world: World, threatened: Treaty?) -> List<Ribbon> {
  var ribbons = world.post.treaties.list().map(treaty => Ribbon {
    ..Ribbon.of(treaty, world.atlas),
    drawn: world.marks.last_where(mark => mark.event == :signed(treaty))?.progress() else 1,
    torn: if threatened == treaty { 0.04 } else { 0 },
  })

  for mark in world.marks {
    :torn(treaty) = mark.event else continue
    ribbons.push(Ribbon { ..Ribbon.of(treaty, world.atlas), torn: mix(0.04, 1, mark.progress()) })
  }

  ribbons
}

fn Ribbon.of(treaty: Treaty, atlas: Atlas) -> Ribbon {
  Treaty { first, second, role } = treaty.from_customer()
  Ribbon { road: atlas.road(first, second), is_paid: role != :equal }
}

pub fn Ribbon.quad(self) -> Quad { @road.quad(2 + @torn * 6) }

pub fn Ribbon.color_at(self, place: Vec2, time: F32, pixel: F32) -> Rgba {
  (straight, length) = (@road.locate(place), @road.length())

  // The halves of a torn ribbon spring back from the middle, and their loose ends flap.
  from_middle = abs(straight.x - length / 2)
  slack = max(1 - from_middle * 2 / length, 0) * @torn
  at = straight + vec2(0, sin(from_middle * 0.7 - @torn * 14) * slack * 9)
  gap = if @torn > 0 { sqrt(@torn) * length / 2 - 1.4 + fract(at.y * 2.5) * 0.5 } else { -9 }
  ends = max(max(-at.x, at.x - length * @drawn), gap - from_middle)
  outline = max(abs(at.y) - half_width, ends)
  color = if @is_paid { arrows(at, time, pixel) } else { double_line(at, pixel) }
  with_shadow(color, outline, outline + 0.25, pixel)
}

fn arrows(at: Vec2, time: F32, pixel: F32) -> Rgb {
  spacing: F32 = 2.2
  to_arrow = (fract((at.x + abs(at.y) * 1.2 - time * 1.2) / spacing) - 0.5) * spacing
  edges = inside(half_width - 0.13 - abs(at.y), pixel)
  inks.gold.mix(inks.bronze, max(stroke(to_arrow, 0.7, pixel * 1.5), edges))
}

fn double_line(at: Vec2, pixel: F32) -> Rgb {
  inks.navy.mix(inks.stamp_paper, stroke(at.y, 0.46, pixel))
}
