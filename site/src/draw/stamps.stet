// A letter is drawn as its sender's stamp.
import shading { Quad, Rgb, Rgba, Vec2, abs, direction, modulo, sin, vec2 }
import ../rules/treaties { Office }
import ./emblems
import ./inks
import ./shapes { box, disc, inside, shadow_fall, stroke, with_shadow }

const hole_spacing: F32 = 0.5

// `wings` goes from 0 to 1 as a pigeon takes the letter up.
pub data Stamp { country: Office, center: Vec2, angle: F32, size: F32, wings: F32 = 0 }

pub fn Stamp.quad(self) -> Quad { Quad.square(@center, @size * (2.8 + @wings * 2)) }

pub fn Stamp.color_at(self, place: Vec2, time: F32, map_pixel: F32) -> Rgba {
  (at, pixel) = ((place - @center).rotate(direction(-@angle)) / @size, map_pixel / @size)
  half = half_size(@country)
  sheet = max(box(at, half), -holes(at, half))
  wings = wing(at, time * 14 + @angle * 40, @wings)
  shadow = min(box(at - shadow_fall.rotate(direction(-@angle)), half - 0.15), wings + 0.1)
  color = inks.stamp_paper.mix(picture(@country, at, pixel), inside(box(at, half - 0.33), pixel))
  with_shadow(color, min(sheet, wings), shadow, pixel)
}

// Most countries print upright stamps, and some print wide ones.
fn half_size(country: Office) -> Vec2 {
  if country % 3 == 1 { vec2(1.75, 1.25) } else { vec2(1.25, 1.5) }
}

fn holes(at: Vec2, half: Vec2) -> F32 {
  repeated = at.map(x => modulo(x, hole_spacing) - hole_spacing / 2)
  edge = at.abs() - half
  min(disc(vec2(edge.x, repeated.y), 0.15), disc(vec2(repeated.x, edge.y), 0.15))
}

// Two countries share each emblem. One prints it white on its ink, and the other in a white cameo.
fn picture(country: Office, at: Vec2, pixel: F32) -> Rgb {
  ink = inks.of(country)
  engraving = stroke(modulo(at.y, 0.2) - 0.1, 0.05, pixel) * 0.12
  background = ink.mix(inks.stamp_paper, engraving)
  if country < 10 {
    return background.mix(
      inks.stamp_paper,
      inside(emblems.outline(country, at / 0.72) * 0.72, pixel),
    )
  }

  cameo = background.mix(inks.stamp_paper, inside(disc(at, 0.72), pixel))
  cameo.mix(ink, inside(emblems.outline(country, at / 0.56) * 0.56, pixel))
}

fn wing(at: Vec2, beat: F32, spread: F32) -> F32 {
  if spread < 0.05 { return 100 }
  along = (vec2(abs(at.x), at.y) - vec2(1, -0.3)).rotate(direction(0.35 + sin(beat) * 0.6)) / spread
  feathers = abs(sin(along.x * 5)) * 0.2
  max(disc(along - vec2(1.2, 0.9), 1.7), along.y - 0.5 + along.x * 0.15 - feathers) * spread
}
