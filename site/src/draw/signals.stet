// Small things that flash over the map: news on its way along a treaty, and the postmark's ring
// where a letter is delivered.
import shading { Quad, Rgb, Rgba, Vec2, abs, clamp, round, smoothstep, vec2 }
import ../map/atlas { Atlas }
import ../marks { Mark }
import ../rules/news { Notice }
import ./inks
import ./seals { seal_radius }
import ./shapes { inside, stroke }

pub type Form = ring | call

pub data Signal { form: Form, center: Vec2, heading: Vec2 = vec2(1, 0), radius: F32, color: Rgba }

pub fn Signal.of(mark: Mark, atlas: Atlas) -> Signal? {
  progress = mark.progress()
  match mark.event {
    :delivered(envelope) => Signal {
      form: :ring,
      center: atlas.place(envelope.addressee),
      radius: seal_radius + (1 - (1 - progress).powi(2)) * 2.6,
      color: inks.of(envelope.sender).with_alpha(1 - progress),
    }
    :told(notice) => Signal.telling(notice, progress, atlas)
    else => none
  }
}

// `progress` runs from 0 at the teller to 1 at the listener.
pub fn Signal.telling(notice: Notice, progress: F32, atlas: Atlas) -> Signal {
  road = atlas.road(notice.teller, notice.listener)
  Signal {
    form: :call,
    center: road.point(progress),
    heading: road.heading(progress),
    radius: 4,
    color: (if notice.is_withdrawal { inks.red } else { inks.green }).opaque(),
  }
}

pub fn Signal.quad(self) -> Quad { Quad.square(@center, @radius + 1) }

// The color is premultiplied.
pub fn Signal.color_at(self, place: Vec2, pixel: F32) -> Rgba {
  at = vec2((place - @center).dot(@heading), @heading.cross(place - @center))
  match @form {
    :ring => @color.rgb().opaque() * (stroke(at.length() - @radius, 0.3, pixel) * @color.a)
    :call => call(at, @color.rgb(), pixel)
  }
}

// Three arcs, like a voice in a cartoon, edged in white so that they show over any stamp.
fn call(at: Vec2, ink: Rgb, pixel: F32) -> Rgba {
  from_mouth = at + vec2(3, 0)
  arc = clamp(round(from_mouth.length() / 1.5), 1, 3) * 1.5
  outline = max(abs(from_mouth.length() - arc) - 0.36, (abs(at.y) - from_mouth.x * 0.8) * 0.78)
  inks.stamp_paper.mix(ink, inside(outline, pixel)).opaque() * inside(outline - 0.26, pixel)
}
