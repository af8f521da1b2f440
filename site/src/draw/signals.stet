// Small things that flash over the map: the news's arcs, and the postmark's ring where a letter is
// delivered. They're drawn as one list, so that each lies over those that began before it.
import shading { Quad, Rgba, Vec2, vec2 }
import ../map/atlas { Atlas }
import ../marks { Mark }
import ../world { World }
import ./arcs { Arcs, News }
import ./inks
import ./seals { seal_radius }
import ./shapes { stroke }

pub type Form = ring | arcs

pub data Signal { form: Form, center: Vec2, heading: Vec2 = vec2(1, 0), radius: F32, color: Rgba }

// `marks` are those of the world's that are to be shown.
pub fn all(world: World, marks: [Mark], news: News) -> List<Signal> {
  match news {
    :running => marks.filter_map(mark => Signal.of(mark, world.atlas))
    :stepping(standing) => {
      deliveries = marks.filter(mark => mark.event is :delivered(_))
      deliveries.filter_map(mark => Signal.of(mark, world.atlas))
        + standing.map(set => Signal.of_arcs(set.sent_on(world), world.atlas))
    }
  }
}

fn Signal.of(mark: Mark, atlas: Atlas) -> Signal? {
  progress = mark.progress()
  match mark.event {
    :delivered(envelope) => Signal {
      form: :ring,
      center: atlas.place(envelope.addressee),
      radius: seal_radius + (1 - (1 - progress).powi(2)) * 2.6,
      color: inks.of(envelope.sender).with_alpha(1 - progress),
    }
    :notice(notice) => Signal.of_arcs(Arcs { notice, progress }, atlas)
    else => none
  }
}

fn Signal.of_arcs(set: Arcs, atlas: Atlas) -> Signal {
  Arcs { notice, progress } = set
  road = atlas.road(notice.teller, notice.listener)
  Signal {
    form: :arcs,
    center: road.point(progress),
    heading: road.heading(progress),
    radius: 4,
    color: (if notice.is_withdrawal { inks.red } else { inks.green }).opaque(),
  }
}

pub fn Signal.quad(self) -> Quad { Quad.square(@center, @radius + 1) }

// The color is premultiplied.
pub fn Signal.color_at(self, place: Vec2, pixel: F32) -> Rgba {
  at = vec2((place - @center).dot(@heading), @heading.cross(place - @center))
  match @form {
    :ring => @color.rgb().opaque() * (stroke(at.length() - @radius, 0.3, pixel) * @color.a)
    :arcs => arcs.color_at(at, @color.rgb(), pixel)
  }
}
