// The news on the map. A notice from one office to another is drawn as arcs on their treaty.
import shading { Rgb, Rgba, Vec2, abs, clamp, mix, round, vec2 }
import ../boxes { Box }
import ../lettering
import ../map/road { Road }
import ../rules/news { Notice }
import ../rules/treaties { office_count }
import ../world { World }
import ./inks
import ./seals { seal_radius }
import ./shapes { inside }

// `progress` runs from 0 at the teller to 1 at the listener.
pub data Arcs { notice: Notice, progress: F32 }

// While the news is `running`, its arcs are the world's marks, which leave their tellers' seals. At
// a stop those would be hidden under the seals, and some would be of news that won't be heard. So
// while the player is `stepping` through it, the notices that are to come have arcs in places of
// their own.
pub type News = running | stepping(standing: List<Arcs>)

// Arcs that stood at a stop go on from there, and reach their listener for the next round.
pub fn Arcs.sent_on(self, world: World) -> Arcs {
  Arcs { ..self, progress: mix(@progress, 1, world.news_progress()) }
}

// Three arcs, like a voice in a cartoon, edged in white so that they show over any stamp.
pub fn color_at(at: Vec2, ink: Rgb, pixel: F32) -> Rgba {
  from_mouth = at + vec2(3, 0)
  arc = clamp(round(from_mouth.length() / 1.5), 1, 3) * 1.5
  outline = max(abs(from_mouth.length() - arc) - 0.36, (abs(at.y) - from_mouth.x * 0.8) * 0.78)
  inks.stamp_paper.mix(ink, inside(outline, pixel)).opaque() * inside(outline - 0.26, pixel)
}

// ## Where they stand at a stop

// A set of arcs reaches this far from its middle along its treaty, and no further than
// `outer_radius` in any direction.
const half_length: F32 = 2.5
const outer_radius: F32 = 3.6

// How far the arcs must be from their own treaty's seals, and would like to be from any. That
// leaves room for a book's ring, or for a seal that has grown under the pointer.
const least_gap = seal_radius + half_length + 0.3
const usual_gap: F32 = 8.4

const tries = 16

// All that their places depend on, which changes far less often than a world does. The labels are
// in pixels, of which `scale` make one unit of the map.
pub type ArcLayout {
  notices: List<Notice>,
  seals: [Vec2; office_count],
  labels: List<Box>,
  scale: F32,
}

pub fn ArcLayout.new(world: World, take labels: List<Box>, scale: F32) -> ArcLayout {
  ArcLayout { notices: world.notices_to_come(), seals: world.atlas.land.capitals, labels, scale }
}

// Each notice gets the least crowded place on its treaty, and of those the nearest to its teller.
pub fn ArcLayout.place(self) -> List<Arcs> {
  var found = List<Arcs>(), taken = List<Vec2>()
  for notice in @notices {
    road = Road.between(@seals[notice.teller], @seals[notice.listener])
    best = @choices(notice, road.length())
      .min_by(at => (@is_under_a_seal(road.point(at), road), @crowding(road.point(at), taken)))
    progress = best else panic("there are always some choices")
    found.push(Arcs { notice, progress })
    taken.push(road.point(progress))
  }

  found
}

// If news goes both ways, each keeps to its teller's half.
fn ArcLayout.choices(self, notice: Notice, length: F32) -> List<F32> {
  is_answered =
    @notices.any(other => other.teller == notice.listener and other.listener == notice.teller)
  furthest = if is_answered { length / 2 - half_length } else { length - least_gap }
  List.filled_by(tries, k => mix(least_gap, furthest, F32(k) / (tries - 1)) / length)
}

// A long treaty may pass other offices on its way.
fn ArcLayout.is_under_a_seal(self, place: Vec2, road: Road) -> Bool {
  reach = seal_radius + outer_radius + 0.1
  @seals.any(seal => seal != road.from and seal != road.to and (seal - place).length() < reach)
}

// How far the arcs would reach into the seals' surroundings, the labels and other arcs, in all.
fn ArcLayout.crowding(self, place: Vec2, taken: [Vec2]) -> F32 {
  var total: F32 = 0
  for seal in @seals { total += max(usual_gap - (place - seal).length(), 0) }
  for other in taken { total += max(2 * outer_radius - (place - other).length(), 0) }
  for label in @labels {
    half = vec2(F32(label.width()), F32(label.height())) / 2
    gap = shapes.box(place * @scale - lettering.middle(label), half) / @scale
    total += max(half_length - gap, 0)
  }

  total
}
