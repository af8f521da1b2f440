// Where the news stands at a stop. It has only just set out, and would be under its teller's seal.
import shading { Vec2, mix, vec2 }
import ../boxes { Box }
import ../lettering
import ../map/road { Road }
import ../rules/news { Notice }
import ../rules/treaties { office_count }
import ../world { World }
import ./seals { seal_radius }
import ./shapes

// A set of arcs reaches this far from its middle along its treaty, and no further than
// `call_radius` in any direction.
const half_call: F32 = 2.5
const call_radius: F32 = 3.6

// How far the arcs must be from their own treaty's seals, and would like to be from any. That
// leaves room for a book's ring, or for a seal that has grown under the pointer.
const least_gap = seal_radius + half_call + 0.3
const usual_gap: F32 = 8.4

const tries = 16

// `progress` runs from 0 at the teller to 1 at the listener.
pub data Perch { notice: Notice, progress: F32 }

// All that the perches depend on, which changes far less often than a world does. The labels are in
// pixels, of which `scale` make one unit of the map.
pub type Plan { notices: List<Notice>, seals: [Vec2; office_count], labels: List<Box>, scale: F32 }

pub fn Plan.new(world: World, take labels: List<Box>, scale: F32) -> Plan {
  Plan { notices: world.untold(), seals: world.atlas.land.capitals, labels, scale }
}

// Each notice gets the least crowded place on its treaty, and of those the nearest to its teller.
pub fn Plan.perches(self) -> List<Perch> {
  var found = List<Perch>(), taken = List<Vec2>()
  for notice in @notices {
    road = Road.between(@seals[notice.teller], @seals[notice.listener])
    best = @choices(notice, road.length())
      .min_by(at => (@is_under_a_seal(road.point(at), road), @crowding(road.point(at), taken)))
    progress = best else panic("there are always some choices")
    found.push(Perch { notice, progress })
    taken.push(road.point(progress))
  }

  found
}

// If news goes both ways, each keeps to its teller's half.
fn Plan.choices(self, notice: Notice, length: F32) -> List<F32> {
  is_answered =
    @notices.any(other => other.teller == notice.listener and other.listener == notice.teller)
  furthest = if is_answered { length / 2 - half_call } else { length - least_gap }
  List.filled_by(tries, k => mix(least_gap, furthest, F32(k) / (tries - 1)) / length)
}

// A long treaty may pass other offices on its way.
fn Plan.is_under_a_seal(self, place: Vec2, road: Road) -> Bool {
  reach = seal_radius + call_radius + 0.1
  @seals.any(seal => seal != road.from and seal != road.to and (seal - place).length() < reach)
}

// How far the arcs would reach into the seals' surroundings, the labels and other arcs, in all.
fn Plan.crowding(self, place: Vec2, taken: [Vec2]) -> F32 {
  var total: F32 = 0
  for seal in @seals { total += max(usual_gap - (place - seal).length(), 0) }
  for other in taken { total += max(2 * call_radius - (place - other).length(), 0) }
  for label in @labels {
    half = vec2(F32(label.width()), F32(label.height())) / 2
    gap = shapes.box(place * @scale - lettering.middle(label), half) / @scale
    total += max(half_call - gap, 0)
  }

  total
}
