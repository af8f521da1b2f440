// What the pointer is over, and the treaty that it's drawing.
import shading { Vec2 }
import ./rules/treaties { Office, Role, Treaty, office_count }
import ./world { World }

// These are a little larger than the seals and ribbons.
const office_reach: F32 = 5.5
const treaty_reach: F32 = 3

// An `office` is its seal, and a `label` is its name or its tag.
pub type Target = office(Office) | label(Office) | treaty(Treaty) | nothing

// `finger` is the least reach, for a map that's drawn small.
pub fn target_at(world: World, place: Vec2, finger: F32 = 0) -> Target {
  for office in 0..office_count {
    if (world.atlas.place(office) - place).length() < max(office_reach, finger) {
      return :office(office)
    }
  }

  var target = Target.nothing, nearest = max(treaty_reach, finger)
  for treaty in world.post.treaties.list() {
    distance = world.atlas.road(treaty.first, treaty.second).distance_to(place)
    if distance < nearest { (target, nearest) = (:treaty(treaty), distance) }
  }

  target
}

// A treaty that's being drawn from an office. `to` is the other country that it has reached, and
// `tip` is where its ribbon ends.
pub data Draft { from: Office, role: Role, tip: Vec2, to: Office? = none }

pub fn Draft.reaching(place: Vec2, from: Office, role: Role, world: World) -> Draft {
  country = match target_at(world, place) {
    :office(office) => some(office)
    else => world.atlas.land.country_at(place)
  }

  if country is some(to) and to != from {
    return Draft { from, role, tip: world.atlas.place(to), to }
  }

  Draft { from, role, tip: place }
}

pub fn Draft.treaty(self) -> Treaty? { Treaty { first: @from, second: try @to, role: @role } }
