// What the pointer is over.
import shading { Vec2 }
import ./rules/treaties { Office, Treaty, office_count }
import ./world { World }

// These are a little larger than the seals and ribbons, to suit a finger.
const office_reach: F32 = 5.5
const treaty_reach: F32 = 3

pub type Target = office(Office) | treaty(Treaty) | nothing

pub fn target_at(world: World, place: Vec2) -> Target {
  for office in 0..office_count {
    if (world.atlas.place(office) - place).length() < office_reach { return :office(office) }
  }

  var target = Target.nothing, nearest = treaty_reach
  for treaty in world.post.treaties.list() {
    distance = world.atlas.road(treaty.first, treaty.second).distance_to(place)
    if distance < nearest { (target, nearest) = (:treaty(treaty), distance) }
  }

  target
}
