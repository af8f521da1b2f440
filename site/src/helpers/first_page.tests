// The first page of the album, whose countries the tests call by name.
import shading { Vec2 }
import ../map/atlas { Atlas }
import ../map/founding { Founding }
import ../map/road { Road }
import ../rules/letters { ticks_per_second }
import ../rules/pairs { Pair }
import ../rules/treaties { Office, Role, Treaties, Treaty, office_count }
import ../world { World }

pub fn first_atlas() -> Atlas { Founding(1).atlas }

pub fn office_named(name: Str) -> Office {
  atlas = first_atlas()
  for candidate in 0..office_count {
    if atlas.name(candidate) == name { return candidate }
  }

  panic("the first page has no such country")
}

pub fn seal(name: Str) -> Vec2 { first_atlas().place(office_named(name)) }

pub fn road_between(from: Str, to: Str) -> Road {
  first_atlas().road(office_named(from), office_named(to))
}

pub fn mail_between(from: Str, to: Str) -> Pair {
  Pair { from: office_named(from), to: office_named(to) }
}

pub fn treaty_between(first: Str, second: Str, role: Role) -> Treaty {
  Treaty { first: office_named(first), second: office_named(second), role }
}

// This cuts half of the routes.
pub fn quarrel() -> Treaty { treaty_between("Lumley", "Mirabel", :stranger) }

// ## The page without its diplomats

pub fn without_diplomats() -> World {
  var world = World(1)
  world.has_diplomats = false
  world
}

// The news of these treaties has only just set out.
pub fn first_page_under(take treaties: Treaties) -> World {
  var world = without_diplomats()
  world.adopt(treaties)
  world
}

pub fn first_page_with(change: Treaty) -> World {
  first_page_under(Founding(1).treaties.amended(change))
}

pub fn run(edit world: World, seconds: Int) {
  for _ in 0..seconds * ticks_per_second { world.step() }
}
