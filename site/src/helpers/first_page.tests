// The first page of the album, whose countries the tests call by name.
import shading { Vec2 }
import ../map/atlas { Atlas }
import ../map/founding { Founding }
import ../map/road { Road }
import ../rules/treaties { Office, office_count }

pub fn first_atlas() -> Atlas { Founding(1).atlas }

pub fn office_named(name: Str) -> Office {
  atlas = first_atlas()
  for candidate in 0..office_count {
    if atlas.name(candidate) == name { return candidate }
  }

  panic("the first page has no such country")
}

pub fn seal(name: Str) -> Vec2 { first_atlas().place(office_named(name)) }

pub fn road_between(from: Str, to: Str) -> Road {
  first_atlas().road(office_named(from), office_named(to))
}
