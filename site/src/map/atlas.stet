// One page's geography: the countries, their names, and the roads that mail takes between them.
import random { Rng }
import shading { Vec2, vec2 }
import ../rules/letters { Timetable, ticks_per_second }
import ../rules/pairs { Pair }
import ../rules/treaties { Office, office_count }
import ./capitals
import ./land { Land }
import ./road { Road }

const country_names: List<Text> = [
  "Orvia", "Pell", "Tessaly", "Brume", "Quillon", "Marrow", "Vesper", "Ister", "Calder", "Dunmere",
  "Halcyon", "Zembra", "Lorn", "Ammery", "Fennick", "Sorrel", "Ulm Vale", "Jessamy", "Korvat",
  "Nimue", "Wexmark", "Ebrin", "Gallow", "Rooke", "Ysolde", "Tamarin", "Ostrey", "Belisar",
  "Corvane", "Mirabel", "Saltby", "Verrow", "Anselm", "Dovrin", "Lumley", "Paravel", "Hesk",
  "Isk", "Norrin", "Tolvay",
]

// Mail covers this much of the map in a second.
const mail_speed: F32 = 11

const farthest_next_door: F32 = 37

pub type Atlas { pub readonly land: Land, names: List<Text>, pub readonly timetable: Timetable }

pub fn Atlas.invent(edit rng: Rng) -> Atlas {
  places = capitals.scatter(edit rng)
  (x, y) = rng.float32_pair()
  var timetable: Timetable = [[0; office_count]; office_count]
  for from in 0..office_count {
    for to in 0..office_count {
      seconds = (places[from] - places[to]).length() / mail_speed
      timetable[from][to] = (seconds * ticks_per_second).to_int_clamped(1, 60 * ticks_per_second)
    }
  }

  Atlas {
    land: Land { capitals: places, grain: vec2(x, y) * 40 },
    names: rng.sample(country_names, office_count),
    timetable,
  }
}

pub fn Atlas.name(self, office: Office) -> Str { @names[office] }

pub fn Atlas.offices_by_name(self) -> List<Office> {
  List<Office>.filled_by(office_count, office => office).sorted_by(office => @name(office))
}

pub fn Atlas.place(self, office: Office) -> Vec2 { @land.capitals[office] }

pub fn Atlas.road(self, from: Office, to: Office) -> Road { Road.between(@place(from), @place(to)) }

// Two countries are next door if they're close, and no third lies between them.
pub fn Atlas.are_next_door(self, a: Office, b: Office) -> Bool {
  (from, to) = (@place(a), @place(b))
  a != b
    and (from - to).length() < farthest_next_door
    and @land.capitals.all(other => (from - other).dot(to - other) >= 0)
}

// Every sender with every addressee, so each two countries come twice.
pub fn Atlas.pairs(self) -> List<Pair> {
  var pairs = List<Pair>()
  for from in 0..office_count {
    for to in 0..office_count {
      if from != to { pairs.push(Pair { from, to }) }
    }
  }

  pairs
}

pub fn Atlas.next_door_pairs(self) -> List<Pair> {
  @pairs().filter(pair => @are_next_door(pair.from, pair.to))
}
