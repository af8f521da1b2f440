// Room beside each office, clear of the roads next door, for its name and for the mail that it
// holds.
import math { tau }
import shading { Vec2, direction, vec2 }
import ../rules/treaties { Office, office_count }
import ./atlas { Atlas }
import ./road { Road }

pub data Clearing { name: Vec2, heap: Vec2 }

const half_name = vec2(5.5, 0)

pub fn find(atlas: Atlas) -> List<Clearing> {
  roads = atlas.next_door_pairs().map(pair => atlas.road(pair.from, pair.to))
  var found = List<Clearing>()
  for office in 0..office_count {
    // Whatever has been placed already is in the way too.
    var obstacles = roads + found.map(other => span(other.name))
    name = roomiest(atlas, office, vec2(11.5, 6.8), half_name, obstacles)
    obstacles.push(span(name))
    found.push(Clearing {
      name,
      heap: roomiest(atlas, office, vec2(8.5, 8.5), Vec2.zero(), obstacles),
    })
  }

  found
}

fn span(name: Vec2) -> Road {
  Road { from: name - half_name, to: name + half_name, bow: 0 }
}

// Tries places on an ellipse around the office, for a thing that reaches `half` to each side. Of
// places that have room enough, it prefers one in the office's own country.
fn roomiest(atlas: Atlas, office: Office, radii: Vec2, half: Vec2, obstacles: [Road]) -> Vec2 {
  var best = atlas.place(office), best_score: F32 = -1
  for k in 0..16 {
    place = atlas.place(office) + direction(tau / 4 + F32(k) * tau / 16) * radii
    room = [place - half, place, place + half].map(spot => room_at(spot, obstacles)).min() else 0
    score = min(room, 6.5) + (if atlas.land.country_at(place) == office { 1 } else { 0 })
    if score > best_score { (best, best_score) = (place, score) }
  }

  best
}

fn room_at(place: Vec2, obstacles: [Road]) -> F32 {
  obstacles.map(road => road.distance_to(place)).min() else 100
}
