// Where the post offices stand: evenly spaced, in a ragged ring around an inner sea. The ring is
// what gives mail a long way round.
import math { tau }
import random { Rng }
import shading { Vec2, direction, vec2 }
import ../rules/treaties { office_count }

const half_extent = vec2(82, 60)
const elbow_room: F32 = 23

data Sea { center: Vec2, radius: F32 }

pub fn scatter(edit rng: Rng) -> [Vec2; office_count] {
  sites = habitable_sites(seas(edit rng))
  var capitals = [Vec2.zero(); office_count]
  for office, site in rng.sample(sites, office_count) { capitals[office] = site }
  for _ in 0..25 {
    capitals = centered(capitals, sites)
    for _ in 0..4 { push_apart(edit capitals) }
  }

  capitals
}

// Three pools make the inner sea, and a few more bite bays out of the outer coast.
fn seas(edit rng: Rng) -> List<Sea> {
  var found = [Sea { center: Vec2.zero(), radius: 21 }].list()
  for side in [F32(-1), F32(1)] {
    (x, y) = rng.float32_pair()
    found.push(Sea { center: vec2(side * (18 + x * 16), y * 30 - 15), radius: 18 })
  }

  for bay in 0..5 {
    (turn, size) = rng.float32_pair()
    center = direction((F32(bay) + turn) / 5 * tau) * half_extent * 1.12
    found.push(Sea { center, radius: 12 + size * 12 })
  }

  found
}

fn habitable_sites(seas: [Sea]) -> List<Vec2> {
  var sites = List<Vec2>()
  for row in -15..=15 {
    for column in -20..=20 {
      unit = vec2(F32(column) / 20, F32(row) / 15)
      site = unit * half_extent
      is_inside = unit.x.abs().powi(3) + unit.y.abs().powi(3) < 1
      if is_inside and seas.all(sea => (site - sea.center).length() > sea.radius) {
        sites.push(site)
      }
    }
  }

  sites
}

// Moves each capital to the middle of the sites that are nearest to it, as in Lloyd's algorithm.
fn centered(capitals: [Vec2; office_count], sites: [Vec2]) -> [Vec2; office_count] {
  var sums = capitals, counts = [1; office_count]
  for site in sites {
    nearest = capitals.find_min_by(capital => (capital - site).length_squared()) else continue
    sums[nearest] += site
    counts[nearest] += 1
  }

  for office, edit sum in sums { sum /= F32(counts[office]) }
  sums
}

// Without this, a narrow neck of land can stay crowded.
fn push_apart(edit capitals: [Vec2; office_count]) {
  for a in 0..office_count {
    for b in 0..a {
      between = capitals[a] - capitals[b]
      push = between.normalize_or_zero() * (max(elbow_room - between.length(), 0) / 2)
      capitals[a] += push
      capitals[b] -= push
    }
  }

  limit = half_extent - 7
  for edit capital in capitals { capital = capital.min(limit).max(-limit) }
}
