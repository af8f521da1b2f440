// The shape of the land. The shader that paints the map and the code that finds what's under the
// pointer both use these functions, so they agree on where a country is.
import shading { Vec2, exp, ln, noise, vec2 }
import ../rules/treaties { Office, office_count }

// Places on the map are measured from its middle, with y running down.
pub const map_size = vec2(182, 138)

const country_radius: F32 = 12.5

// `grain` chooses which part of the endless noise roughens this map.
pub data Land { capitals: [Vec2; office_count], grain: Vec2 }

// `inland` is roughly the distance to the coast, and is negative at sea. `from_border` is roughly
// the distance to the nearest other country.
pub data Ground { country: Office, inland: F32, from_border: F32 }

// Each place belongs to the nearest capital, on a map that has been crumpled a little.
pub fn Land.ground_at(self, at: Vec2) -> Ground {
  crumpled = at + vec2(@roughness(at), @roughness(at + vec2(300, 170))) * 13
  var country: Office = 0, nearest: F32 = 1000, second: F32 = 1000, closeness: F32 = 1e-20
  for office in 0..office_count {
    distance = (crumpled - @capitals[office]).length()
    closeness += exp(-distance / 4)
    second = min(second, max(nearest, distance))
    if distance < nearest { (country, nearest) = (office, distance) }
  }

  // This is a soft minimum of the distances, so the land between two capitals fills in.
  blended = -4 * ln(closeness)
  capes = @roughness(at * 1.5 - vec2(210, 90)) * 11
  Ground { country, inland: country_radius - blended + capes, from_border: (second - nearest) / 2 }
}

pub fn Land.country_at(self, at: Vec2) -> Office? {
  ground = @ground_at(at)
  if ground.inland > 0 { ground.country } else { none }
}

// Noise at four scales, from -0.5 to 0.5. Rotating by a long vector also scales.
pub fn Land.roughness(self, at: Vec2) -> F32 {
  coarse = at * 0.06 + @grain
  noise(coarse) * 0.56
    + noise(coarse.rotate(vec2(1.9, 1.3))) * 0.27
    + noise(coarse.rotate(vec2(2.2, 5.0))) * 0.12
    + noise(coarse.rotate(vec2(-7.0, 11.0))) * 0.05
    - 0.5
}
