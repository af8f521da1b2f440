// What the engraver put where there was nothing to map: waves, and now and then a ship.
import shading { Rgb, Vec2, abs, floor, random, round, sin, smoothstep, vec2 }
import ../map/land { Land, map_size }
import ./inks
import ./shapes { box, disc, inside, peak, segment, stroke }

const cell = vec2(15, 11)

// Each cell of a staggered grid has one ornament, if it's far from the coast and the compass.
pub fn ornament(water: Rgb, land: Land, place: Vec2, pixel: F32) -> Rgb {
  row = floor(place.y / cell.y)
  column = round(place.x / cell.x - row * 0.5)
  seed = (row * 97 + column + floor(land.grain.x) * 300).to_int_clamped(-100_000, 100_000)
  center = vec2(column + row * 0.5 + random(seed) * 0.3 - 0.15, row + 0.5) * cell
  if land.ground_at(center).inland > -8 or center.length() < 17 { return water }

  (at, luck) = (place - center, random(seed + 5000))
  is_in_view = (center.abs() / (map_size / 2 - 5)).max_abs_component() < 1
  if luck > 0.8 and is_in_view {
    return ship(water, if luck > 0.9 { at } else { vec2(-at.x, at.y) }, pixel)
  }

  if luck < 0.3 { return water }
  water.mix(inks.deep_sea, max(wave(at, 3, pixel), wave(at - vec2(1.2, 1.3), 2, pixel)) * 0.7)
}

fn wave(at: Vec2, reach: F32, pixel: F32) -> F32 {
  stroke(at.y - abs(sin(at.x * 2)) * 0.5, 0.18, pixel) * smoothstep(reach, reach - 1, abs(at.x))
}

fn ship(water: Rgb, at: Vec2, pixel: F32) -> Rgb {
  hull = max(max(disc(at + vec2(0, 1.6), 4.6), 1.7 - at.x * at.x * 0.06 - at.y), at.y - 2.8)
  masts = segment(vec2(abs(at.x + 0.3) - 1.2, at.y), vec2(0, -3.8), vec2(0, 2))
  rigging = max(stroke(masts, 0.18, pixel), inside(hull, pixel))
  sails = min(
    min(sail(at - vec2(0.9, -0.2)), sail(at + vec2(1.5, 0.2))),
    peak(at - vec2(3, -1.6), vec2(0.7, 2.4)),
  )
  water
    .mix(inks.deep_sea, max(rigging, wave(at - vec2(0, 2.9), 4.5, pixel)))
    .mix(inks.paper, inside(sails, pixel) * 0.8)
    .mix(inks.deep_sea, stroke(sails, 0.15, pixel))
}

// A course and a topsail, which the wind fills toward the bow.
fn sail(at: Vec2) -> F32 {
  (low, high) = (at - vec2(0, 0.3), at + vec2(0, 1.9))
  min(
    box(vec2(low.x + low.y * low.y * 0.3 - 0.2, low.y), vec2(0.95, 1)),
    box(vec2(high.x + high.y * high.y * 0.4 - 0.15, high.y), vec2(0.7, 0.85)),
  )
}
