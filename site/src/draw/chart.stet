// The map under the mail: hand-tinted countries in an engraved sea.
import graphics { Fragment }
import math { tau }
import shading { Rgb, Rgba, Vec2, abs, direction, exp, floor, fract, noise, random, round, sin }
import shading { smoothstep, sqrt, step, vec2, white }
import ../map/land { Ground, Land }
import ../rules/treaties { office_count }
import ./inks
import ./open_sea
import ./shapes { disc, folded, inside, peak, segment, stroke }

// `pixel` is the width of one pixel, in the map's units. The alpha says which country is here, for
// `shaded`, and is negative at sea.
pub fn color_at(land: Land, fragment: Fragment, pixel: F32) -> Rgba {
  at = fragment.position_2d()
  ground = land.ground_at(at)

  // Dividing by the slope keeps a line along the coast at an even width.
  slope = max(fragment.derivative(_ => ground.inland).length() / pixel, 0.1)
  is_land = ground.inland > 0
  bare = if is_land {
    country(land, at, ground, pixel)
  } else {
    open_sea.ornament(sea(at, ground, slope, pixel), land, at, pixel)
  }

  coast = stroke(ground.inland / slope, 0.27, pixel)
  fibers = 0.955 + noise(at * 4.1) * 0.04 + noise(at * vec2(0.9, 1.7)) * 0.03
  color = bare.mix(inks.sepia, coast * 0.9) * fibers
  color.with_alpha(if is_land { F32(ground.country) } else { -1 })
}

// A country that's cut off loses its tint, and is hatched.
pub fn shaded(painted: Rgba, is_cut_off: [Bool; office_count], at: Vec2, pixel: F32) -> Rgb {
  owner = round(painted.a).to_int_clamped(0, office_count - 1)
  if painted.a < 0 or not is_cut_off[owner] { return painted.rgb() }
  hatching = stroke((fract((at.x + at.y) / 1.6) - 0.5) * 1.13, 0.2, pixel)
  inks.paper * ((painted.r + painted.g + painted.b) / 3 * (1.15 - hatching * 0.5))
}

// The colorist gave each country a pale wash, and a stronger band along its edges.
fn country(land: Land, at: Vec2, ground: Ground, pixel: F32) -> Rgb {
  blotches = land.roughness(at * 2.6)
  band = exp(-min(ground.inland, ground.from_border) / 1.3)
  tint = inks.of(ground.country).map(sqrt) * 0.95 + 0.1
  washed = inks.paper * white.mix(tint, 0.5 + blotches * 0.3 + band * 0.45)
  dashes = step(0.35, noise(at * 2.2))
  border = stroke(ground.from_border, 0.2, pixel) * (0.3 + dashes * 0.5)
  washed.mix(inks.sepia, max(border, scenery(land, at, pixel) * 0.6))
}

const scenery_cell = vec2(3.4, 2.7)

// Each cell of a staggered grid may have a hill or a tree, if that's clear of the coast.
fn scenery(land: Land, at: Vec2, pixel: F32) -> F32 {
  row = floor(at.y / scenery_cell.y)
  column = round(at.x / scenery_cell.x - row * 0.37)
  seed = (row * 211 + column).to_int_clamped(-100_000, 100_000)
  center = vec2(column + row * 0.37 + random(seed) * 0.2 - 0.1, row + 0.5) * scenery_cell
  ground = land.ground_at(center)
  if min(ground.inland, ground.from_border) < 1.6 { return 0 }

  height = land.roughness(center * 1.4 + vec2(77, 31))
  size = 0.75 + random(seed + 7000) * 0.25
  if height > 0.07 { return hill((at - center) / size, pixel / size) }
  if height < -0.12 { tree((at - center) / size, pixel / size) } else { 0 }
}

fn hill(at: Vec2, pixel: F32) -> F32 {
  outline = peak(at + vec2(sin(at.y * 3) * 0.08, 1.1), vec2(3, 4.4))
  hatching = stroke((fract((at.x + at.y * 0.5) / 0.34) - 0.5) * 0.34, 0.13, pixel)
  shade = inside(outline, pixel) * step(at.y * 0.2 + 0.2, at.x) * hatching
  max(stroke(outline, 0.16, pixel), shade) * smoothstep(1, 0.5, at.y)
}

fn tree(at: Vec2, pixel: F32) -> F32 {
  crown = min(disc(at + vec2(0, 0.55), 0.42), disc(vec2(abs(at.x) - 0.3, at.y + 0.1), 0.4))
  trunk = stroke(segment(at, vec2(0, 0.3), vec2(0, 0.9)), 0.16, pixel)
  max(max(stroke(crown, 0.13, pixel), inside(crown, pixel) * 0.3), trunk)
}

// Lines follow the coast, and spread out as they get farther from it.
fn sea(at: Vec2, ground: Ground, slope: F32, pixel: F32) -> Rgb {
  offshore = -ground.inland
  depth = sqrt(offshore + 0.1) * 2.3
  to_line = (fract(depth + 0.5) - 0.5) * sqrt(offshore + 0.1) / 1.15
  waterlines = stroke(to_line / slope, 0.15, pixel) * smoothstep(10, 0, offshore)
  shallows = exp(-offshore / 4) * 0.28 + noise(at * 0.05) * 0.1
  rhumbs = rhumb_lines(at, pixel) * smoothstep(1, 6, offshore) * 0.3
  water = inks.sea.mix(inks.deep_sea, shallows + rhumbs).mix(inks.deep_sea, waterlines * 0.85)
  compass(water, at, pixel)
}

fn rhumb_lines(at: Vec2, pixel: F32) -> F32 { stroke(folded(at, 32).y, 0.11, pixel) }

fn compass(water: Rgb, at: Vec2, pixel: F32) -> Rgb {
  rings = max(stroke(disc(at, 6.4), 0.2, pixel), stroke(disc(at, 5.6), 0.1, pixel))
  var color = water.mix(inks.paper, inside(disc(at, 6.4), pixel) * 0.5).mix(inks.deep_sea, rings)
  color = compass_points(color, folded(at.rotate(direction(tau / 8)), 4), 6, pixel)
  compass_points(color, folded(at, 4), 9.5, pixel)
}

// Each point is lit on one side and dark on the other.
fn compass_points(under: Rgb, at: Vec2, length: F32, pixel: F32) -> Rgb {
  outline = peak(vec2(at.y, length - at.x), vec2(1.5, length))
  face = inks.paper.mix(inks.deep_sea, inside(at.y, pixel))
  under.mix(face, inside(outline, pixel)).mix(inks.deep_sea, stroke(outline, 0.13, pixel))
}
