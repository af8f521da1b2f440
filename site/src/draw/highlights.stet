// The route of the mail that's being followed is marked by a band under its treaties.
import shading { Quad, Rgba, Vec2, fract }
import ../map/road { Road }
import ../world { World }
import ./inks
import ./shapes { inside, stroke }

const highlight_radius: F32 = 4.7

pub data Highlight { road: Road }

// The sender may still believe in a treaty that's gone, and the band stops there.
pub fn along_route(world: World) -> List<Highlight> {
  var found = List<Highlight>(), at = world.followed.from
  for next in world.followed_path() else [] {
    if not world.post.treaties.links(at, next) { break }
    found.push(Highlight { road: world.atlas.road(at, next) })
    at = next
  }

  found
}

pub fn Highlight.quad(self) -> Quad { @road.quad(highlight_radius + 0.5) }

// A dark band, so that the stamps stand out on it, with a pale stitch down each side. Its ends are
// round, so those of a route join up.
pub fn Highlight.color_at(self, place: Vec2, time: F32, pixel: F32) -> Rgba {
  (outline, along) = (@road.distance_to(place) - highlight_radius, @road.locate(place).x)
  is_between_seals = highlight_radius / 2 < along < @road.length() - highlight_radius / 2
  is_stitch = is_between_seals and fract((along - time * 5) / 1.6) < 0.6
  stitch = if is_stitch { stroke(outline + 0.45, 0.14, pixel) } else { 0 }
  inks.claret.mix(inks.gold, stitch).with_alpha(inside(outline, pixel))
}
