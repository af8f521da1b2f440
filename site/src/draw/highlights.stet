// The route of the mail that's being followed is marked by a band under its treaties.
import shading { Quad, Rgba, Vec2 }
import ../map/road { Road }
import ../world { World }
import ./inks
import ./shapes { inside, stroke }

const highlight_radius: F32 = 2.2

pub data Highlight { road: Road }

// The sender may still believe in a treaty that's gone, and the band stops there.
pub fn along_route(world: World) -> List<Highlight> {
  var found = List<Highlight>(), at = world.followed.from
  for next in world.followed_path() else [] {
    if not world.post.treaties.links(at, next) { break }
    found.push(Highlight { road: world.atlas.road(at, next) })
    at = next
  }

  found
}

pub fn Highlight.quad(self) -> Quad { @road.quad(highlight_radius + 0.5) }

// A pale band with a fine dark edge, which shows on any country's tint. Its ends are under the
// seals.
pub fn Highlight.color_at(self, place: Vec2, pixel: F32) -> Rgba {
  outline = @road.distance_to(place) - highlight_radius
  inks.rose.mix(inks.claret, stroke(outline + 0.1, 0.2, pixel)).with_alpha(inside(outline, pixel))
}
