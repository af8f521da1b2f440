// An offer in a route book is traced by a string of beads, which lies over the stamps. The followed
// route's band is unbroken, and lies under them.
import shading { Quad, Rgba, Vec2, clamp, round, vec2 }
import ../map/atlas { Atlas }
import ../map/road { Road }
import ../rules/treaties { Office }
import ./inks
import ./shapes { disc, inside }

const bead_radius: F32 = 1
const bead_spacing: F32 = 3.2

pub data Trace { road: Road }

// It shows what the office was told, so it may cross a treaty that's gone.
pub fn along(from: Office, path: [Office], atlas: Atlas) -> List<Trace> {
  List.filled_by(path.size, i => Trace {
    road: atlas.road(if i == 0 { from } else { path[i - 1] }, path[i]),
  })
}

pub fn Trace.quad(self) -> Quad { @road.quad(bead_radius + 1) }

// The beads creep toward the addressee, and are edged in white. The color is premultiplied.
pub fn Trace.color_at(self, place: Vec2, time: F32, pixel: F32) -> Rgba {
  (at, crept) = (@road.locate(place), time * 4)
  bead = round((at.x - crept) / bead_spacing) * bead_spacing + crept
  outline = disc(at - vec2(clamp(bead, 0, @road.length()), 0), bead_radius)
  inks.stamp_paper.mix(inks.violet, inside(outline, pixel)).opaque() * inside(outline - 0.3, pixel)
}
