// One page of the album, and all that happens on it.
import ./map/atlas { Atlas }
import ./map/clearings { Clearing }
import ./map/founding { Founding }
import ./rules/letters { ticks_per_second }
import ./rules/post { Post }
import ./writers { Writers }

// A page runs for this long before it's shown, so that it opens with mail on the move.
const head_start = 15 * ticks_per_second

pub type World {
  pub readonly page: Int,
  pub readonly atlas: Atlas,
  pub readonly clearings: List<Clearing>,
  pub readonly post: Post,
  pub readonly ticks: Int = 0,
  writers: Writers,
}

pub fn World.new(page: Int) -> World {
  Founding { atlas, treaties, .. } = Founding(page)
  var world = World {
    page,
    clearings: clearings.find(atlas),
    atlas,
    post: Post(treaties),
    writers: Writers(page),
  }

  for _ in 0..head_start { world.step() }
  world
}

// Moves the world on by one tick.
pub fn World.step(edit self) {
  @ticks += 1
  @writers.step(edit @post, @atlas)
  _ = @post.step(@atlas.timetable)
}

// The time for animations. It starts again each hour, since an F32 has few digits.
pub fn World.seconds(self) -> F32 { F32(@ticks % (3600 * ticks_per_second)) / ticks_per_second }
