// One page of the album, and all that happens on it.
import ./map/atlas { Atlas, Pair }
import ./map/clearings { Clearing }
import ./map/founding { Founding }
import ./marks { Mark, ticks_per_round }
import ./rules/letters { ticks_per_second }
import ./rules/news { Affairs }
import ./rules/post { Post }
import ./rules/routes { Path }
import ./rules/treaties { Treaties }
import ./writers { Writers }

// A page runs for this long before it's shown, so that it opens with mail on the move.
const head_start = 15 * ticks_per_second

pub type World {
  pub readonly page: Int,
  pub readonly atlas: Atlas,
  pub readonly clearings: List<Clearing>,
  pub readonly post: Post,
  pub followed: Pair,
  pub readonly ticks: Int = 0,
  pub readonly marks: List<Mark> = [],
  writers: Writers,
  next_round: Int? = none,  // This is the tick when the news that's on its way will arrive.
}

pub fn World.new(page: Int) -> World {
  Founding { atlas, treaties, shortcut } = Founding(page)
  var world = World {
    page,
    clearings: clearings.find(atlas),
    atlas,
    post: Post(treaties),
    followed: shortcut,
    writers: Writers(page),
  }

  for _ in 0..head_start { world.step() }
  world
}

// Moves the world on by one tick.
pub fn World.step(edit self) {
  @ticks += 1
  marks.grow_older(edit @marks)
  if @next_round == @ticks { @spread_news() }
  @writers.step(edit @post, @atlas)
  writers.keep_up(edit @post, @followed, @ticks)
  for letter in @post.step(@atlas.timetable) {
    @marks.push(Mark { event: :delivered(letter.envelope) })
  }
}

// Puts these treaties in force.
pub fn World.adopt(edit self, take treaties: Treaties) {
  (before, after) = (@post.treaties.list(), treaties.list())
  for treaty in before {
    if not after.has(treaty) { @marks.push(Mark { event: :torn(treaty) }) }
  }

  for treaty in after {
    if not before.has(treaty) { @marks.push(Mark { event: :signed(treaty) }) }
  }

  known = @affairs()
  @post.set_treaties(treaties)
  @announce(known)
  if @next_round is none { @next_round = @ticks + ticks_per_round }
}

fn World.spread_news(edit self) {
  known = @affairs()
  @post.spread_news()
  @announce(known)
  @next_round = if @post.routes == known.routes { none } else { @ticks + ticks_per_round }
}

fn World.affairs(self) -> Affairs { Affairs { treaties: @post.treaties, routes: @post.routes } }

// The notices that set out now are what the offices will act on in the next round.
fn World.announce(edit self, known: Affairs) {
  for notice in news.notices(known, @affairs()) { @marks.push(Mark { event: :told(notice) }) }
}

// Whether every office has heard all that it's going to.
pub fn World.is_settled(self) -> Bool { @next_round is none }

pub fn World.followed_path(self) -> Path? { @post.routes.path(@followed.from, @followed.to) }

// The time for animations. It starts again each hour, since an F32 has few digits.
pub fn World.seconds(self) -> F32 { F32(@ticks % (3600 * ticks_per_second)) / ticks_per_second }
