// One page of the album, and all that happens on it.
import ./diplomats { Diplomats }
import ./leaf { Leaf }
import ./map/atlas { Atlas }
import ./map/clearings { Clearing }
import ./map/founding { Founding }
import ./marks { Event, Mark }
import ./rules/letters { ticks_per_second }
import ./rules/news { Affairs, Notice, ticks_per_round }
import ./rules/pairs { Pair }
import ./rules/post { Post }
import ./rules/reasons { Reason }
import ./rules/routes { Path }
import ./rules/settling
import ./rules/treaties { Office, Treaties, Treaty }
import ./writers { Writers }

// A page runs for this long before it's shown, so that it opens with mail on the move.
const head_start = 15 * ticks_per_second

// The diplomats wait this long after each change, so that its effects can be seen.
const diplomatic_pause = 18 * ticks_per_second

// What the news has just done: set out from a change of treaties, or changed some routes.
pub type Bulletin = sets_out | round(number: Int, changed: Int)

// `latest` is the last treaty that was signed or torn up, `changed_at` is the tick when, and
// `rounds` counts the rounds of news since. A `bulletin` lasts until the next tick.
pub type World {
  pub readonly page: Int,
  pub readonly is_reopened: Bool,
  pub readonly atlas: Atlas,
  pub readonly clearings: List<Clearing>,
  pub readonly post: Post,
  pub readonly first_treaties: Treaties,
  pub readonly shortcut: Pair,
  pub followed: Pair,
  pub readonly ticks: Int = 0,
  pub readonly marks: List<Mark> = [],
  pub readonly latest: Event? = none,
  pub readonly rounds: Int = 0,
  pub readonly bulletin: Bulletin? = none,
  pub has_diplomats: Bool,
  changed_at: Int = head_start,
  diplomats: Diplomats,
  writers: Writers,
  heard: Affairs,           // The last round of news told of this.
  next_round: Int? = none,  // This is the tick when the news that's on its way will arrive.
}
  // The news stops only when the routes have settled, and until then a round is never far off.
  claim match @next_round {
    some(due) => due <= @ticks + 27
    none => settling.is_settled(@post.routes, @post.treaties)
  }

  // The offices' routes are what they made of the last round's news.
  claim settling.follows(@post.routes, @heard.routes, @heard.treaties)

  // Letters are posted only during a tick.
  claim every method except [step] { @post.posted == old @post.posted }

// `left` is how the player left this page, if they've ever changed it.
pub fn World.new(page: Int, left: Leaf? = none) -> World {
  claim result.page == page and result.has_diplomats == (left is none)

  // A reopened page has just the treaties that were left, and the routes that they settle on.
  claim if left is some(leaf) {
    identical(result.post.treaties, leaf.treaties())
      and result.followed == leaf.followed
      and result.is_settled()
      and settling.is_settled(result.post.routes, leaf.treaties())
  }

  Founding { atlas, treaties, shortcut } = Founding(page)
  post = Post(left?.treaties() else treaties)
  var world = World {
    page,
    is_reopened: left is not none,
    clearings: clearings.find(atlas),
    atlas,
    heard: Affairs { treaties: post.treaties, routes: post.routes },
    post,
    first_treaties: treaties,
    shortcut,
    followed: left?.followed else shortcut,
    has_diplomats: left is none,
    diplomats: Diplomats(page, shortcut),
    writers: Writers(page),
  }

  for _ in 0..head_start { world.step() }
  world
}

// Moves the world on by one tick.
pub fn World.step(edit self) {
  claim @ticks == old @ticks + 1

  // The routes change by one round of news when that's due, and at no other time.
  claim if old @next_round is some(due) and due <= @ticks {
    settling.follows(@post.routes, old @post.routes, @post.treaties)
  } else {
    identical(@post.routes, old @post.routes)
      and (old @next_round is none or @next_round == old @next_round)
  }

  // A round tells of the routes as they were, and nothing else changes what has been heard.
  claim if old @next_round is some(due) and due <= @ticks {
    identical(@heard.routes, old @post.routes) and identical(@heard.treaties, @post.treaties)
  } else {
    identical(@heard, old @heard)
  }

  // A round that brings nothing new is the last, and the page then says so until a treaty changes.
  claim if old @next_round is some(due)
      and due <= @ticks
      and settling.is_settled(old @post.routes, @post.treaties) {
    @next_round is none and @is_settled()
  }

  claim if old @is_settled() and not old @has_diplomats { @is_settled() }

  // Without the diplomats, the treaties and the followed mail stay as the player left them. They
  // never let themselves back in.
  claim @has_diplomats == old @has_diplomats
  claim if not old @has_diplomats {
    identical(@post.treaties, old @post.treaties) and @followed == old @followed
  }

  // Every letter moves on, under the treaties and routes of this tick.
  claim every letter in old @post.letters {
    moved = letter.under(@post.treaties).advance(@post.treaties, @post.routes, @atlas.timetable)
    moved.stage == :delivered or @post.letters.has(moved)
  }

  // The writers have one turn each, and nobody else posts anything.
  claim Writers.step.calls.size == 1 and writers.keep_up.calls.size == 1
  claim never uses Post.send except [Writers.step, writers.keep_up]

  // So no letter is posted while 6 like it are held, or 24 if it's of the followed mail.
  claim every pair: Pair {
    if writers.has_posted(old @post, @post, pair) {
      writers.held(old @post, pair) < if pair == @followed { 24 } else { 6 }
    }
  }

  // There's a bulletin just if a treaty or a route has changed, and it counts the routes that have.
  claim @bulletin
    == if @post.routes != old @post.routes {
      some(Bulletin.round(@rounds, @post.routes.changes_since(old @post.routes)))
    } else if @post.treaties != old @post.treaties {
      some(Bulletin.sets_out)
    } else {
      none
    }

  // Rounds are counted from the latest change of treaties.
  claim @rounds
    == (if @post.treaties == old @post.treaties { old @rounds } else { 0 })
      + (if old @next_round is some(due) and due <= @ticks { 1 } else { 0 })

  @ticks += 1
  @bulletin = none
  marks.grow_older(edit @marks, _ => true)
  if @has_diplomats and @ticks >= @changed_at + diplomatic_pause { @negotiate() }
  if @next_round is some(due) and due <= @ticks { @spread_news() }
  @writers.step(edit @post, @atlas)
  writers.keep_up(edit @post, @followed, @ticks)
  for letter in @post.step(@atlas.timetable) {
    @marks.push(Mark { event: :delivered(letter.envelope) })
  }
}

// Puts these treaties in force.
pub fn World.adopt(edit self, take treaties: Treaties) {
  claim identical(@post.treaties, treaties) and identical(@post.routes, old @post.routes)
  claim @post.letters == (old @post.letters).map(letter => letter.under(treaties))
  claim @has_diplomats == old @has_diplomats and identical(@heard, old @heard)

  // The news sets out, and a round that's on its way already is neither dropped nor put off.
  claim @ticks == old @ticks and @next_round == (old @next_round else @ticks + ticks_per_round)

  claim (@bulletin, @rounds)
    == if treaties == old @post.treaties {
      (old @bulletin, old @rounds)
    } else {
      (some(Bulletin.sets_out), 0)
    }

  if treaties != @post.treaties { (@bulletin, @rounds) = (:sets_out, 0) }
  (before, after) = (@post.treaties.list(), treaties.list())
  for treaty in before {
    if not after.has(treaty) { @report(:torn(treaty), treaty) }
  }

  for treaty in after {
    if not before.has(treaty) { @report(:signed(treaty), treaty) }
  }

  known = @affairs()
  @post.set_treaties(treaties)
  if @next_round is none { @next_round = @ticks + ticks_per_round }
  @mark_notices(known)
}

// The mail that's most likely to change is the customer's, so that's what is followed next.
fn World.report(edit self, event: Event, treaty: Treaty) {
  @marks.push(Mark { event })
  (@latest, @changed_at) = (event, @ticks)
  Treaty { first, second, .. } = treaty.from_customer()
  if not @followed.joins(first, second) { @followed = Pair { from: first, to: second } }
}

fn World.negotiate(edit self) {
  claim @ticks == old @ticks and identical(@post.routes, old @post.routes)
  claim identical(@heard, old @heard)
  claim if old @next_round is none {
    @next_round is none or @next_round == @ticks + ticks_per_round
  } else {
    @next_round == old @next_round
  }

  claim @post.letters == (old @post.letters).map(letter => letter.under(@post.treaties))
  claim if @post.treaties == old @post.treaties {
    @bulletin == old @bulletin and @rounds == old @rounds
  } else {
    @bulletin == :sets_out and @rounds == 0
  }

  @changed_at = @ticks
  if @diplomats.propose(@post, @atlas) is some(treaty) { @adopt(@post.treaties.amended(treaty)) }
}

fn World.spread_news(edit self) {
  claim @ticks == old @ticks and @followed == old @followed
  claim identical(@post.treaties, old @post.treaties) and @post.letters == old @post.letters
  claim settling.follows(@post.routes, old @post.routes, @post.treaties)
  claim if settling.is_settled(old @post.routes, @post.treaties) { @next_round is none }
  claim @rounds == old @rounds + 1 and identical(@heard, old @affairs())
  claim if @post.routes == old @post.routes {
    @bulletin == old @bulletin
  } else {
    @bulletin == :round(@rounds, @post.routes.changes_since(old @post.routes))
  }

  known = @affairs()
  @post.spread_news()
  @heard = known
  @mark_notices(known)
  @rounds += 1
  changed = @post.routes.changes_since(known.routes)
  if changed > 0 { @bulletin = :round(@rounds, changed) }
  @next_round = if changed == 0 { none } else { @ticks + ticks_per_round }
}

// Lets the ribbons that are being drawn or torn go on for a tick, while all else stands still.
pub fn World.finish_ribbons(edit self) {
  claim identical(self, World { ..old self, marks: @marks })

  marks.grow_older(edit @marks, event => event is :signed(_) | :torn(_))
}

fn World.affairs(self) -> Affairs { Affairs { treaties: @post.treaties, routes: @post.routes } }

// The notices that set out now are what the offices will act on in the next round.
fn World.mark_notices(edit self, known: Affairs) {
  for notice in news.notices(known, @affairs()) { @marks.push(Mark { event: :notice(notice) }) }
}

// Who will tell whom something new in the next round. The marks can't say, since they outlast a
// treaty that's torn up under them, and a round that was already on its way when they set out.
pub fn World.notices_to_come(self) -> List<Notice> {
  claim news.are_notices(result, @heard, @affairs())

  // The next round changes no route of an office that has its old treaties and no news coming.
  claim every office: Office {
    every addressee: Office {
      if news.is_left_alone(office, result, @heard, @affairs()) {
        @post.routes.choose(@post.treaties, office, addressee)
          == @post.routes.path(office, addressee)
      }
    }
  }

  found = news.notices(@heard, @affairs())
  prove every office: Office {
    every addressee: Office {
      if news.is_left_alone(office, found, @heard, @affairs()) {
        @post.routes.choose(@post.treaties, office, addressee)
          == @post.routes.path(office, addressee)
      }
    }
  } by {
    news.no_surprises(found, @heard, @affairs(), office, addressee)
  }

  found
}

// This runs from 0 at the latest round or change of treaties to 1 at the next round.
pub fn World.news_progress(self) -> F32 {
  due = @next_round else return 0
  since = max(@changed_at, due - ticks_per_round)
  F32(@ticks - since) / F32(due - since)
}

// Whether every office has heard all that it's going to.
pub fn World.is_settled(self) -> Bool {
  claim if result { settling.is_settled(@post.routes, @post.treaties) }

  @next_round is none
}

pub fn World.followed_path(self) -> Path? { @post.routes.path(@followed.from, @followed.to) }

// Why the followed mail goes the way it does. That's only known once the news has settled.
pub fn World.followed_reason(self) -> Reason? {
  if not @is_settled() { return none }
  reasons.explain(@post.treaties, @post.routes, @followed.from, @followed.to)
}

// The time for animations. It starts again each hour, since an F32 has few digits.
pub fn World.seconds(self) -> F32 { F32(@ticks % (3600 * ticks_per_second)) / ticks_per_second }
