// While the player only watches, the diplomats quarrel and make up by themselves. They tear up a
// treaty, mend whatever that strands, and now and then cut a long way short.
import random { Rng }
import ./map/atlas { Atlas }
import ./rules/pairs { Pair }
import ./rules/post { Post }
import ./rules/treaties { Office, Treaty, office_count }

// They sign more when there are fewer treaties than this, and tear more up when there aren't.
const usual_treaties = 26

// Their first act is to tear up `grudge`, which shows what a single treaty can do.
pub type Diplomats { grudge: Pair?, rng: Rng }

pub fn Diplomats.new(seed: Int, grudge: Pair) -> Diplomats {
  Diplomats { grudge, rng: random.stream(seed, 1) }
}

// The next treaty to sign, or to tear up if it's one of strangers.
pub fn Diplomats.propose(edit self, post: Post, atlas: Atlas) -> Treaty? {
  if @grudge.take() is some(pair) and post.treaties.links(pair.from, pair.to) {
    return Treaty { first: pair.from, second: pair.to, role: :stranger }
  }

  if post.routes.stranded_pairs() > 0 { return @remedy(post, atlas) }
  treaties = post.treaties.list()
  if treaties.size < usual_treaties and @rng.chance(0.7) { return @shortcut(post, atlas) }
  Treaty { ..try @rng.choice(treaties), role: :stranger }
}

// An office pays one of the nearest that it can't reach. It's one that pays nobody yet if possible,
// since its customers then get the new routes too.
fn Diplomats.remedy(edit self, post: Post, atlas: Atlas) -> Treaty? {
  stranded = atlas.pairs()
    .filter(pair => post.routes.path(pair.from, pair.to) is none)
    .sorted_by(pair => (pays_anyone(post, pair.from), atlas.timetable[pair.from][pair.to]))
  pair = try @rng.choice(stranded.first_items(3))
  Treaty { first: pair.from, second: pair.to, role: :supplier }
}

fn pays_anyone(post: Post, office: Office) -> Bool {
  for other in 0..office_count {
    if post.treaties.role(office, other) == :supplier { return true }
  }

  false
}

// Looking at only a few neighbors keeps them from always undoing their last quarrel.
fn Diplomats.shortcut(edit self, post: Post, atlas: Atlas) -> Treaty? {
  strangers = atlas.next_door_pairs().filter(pair => not post.treaties.links(pair.from, pair.to))
  pair = try @rng.sample(strangers, 6).max_by(pair => post.routes.length(pair.from, pair.to) else 0)
  Treaty { first: pair.from, second: pair.to, role: :equal }
}
