// A new page of the album: a map, and first treaties under which all mail gets through.
import random { Rng }
import ../rules/pairs { Pair }
import ../rules/routes { Routes }
import ../rules/treaties { Treaties, office_count }
import ./atlas { Atlas }

// A page is only worth showing if it has a detour of at least this many treaties.
const least_detour = 9
const spare_treaties = 7

// `shortcut` joins two next-door equals, whose mail would go around the world without it.
pub data Founding { atlas: Atlas, treaties: Treaties, shortcut: Pair }

// How many payers' treaties each office is from the two great powers, if it has joined yet.
type Depths = [Int?; office_count]

pub fn Founding.new(page: Int) -> Founding {
  var rng = random.new(page)
  loop {
    if attempt(edit rng) is some(founding) { return founding }
  }
}

fn attempt(edit rng: Rng) -> Founding? {
  atlas = Atlas.invent(edit rng)
  var pairs = atlas.next_door_pairs(), treaties = Treaties()
  rng.shuffle(edit pairs)
  depths = grow_empires(pairs, edit treaties)
  add_spares(pairs, depths, edit treaties)

  routes = Routes.settled(treaties)
  if routes.stranded_pairs() > 0 { return none }
  shortcut = try pairs.max_by(pair => routes.length(pair.from, pair.to) else 0)
  if (try routes.length(shortcut.from, shortcut.to)) < least_detour { return none }
  treaties.set(shortcut.from, shortcut.to, :equal)
  Founding { atlas, treaties, shortcut }
}

// Two great powers begin as equals. Their neighbors pay them, and are paid by their own neighbors
// in turn, until the two chains of payers meet on the far side of the sea.
fn grow_empires(pairs: [Pair], edit treaties: Treaties) -> Depths {
  var depths: Depths = [none; office_count]
  powers = pairs.first() else return depths
  treaties.set(powers.from, powers.to, :equal)
  (depths[powers.from], depths[powers.to]) = (0, 0)
  for depth in 0..office_count {
    for pair in pairs {
      if depths[pair.from] is none and depths[pair.to] == depth {
        treaties.set(pair.from, pair.to, :supplier)
        depths[pair.from] = depth + 1
      }
    }
  }

  depths
}

// These give some mail a second way to go. Each closes only a small loop, so the far side of the
// sea stays unbridged.
fn add_spares(pairs: [Pair], depths: Depths, edit treaties: Treaties) {
  routes = Routes.settled(treaties)
  var added = 0
  for pair in pairs {
    (some(depth), some(other_depth)) = (depths[pair.from], depths[pair.to]) else continue
    is_near = routes.length(pair.from, pair.to) is some(2..=4)
    if added == spare_treaties or not is_near or depth < other_depth { continue }
    if treaties.links(pair.from, pair.to) { continue }
    treaties.set(pair.from, pair.to, if depth == other_depth { :equal } else { :supplier })
    added += 1
  }
}
