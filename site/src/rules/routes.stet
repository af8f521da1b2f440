// How offices learn their routes. No office sees the map. In each round of news, it hears what its
// neighbors are willing to tell it, and keeps the offer that suits it best.
import ./settling { agree_below, follows, is_settled, most_rounds }
import ./treaties { Office, Treaties, office_count, will_carry }

// The offices that a letter will visit, ending with its addressee's. An office's path to itself is
// empty.
pub type Path = List<Office>

// Each office's path to each addressee, if it knows of one. After a treaty changes, these are out
// of date until the news has spread.
pub type Routes { paths: List<List<Path?>> } where paths.size == office_count
  claim every row in @paths { row.size == office_count }

  // Even a route that's out of date ends at its addressee, and calls at no office twice.
  claim every office: Office {
    every addressee: Office {
      if @paths[office][addressee] is some(path) { leads(office, path, addressee) }
    }
  }
  claim every office: Office { @paths[office][office] is not none }

spec fn leads(office: Office, path: [Office], addressee: Office) -> Bool {
  (path.last() else office) == addressee
    and not path.has(office)
    and path.all_distinct(stop => stop)
    and path.size < office_count
}

// At first, an office knows only the way to itself.
pub fn Routes.new() -> Routes {
  Routes {
    paths: table_of((office, addressee) => if office == addressee { some(Path()) } else { none }),
  }
}

fn table_of(path: pure fn(Office, Office) -> Path?) -> List<List<Path?>> {
  List.filled_by(office_count, office => {
    List.filled_by(office_count, addressee => path(office, addressee))
  })
}

pub fn Routes.path(self, office: Office, addressee: Office) -> read Path? {
  @paths[office][addressee]
}

pub fn Routes.next_stop(self, office: Office, addressee: Office) -> Office? {
  claim if @path(office, addressee) is some(path) and path.size > 0 {
    result == path[0]
  } else {
    result is none
  }

  (try @path(office, addressee)).first()
}

// How many treaties the route crosses.
pub fn Routes.length(self, office: Office, addressee: Office) -> Size? {
  @path(office, addressee)?.size
}

// Whether `teller` tells `listener` about its route to `addressee`.
pub fn Routes.tells(
  self,
  treaties: Treaties,
  teller: Office,
  listener: Office,
  addressee: Office,
) -> Bool {
  // It tells every neighbor the way to itself. It tells of any other route just if a customer would
  // be on one side of it.
  claim result
    == (treaties.links(teller, listener) and match @next_stop(teller, addressee) {
      some(next) => treaties.links(teller, next)
        and (treaties.role(teller, listener) == :customer
          or treaties.role(teller, next) == :customer)
      none => @path(teller, addressee) is not none
    })

  path = @path(teller, addressee) else return false
  next = path.first() else return treaties.links(teller, listener)
  will_carry(treaties.role(teller, listener), treaties.role(teller, next))
}

// How many treaties the office's route would cross if it took this neighbor's offer. It's none if
// there's no offer, or if that would come back through the office.
fn Routes.offered_length(
  self,
  treaties: Treaties,
  office: Office,
  neighbor: Office,
  addressee: Office,
) -> Size? {
  if not @tells(treaties, neighbor, office, addressee) { return none }
  onward = try @path(neighbor, addressee)
  if onward.has(office) { return none }
  1 + onward.size  // The first treaty is the one with the neighbor.
}

// Whether a neighbor offers the office a way that's shorter than its route.
pub fn Routes.has_shorter_offer(
  self,
  treaties: Treaties,
  office: Office,
  addressee: Office,
) -> Bool {
  own = @length(office, addressee) else return false
  for neighbor in 0..office_count {
    if @offered_length(treaties, office, neighbor, addressee) is some(length) and length < own {
      return true
    }
  }

  false
}

// A customer's offer is best, then an equal's, and then a supplier's. Length only settles a tie.
// No offer's path is built here, since that's slow on a crowded map.
fn Routes.best_neighbor(self, treaties: Treaties, office: Office, addressee: Office) -> Office? {
  claim @is_best_below(office_count, result, treaties, office, addressee)

  var best: Office? = none, best_rank = 0, best_length = 0
  for neighbor in 0..office_count {
    invariant @is_best_below(neighbor, best, treaties, office, addressee)
    invariant if best is some(leader) {
      treaties.role(office, leader).rank == best_rank
        and @offered_length(treaties, office, leader, addressee) == best_length
    }

    length = @offered_length(treaties, office, neighbor, addressee) else continue
    rank = treaties.role(office, neighbor).rank
    if best is none or rank < best_rank or (rank == best_rank and length < best_length) {
      (best, best_rank, best_length) = (neighbor, rank, length)
    }
  }

  best
}

// Whether this neighbor makes the best offer of those below `end`, and is the lowest-numbered of
// any that tie. It's none just if none of them makes an offer.
spec fn Routes.is_best_below(
  self,
  end: Int,
  best: Office?,
  treaties: Treaties,
  office: Office,
  addressee: Office,
) -> Bool {
  leader = best else return every rival: Office {
    rival >= end or @offered_length(treaties, office, rival, addressee) is none
  }

  own = @offered_length(treaties, office, leader, addressee) else return false
  leader < end and every rival: Office {
    if rival < end and @offered_length(treaties, office, rival, addressee) is some(length) {
      (treaties.role(office, leader).rank, own, leader)
        <= (treaties.role(office, rival).rank, length, rival)
    }
  }
}

pub fn Routes.choose(self, treaties: Treaties, office: Office, addressee: Office) -> Path? {
  // An office uses only a route that a neighbor has told it of.
  claim if office != addressee and result is some(path) {
    path.size > 0
      and @tells(treaties, path[0], office, addressee)
      and @path(path[0], addressee) == path[1..].list()
  }

  // It has a route if it's told of any that doesn't loop, and none of those is one that it prefers.
  claim every via: Office {
    if office != addressee
        and @tells(treaties, via, office, addressee)
        and @path(via, addressee) is some(offered)
        and not offered.has(office) {
      result is some(path)
        and treaties.role(office, path[0]).rank <= treaties.role(office, via).rank
        and (treaties.role(office, path[0]) != treaties.role(office, via)
          or path.size <= offered.size + 1)
    }
  }

  // Of two that are just as good, it takes the lower-numbered neighbor's.
  claim every via: Office {
    if office != addressee
        and @tells(treaties, via, office, addressee)
        and @path(via, addressee) is some(offered)
        and not offered.has(office)
        and result is some(path)
        and treaties.role(office, path[0]) == treaties.role(office, via)
        and path.size == offered.size + 1 {
      path[0] <= via
    }
  }

  claim if result is some(path) { leads(office, path, addressee) } else { office != addressee }
  claim never panics
  claim terminates

  if office == addressee { return Path() }
  best = try @best_neighbor(treaties, office, addressee)
  var path: Path = [best]
  path.extend(try @path(best, addressee))
  proof pigeonhole_in_range(path + [office], stop => stop, 0, office_count)
  path
}

// What every office knows after one more round of news.
pub fn Routes.after_news(self, treaties: Treaties) -> Routes {
  claim every office: Office {
    every addressee: Office {
      result.path(office, addressee) == @choose(treaties, office, addressee)
    }
  }

  Routes { paths: table_of((office, addressee) => @choose(treaties, office, addressee)) }
}

// The routes that these treaties come to, once there's no more news.
pub fn Routes.settled(treaties: Treaties) -> Routes {
  claim is_settled(result, treaties)
  claim terminates

  var routes = Routes(), next = routes.after_news(treaties)
  for round in 0..most_rounds {
    invariant follows(next, routes, treaties) and agree_below(round, routes, next, treaties)

    if next == routes { return routes }
    later = next.after_news(treaties)
    proof settling.a_round_fixes_a_grade(round, routes, next, next, later, treaties)
    (routes, next) = (next, later)
  }

  // No route is of a grade that's still to be fixed, so another round would change nothing.
  proof settling.every_grade_is_fixed(routes, next, treaties)
  routes
}

// How many treaties the longest route of all crosses.
pub fn Routes.longest(self) -> Size {
  claim every a: Office {
    every b: Office { (@length(a, b) else 0) <= result }
  }

  claim result == 0 or any a: Office {
    any b: Office { @length(a, b) == result }
  }

  @paths.flat_map(row => row.map(path => path?.size else 0)).max() else 0
}

// How many senders and addressees, taken in pairs, have no route from the one to the other.
pub fn Routes.stranded_pairs(self) -> Int {
  claim (result == 0) == every a: Office {
    every b: Office { @path(a, b) is not none }
  }

  @paths.sum(row => row.count(path => path is none))
}

// How many routes have been gained, lost or altered.
pub fn Routes.changes_since(self, earlier: Routes) -> Size {
  claim (result == 0) == (self == earlier)

  changes = List.filled_by(office_count, office => {
    List.filled_by(
      office_count,
      addressee => @path(office, addressee) != earlier.path(office, addressee),
    )
  })

  changes.sum(row => row.count(is_changed => is_changed))
}

// Once the news has stopped, a route leads to its addressee along treaties that are in force, and
// every office on the way has a customer on one side.
pub proof fn settled_routes_are_sound(
  routes: Routes,
  treaties: Treaties,
  sender: Office,
  addressee: Office,
  path: Path,
) {
  require every a: Office {
    every b: Office { routes.path(a, b) == routes.choose(treaties, a, b) }
  }

  require routes.path(sender, addressee) == path
  claim (path.last() else sender) == addressee
  claim if path.size > 0 { treaties.links(sender, path[0]) }
  claim every i in 1..path.size {
    treaties.links(path[i - 1], path[i])
      and (treaties.role(path[i - 1], if i == 1 { sender } else { path[i - 2] }) == :customer
        or treaties.role(path[i - 1], path[i]) == :customer)
  }

  decreases path.size

  if path.size > 0 and routes.path(path[0], addressee) is some(rest) {
    settled_routes_are_sound(routes, treaties, path[0], addressee, rest)
  }
}
