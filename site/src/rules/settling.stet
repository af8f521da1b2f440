// Why the news always settles, even if offices pay each other in a circle. A route is worse for the
// office that's told of it than for the one that tells. So the best routes stop changing first, and
// each round fixes those that are one grade worse.
import ./routes { Routes }
import ./treaties { Office, Treaties, office_count }

// A route goes through one of three kinds of neighbor, and crosses fewer than twenty treaties.
pub const most_rounds = 3 * office_count

// An office prefers a route of a lower grade.
spec fn grade(treaties: Treaties, office: Office, path: [Office]) -> Int {
  if path.size == 0 {
    0
  } else {
    treaties.role(office, path[0]).rank * office_count + path.size
  }
}

// Whether each of the routes that's below this grade is among the others too.
spec fn kept_below(bound: Int, routes: Routes, others: Routes, treaties: Treaties) -> Bool {
  every office: Office {
    every addressee: Office {
      if routes.path(office, addressee) is some(path) and grade(treaties, office, path) < bound {
        others.path(office, addressee) == path
      }
    }
  }
}

pub spec fn agree_below(bound: Int, a: Routes, b: Routes, treaties: Treaties) -> Bool {
  kept_below(bound, a, b, treaties) and kept_below(bound, b, a, treaties)
}

// Whether `later` is what the offices know a round after `earlier`.
pub spec fn follows(later: Routes, earlier: Routes, treaties: Treaties) -> Bool {
  every office: Office {
    every addressee: Office {
      later.path(office, addressee) == earlier.choose(treaties, office, addressee)
    }
  }
}

pub spec fn is_settled(routes: Routes, treaties: Treaties) -> Bool {
  follows(routes, routes, treaties)
}

// An office that has a route of at most this grade takes the same one, whichever of the two it
// hears.
proof fn same_choice(
  bound: Int,
  a: Routes,
  b: Routes,
  treaties: Treaties,
  office: Office,
  addressee: Office,
) {
  require agree_below(bound, a, b, treaties)
  claim if a.choose(treaties, office, addressee) is some(path)
      and grade(treaties, office, path) <= bound {
    b.choose(treaties, office, addressee) == path
  }

  if office != addressee
      and a.choose(treaties, office, addressee) is some(path)
      and grade(treaties, office, path) <= bound {
    // The route that it was told of is of a lower grade, so it's on offer in both.
    prove a.path(path[0], addressee) is some(rest) and grade(treaties, path[0], rest) < bound
    prove b.tells(treaties, path[0], office, addressee)

    // So is any that it likes as well, and ties are broken the same way.
    if b.choose(treaties, office, addressee) is some(rival) {
      prove b.path(rival[0], addressee) is some(rest) and grade(treaties, rival[0], rest) < bound
    }
  }
}

// If two sets of routes agree below some grade, a round later they agree on that grade too.
pub proof fn a_round_fixes_a_grade(
  bound: Int,
  a: Routes,
  b: Routes,
  after_a: Routes,
  after_b: Routes,
  treaties: Treaties,
) {
  require 0 <= bound < most_rounds and agree_below(bound, a, b, treaties)
  require follows(after_a, a, treaties) and follows(after_b, b, treaties)
  claim agree_below(bound + 1, after_a, after_b, treaties)

  prove every office: Office {
    every addressee: Office {
      if after_a.path(office, addressee) is some(path) and grade(treaties, office, path) <= bound {
        after_b.path(office, addressee) == path
      }
    }
  } by {
    same_choice(bound, a, b, treaties, office, addressee)
  }

  prove every office: Office {
    every addressee: Office {
      if after_b.path(office, addressee) is some(path) and grade(treaties, office, path) <= bound {
        after_a.path(office, addressee) == path
      }
    }
  } by {
    same_choice(bound, b, a, treaties, office, addressee)
  }
}

// Whether every route begins with a treaty that's in force, as it does after one round.
pub spec fn is_current(routes: Routes, treaties: Treaties) -> Bool {
  every office: Office {
    every addressee: Office {
      if routes.next_stop(office, addressee) is some(next) { treaties.links(office, next) }
    }
  }
}

pub proof fn every_grade_is_fixed(a: Routes, b: Routes, treaties: Treaties) {
  require is_current(a, treaties) and is_current(b, treaties)
  require agree_below(most_rounds, a, b, treaties)
  claim every office: Office {
    every addressee: Office { a.path(office, addressee) == b.path(office, addressee) }
  }
}

// Whatever the offices knew at first, it's settled after sixty rounds under the same treaties.
pub proof fn the_news_settles(rounds: [Routes], treaties: Treaties) {
  require rounds.size > 61
  require every i in 1..rounds.size { follows(rounds[i], rounds[i - 1], treaties) }
  claim is_settled(rounds[60], treaties)

  agreement_grows(rounds, treaties, most_rounds)
}

// So the routes depend on the treaties alone, and not on the order that they were signed in.
pub proof fn it_settles_only_one_way(a: Routes, b: Routes, treaties: Treaties) {
  require is_settled(a, treaties) and is_settled(b, treaties)
  claim every office: Office {
    every addressee: Office { a.path(office, addressee) == b.path(office, addressee) }
  }

  settled_routes_agree(most_rounds, a, b, treaties)
}

proof fn settled_routes_agree(bound: Int, a: Routes, b: Routes, treaties: Treaties) {
  require 0 <= bound <= most_rounds and is_settled(a, treaties) and is_settled(b, treaties)
  claim agree_below(bound, a, b, treaties)
  decreases bound

  if bound > 0 {
    settled_routes_agree(bound - 1, a, b, treaties)
    a_round_fixes_a_grade(bound - 1, a, b, a, b, treaties)
  }
}

proof fn agreement_grows(rounds: [Routes], treaties: Treaties, done: Int) {
  require 0 <= done <= most_rounds and done + 1 < rounds.size
  require every i in 1..rounds.size { follows(rounds[i], rounds[i - 1], treaties) }
  claim agree_below(done, rounds[done], rounds[done + 1], treaties)
  decreases done

  if done > 0 {
    agreement_grows(rounds, treaties, done - 1)
    a_round_fixes_a_grade(
      done - 1,
      rounds[done - 1],
      rounds[done],
      rounds[done],
      rounds[done + 1],
      treaties,
    )
  }
}
