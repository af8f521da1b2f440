// Special issues, which the player earns for the album by bringing something about.
import ./rules/treaties { Office, office_count }
import ./world { World }

pub table Commemorative | title: Str         | goal: Str {
  around_the_world      | "Around the World" | "Follow next-door mail that crosses 9 treaties or more."
  dead_letters          | "Dead Letters"     | "Have 200 letters held at once."
  for_the_money         | "For the Money"    | "Follow mail that spurns a treaty with its own addressee."
  thrift                | "Thrift"           | "Get all mail through with only 19 treaties."
  express               | "Express"          | "Get all mail through, with no route over 5 treaties."
  grand_tour            | "Grand Tour"       | "Follow mail that calls at all 20 offices."
}

// A route that's only passing, while the news spreads, earns nothing.
pub fn Commemorative.is_earned(self, world: World) -> Bool {
  claim result == (world.is_settled() and meets_goal(self, world))

  if not world.is_settled() { return false }
  (post, from, to) = (world.post, world.followed.from, world.followed.to)
  length = post.routes.length(from, to) else 0
  is_all_through = post.routes.stranded_pairs() == 0
  match self {
    :around_the_world => world.atlas.are_next_door(from, to) and length >= 9
    :dead_letters => post.held() >= 200
    :for_the_money => post.treaties.links(from, to) and length > 1
    :thrift => is_all_through and post.treaties.list().size == office_count - 1
    :express => is_all_through and post.routes.longest() <= 5
    :grand_tour => length == office_count - 1
  }
}

// The goals as they're printed above.
spec fn meets_goal(issue: Commemorative, world: World) -> Bool {
  (post, from, to) = (world.post, world.followed.from, world.followed.to)
  match issue {
    :around_the_world => world.atlas.are_next_door(from, to)
      and post.routes.path(from, to) is some(path)
      and path.size >= 9
    :dead_letters => post.letters.count(letter => letter.stage == :held) >= 200
    :for_the_money =>
      post.treaties.links(from, to) and post.routes.path(from, to) is some(path) and path[0] != to
    :thrift => post.treaties.list().size == 19 and every a: Office {
      every b: Office { post.routes.path(a, b) is not none }
    }
    :express => every a: Office {
      every b: Office { post.routes.path(a, b) is some(path) and path.size <= 5 }
    }
    :grand_tour => post.routes.path(from, to) is some(path) and path.size + 1 == 20
  }
}
