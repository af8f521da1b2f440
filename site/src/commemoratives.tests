import ./map/atlas { Pair }
import ./rules/treaties { Office, Treaties }

fn settled_under(take treaties: Treaties, from: Office, to: Office, seconds: Int = 12) -> World {
  var world = World(1)
  world.has_diplomats = false
  world.adopt(treaties)
  world.followed = Pair { from, to }
  for _ in 0..seconds * 60 { world.step() }
  world
}

fn earned(world: World) -> List<Commemorative> {
  Commemorative.all.filter(issue => issue.is_earned(world))
}

// Each office pays the one that `supplier` gives it, apart from office 0.
fn tree(supplier: fn(Office) -> Office) -> Treaties {
  var treaties = Treaties()
  for office in 1..office_count { treaties.set(office, supplier(office), :supplier) }
  treaties
}

test "a new page earns nothing" { expect earned(World(1)).is_empty() }

test "a hub is thrifty and quick, and a chain is thrifty and slow" {
  expect earned(settled_under(tree(_ => 0), 1, 2)) == [:thrift, :express]
  expect earned(settled_under(tree(office => office - 1), 0, 19, seconds: 30)).has(:grand_tour)
  expect earned(settled_under(tree(office => office - 1), 0, 1, seconds: 60)) == [:thrift]
}

test "mail that prefers a customer to its own addressee's treaty is for the money" {
  var treaties = tree(office => if office == 2 { 1 } else { 0 })
  treaties.set(0, 2, :equal)
  expect earned(settled_under(treaties, 0, 2)) == [:for_the_money, :express]
  expect earned(settled_under(treaties, 2, 0)) == [:express]
}

test "with no treaties, the dead letters mount up" {
  expect earned(settled_under(Treaties(), 0, 1, seconds: 20)) == [:dead_letters]
}
