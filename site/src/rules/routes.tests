import random
import ./examples {
  Deal, Shape, any_change, equals, few, horseshoe, pays, treaties_from, whole_map,
}
import ./treaties { Role }

fn settled_path(deals: [Deal], from: Office, to: Office) -> Path? {
  Routes.settled(treaties_from(deals)).path(from, to)
}

test "a customer beats an equal, and an equal beats a supplier, however long the way" {
  by_supplier: List<Deal> = [pays(0, 6)]
  by_equal = [equals(0, 1), pays(6, 1)]
  by_customer = [pays(2, 0), pays(3, 2), pays(6, 3)]
  expect settled_path(by_supplier + by_equal + by_customer, 0, 6) == [2, 3, 6]
  expect settled_path(by_supplier + by_equal, 0, 6) == [1, 6]
  expect settled_path(by_supplier, 0, 6) == [6]
}

test "of two neighbors of one kind, the one with the shorter path wins" {
  expect settled_path([pays(0, 1), pays(1, 2), pays(2, 6), pays(0, 5), pays(5, 6)], 0, 6) == [5, 6]
}

test "mail is stranded if the office in the middle has no customer on either side" {
  expect settled_path([equals(0, 1), equals(1, 2)], 0, 2) is none
  expect settled_path([pays(1, 0), pays(1, 2)], 0, 2) is none
  expect settled_path([equals(0, 1), pays(1, 2)], 0, 2) is none
  expect settled_path([equals(0, 1), pays(2, 1)], 0, 2) == [1, 2]
}

test "news travels one treaty in each round" {
  treaties = treaties_from([pays(0, 1), pays(1, 2)])
  first_round = Routes().after_news(treaties)
  expect first_round.path(0, 1) == [1] and first_round.path(0, 2) is none
  expect first_round.after_news(treaties).path(0, 2) == [1, 2]
}

test "tearing up one treaty sends next-door mail the long way round" {
  var treaties = horseshoe()
  routes = Routes.settled(treaties)
  expect routes.path(0, 1) == [1]

  treaties.set(0, 1, :stranger)
  expect routes.after_news(treaties).path(0, 1) == [2, 4, 3, 1]
}

test "stranded pairs are counted in each direction" {
  routes = Routes.settled(treaties_from([equals(0, 1), equals(1, 2)]))
  expect routes.paths[..2].map(row => row.count(path => path is none)) == [18, 17]
  expect routes.stranded_pairs() == 20 * 19 - 4
}

// The model sees the whole map. It gives out routes in three sweeps: through customers, then
// equals, and then suppliers, with the shortest first in each.
fn model_paths(treaties: Treaties, addressee: Office) -> Map<Office, Path> {
  var paths = Map<Office, Path>()
  paths[addressee] = []
  for role in [Role.customer, Role.equal, Role.supplier] {
    for length in 0..office_count {
      for office in 0..office_count {
        if paths.has(office) { continue }
        for via in 0..office_count {
          if treaties.role(office, via) != role or paths.has(office) { continue }
          rest = copy paths.get(via) else continue
          is_paid = role == :supplier or rest.is_empty() or treaties.role(via, rest[0]) == :customer
          if is_paid and rest.size == length { paths[office] = [Office(via)] + rest }
        }
      }
    }
  }

  paths
}

// The changes may make a circle of payers, and may come while earlier news is still spreading.
test "from any earlier state, the news settles on the model's routes" (
  before: [Deal; 12],
  changes: List<Deal>,
) {
  var deals = before.list(), routes = Routes.settled(treaties_from(before))
  for change in changes {
    deals.push(change)
    routes = routes.after_news(treaties_from(deals))
  }

  treaties = treaties_from(deals)
  for _ in 0..3 * few { routes = routes.after_news(treaties) }
  for addressee in 0..few {
    model = model_paths(treaties, addressee)
    for office in 0..few { expect routes.path(office, addressee) == model.get(office) }
  }
}

fn expect_the_models(routes: Routes, treaties: Treaties) {
  for addressee in 0..office_count {
    model = model_paths(treaties, addressee)
    for office in 0..office_count { expect routes.path(office, addressee) == model.get(office) }
  }
}

test "among all twenty offices too, the news settles on the model's routes" (
  shape: Shape,
  seed: u32,
) {
  set_time_limit(2m)
  var rng = random.new(seed), treaties = whole_map(shape, edit rng)
  var routes = Routes.settled(treaties)
  expect_the_models(routes, treaties)

  for _ in 0..rng.between(1, 6) {
    treaties = treaties.amended(any_change(edit rng, treaties))
    for _ in 0..rng.below(4) { routes = routes.after_news(treaties) }
  }

  for _ in 0..most_rounds {
    next = routes.after_news(treaties)
    if next == routes { break }
    routes = next
  }

  expect_the_models(routes, treaties)
}

test "a route goes all round a circle of payers, and is forgotten when its end is cut off" {
  var treaties = Treaties()
  for office in 0..office_count { treaties.set(office, (office + 1) % office_count, :supplier) }
  var routes = Routes.settled(treaties)
  expect routes.length(0, 1) == 19 and routes.longest() == 19

  treaties.set(0, 1, :stranger)
  treaties.set(1, 2, :stranger)
  treaties.set(0, 2, :supplier)
  for _ in 0..most_rounds { routes = routes.after_news(treaties) }
  expect routes.stranded_pairs() == 2 * 19
  expect_the_models(routes, treaties)
}
