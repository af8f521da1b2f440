import ./examples { Deal, equals, few, horseshoe, pays, treaties_from }

fn settled_path(deals: [Deal], from: Office, to: Office) -> Path? {
  Routes.settled(treaties_from(deals)).path(from, to)
}

test "a customer beats an equal, and an equal beats a supplier, however long the way" {
  by_supplier: List<Deal> = [pays(0, 6)]
  by_equal = [equals(0, 1), pays(6, 1)]
  by_customer = [pays(2, 0), pays(3, 2), pays(6, 3)]
  expect settled_path(by_supplier + by_equal + by_customer, 0, 6) == [2, 3, 6]
  expect settled_path(by_supplier + by_equal, 0, 6) == [1, 6]
  expect settled_path(by_supplier, 0, 6) == [6]
}

test "of two neighbors of one kind, the one with the shorter path wins" {
  expect settled_path([pays(0, 1), pays(1, 2), pays(2, 6), pays(0, 5), pays(5, 6)], 0, 6) == [5, 6]
}

test "mail is stranded if the office in the middle has no customer on either side" {
  expect settled_path([equals(0, 1), equals(1, 2)], 0, 2) is none
  expect settled_path([pays(1, 0), pays(1, 2)], 0, 2) is none
  expect settled_path([equals(0, 1), pays(1, 2)], 0, 2) is none
  expect settled_path([equals(0, 1), pays(2, 1)], 0, 2) == [1, 2]
}

test "news travels one treaty in each round" {
  treaties = treaties_from([pays(0, 1), pays(1, 2)])
  first_round = Routes().after_news(treaties)
  expect first_round.path(0, 1) == [1] and first_round.path(0, 2) is none
  expect first_round.after_news(treaties).path(0, 2) == [1, 2]
}

test "tearing up one treaty sends next-door mail the long way round" {
  var treaties = horseshoe()
  routes = Routes.settled(treaties)
  expect routes.path(0, 1) == [1]

  treaties.set(0, 1, :stranger)
  expect routes.after_news(treaties).path(0, 1) == [2, 4, 3, 1]
}

test "stranded pairs are counted in each direction" {
  routes = Routes.settled(treaties_from([equals(0, 1), equals(1, 2)]))
  expect (routes.unreachable_from(0), routes.unreachable_from(1)) == (18, 17)
  expect routes.stranded_pairs() == 20 * 19 - 4
}

// The model sees the whole map. It gives out routes in three sweeps: through customers, then
// equals, and then suppliers, with the shortest first in each.
fn model_paths(treaties: Treaties, addressee: Office) -> Map<Office, Path> {
  var paths = Map<Office, Path>()
  paths[addressee] = []
  for role in [Role.customer, Role.equal, Role.supplier] {
    for length in 0..few {
      for office in 0..few {
        for via in 0..few {
          if paths.has(office) or treaties.role(office, via) != role { continue }
          rest = copy paths.get(via) else continue
          is_paid = role == :supplier or rest.is_empty() or treaties.role(via, rest[0]) == :customer
          if is_paid and rest.size == length { paths[office] = [Office(via)] + rest }
        }
      }
    }
  }

  paths
}

// The changes may make a circle of payers, and may come while earlier news is still spreading.
test "from any earlier state, the news settles on the model's routes" (
  before: [Deal; 12],
  changes: List<Deal>,
) {
  var deals = before.list(), routes = Routes.settled(treaties_from(before))
  for change in changes {
    deals.push(change)
    routes = routes.after_news(treaties_from(deals))
  }

  treaties = treaties_from(deals)
  for _ in 0..3 * few { routes = routes.after_news(treaties) }
  for addressee in 0..few {
    model = model_paths(treaties, addressee)
    for office in 0..few { expect routes.path(office, addressee) == model.get(office) }
  }
}
