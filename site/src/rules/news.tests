import ./examples { Deal, equals, pays, treaties_from }

// Office 0 has a customer (1), an equal (2) and a supplier (3).
const neighbors: List<Deal> = [pays(1, 0), equals(0, 2), pays(0, 3)]

fn settled(deals: [Deal]) -> Affairs {
  Affairs { treaties: treaties_from(deals), routes: Routes.settled(treaties_from(deals)) }
}

// Which of those three hear of a change from office 0, and whether it's a withdrawal.
fn told(before: [Deal], after: [Deal]) -> List<(Office, Bool)> {
  notices(settled(before), settled(after))
    .filter(notice => notice.teller == 0 and notice.listener != 4)
    .map(notice => (notice.listener, notice.is_withdrawal))
}

test "everyone hears of a new customer" {
  expect told(neighbors, neighbors + [pays(4, 0)]) == [(1, false), (2, false), (3, false)]
}

test "only customers hear of a new equal or supplier" {
  expect told(neighbors, neighbors + [equals(0, 4)]) == [(1, false)]
  expect told(neighbors, neighbors + [pays(0, 4)]) == [(1, false)]
}

test "a route that's lost is withdrawn from those who were told of it" {
  expect told(neighbors + [pays(4, 0)], neighbors) == [(1, true), (2, true), (3, true)]
  expect told(neighbors + [equals(0, 4)], neighbors) == [(1, true)]
}

test "there's no news if nothing has changed" { expect told(neighbors, neighbors).is_empty() }
