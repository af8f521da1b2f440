import ./examples { Deal, Few, equals, pays, treaties_from }

fn reason(deals: [Deal], sender: Office, addressee: Office) -> Reason {
  treaties = treaties_from(deals)
  explain(treaties, Routes.settled(treaties), sender, addressee)
}

test "each kind of reason is found" {
  expect reason([pays(0, 1), pays(2, 1)], 0, 2) == :shortest
  expect reason([pays(0, 1)], 0, 2) == :no_chain
  expect reason([pays(0, 1), equals(1, 2), equals(2, 3)], 0, 3) == :unpaid(2, 1, 3)
  expect reason([equals(0, 2), pays(1, 0), pays(2, 1)], 0, 2) == :preferred(0, 1, :customer)
}

test "a reason is true of the treaties" (deals: [Deal; 12], sender: Few, addressee: Few) {
  treaties = treaties_from(deals)
  routes = Routes.settled(treaties)
  match reason(deals, sender, addressee) {
    :shortest => expect routes.path(sender, addressee) is not none
    :no_chain => expect routes.path(sender, addressee) is none
    :unpaid(carrier, from, to) => {
      expect treaties.role(carrier, from) is :equal | :supplier
      expect treaties.role(carrier, to) is :equal | :supplier
    }
    :preferred(office, via, role) =>
      expect routes.next_stop(office, addressee) == via and role is :customer | :equal
  }
}
