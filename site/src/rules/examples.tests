// Small worlds for the tests of the rules.
import ./treaties { Office, Role, Treaties }

// Generated treaties use only a few offices, so that they often meet.
pub const few = 7

pub type Few = Int where 0 <= it < few
pub data Deal { office: Few, other: Few, role: Role }

pub fn treaties_from(deals: [Deal]) -> Treaties {
  var treaties = Treaties()
  for deal in deals {
    if deal.office != deal.other { treaties.set(deal.office, deal.other, deal.role) }
  }

  treaties
}

pub fn pays(customer: Few, supplier: Few) -> Deal {
  Deal { office: customer, other: supplier, role: :supplier }
}

pub fn equals(office: Few, other: Few) -> Deal { Deal { office, other, role: :equal } }

// Offices 0 and 1 are equals, at the foot of two chains of payers that meet at office 4.
pub fn horseshoe() -> Treaties {
  treaties_from([equals(0, 1), pays(0, 2), pays(2, 4), pays(1, 3), pays(3, 4)])
}
