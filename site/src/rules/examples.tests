// Worlds for the tests of the rules.
import random { Rng }
import ./treaties { Office, Role, Treaties, Treaty, office_count }

// Generated treaties use only a few offices, so that they often meet.
pub const few = 7

pub type Few = Int where 0 <= it < few
pub data Deal { office: Few, other: Few, role: Role }

pub fn treaties_from(deals: [Deal]) -> Treaties {
  var treaties = Treaties()
  for deal in deals {
    if deal.office != deal.other { treaties.set(deal.office, deal.other, deal.role) }
  }

  treaties
}

pub fn pays(customer: Few, supplier: Few) -> Deal {
  Deal { office: customer, other: supplier, role: :supplier }
}

pub fn equals(office: Few, other: Few) -> Deal { Deal { office, other, role: :equal } }

// Offices 0 and 1 are equals, at the foot of two chains of payers that meet at office 4.
pub fn horseshoe() -> Treaties {
  treaties_from([equals(0, 1), pays(0, 2), pays(2, 4), pays(1, 3), pays(3, 4)])
}

// ## Worlds of all twenty offices

// Treaties that are drawn one by one seldom make a long route, so most shapes begin with a line of
// payers through every office. A `ridge` pays toward its middle, and a `circle` has no top.
pub type Shape = scattered | line | ridge | circle | crowded

pub fn shuffled_offices(edit rng: Rng) -> List<Office> {
  var offices = List<Office>.filled_by(office_count, office => office)
  rng.shuffle(edit offices)
  offices
}

// It may be one of strangers, which tears a treaty up.
pub fn any_treaty(edit rng: Rng) -> Treaty {
  offices = shuffled_offices(edit rng)
  Treaty { first: offices[0], second: offices[1], role: Role.all[rng.below(Role.all.size)] }
}

// Half of these change a treaty that's in force, which few would by chance.
pub fn any_change(edit rng: Rng, treaties: Treaties) -> Treaty {
  change = any_treaty(edit rng)
  if rng.chance(0.5) { return change }
  Treaty { ..rng.choice(treaties.list()) else change, role: change.role }
}

pub fn whole_map(shape: Shape, edit rng: Rng) -> Treaties {
  offices = shuffled_offices(edit rng)
  var treaties = Treaties()
  if shape is :line | :ridge | :circle {
    for i in 1..office_count {
      is_downhill = shape == :ridge and i > office_count / 2
      treaties.set(offices[i - 1], offices[i], if is_downhill { :customer } else { :supplier })
    }
  }

  if shape == :circle {
    treaties.set(offices[office_count - 1], offices[0], :supplier)
  }

  extra = match shape {
    :scattered => rng.between(15, 60)
    :crowded => rng.between(100, 500)
    else => rng.below(5)
  }

  for _ in 0..extra { treaties = treaties.amended(any_treaty(edit rng)) }
  treaties
}
