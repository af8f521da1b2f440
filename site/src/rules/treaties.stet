// Who has a treaty with whom, and what a treaty allows an office to carry.

pub const office_count = 20

pub type Office = Int where 0 <= it < office_count

// What one office is to another. A lower `rank` is preferred as a way to send mail, and `earning`
// is what an office gains, in pence, when a letter passes between it and such a neighbor.
pub table Role | rank: Int | earning: Int {
  customer     | 0         | 1
  equal        | 1         | 0
  supplier     | 2         | -1
  stranger     | 3         | 0
}

claim Role.customer.rank < Role.equal.rank < Role.supplier.rank

// The same treaty, as the other side sees it.
pub table opposite(role: Role) -> Role {
  :customer => :supplier
  :supplier => :customer
  :equal    => :equal
  :stranger => :stranger
}

// Whether an office will take mail from one neighbor and pass it to another.
pub table will_carry(from: Role, to: Role) -> Bool {
  :stranger | _         => false
  _         | :stranger => false
  :customer | _         => true
  _         | :customer => true
  _         | _         => false
}

// No office is out of pocket for carrying other people's mail.
claim every from: Role {
  every to: Role {
    if will_carry(from, to) { from.earning + to.earning >= 0 }
  }
}

// In a treaty, `second` has this role for `first`.
pub data Treaty { first: Office, second: Office, role: Role } where first != second

pub type Treaties { roles: [[Role; office_count]; office_count] }
  // Both sides read a treaty the same way, and nobody has one with themselves.
  claim every a: Office {
    every b: Office { @roles[a][b] == opposite(@roles[b][a]) }
  }
  claim every a: Office { @roles[a][a] == :stranger }

pub fn Treaties.new() -> Treaties {
  claim every a: Office {
    every b: Office { result.role(a, b) == :stranger }
  }

  Treaties { roles: [[Role.stranger; office_count]; office_count] }
}

// What `other` is to `office`.
pub fn Treaties.role(self, office: Office, other: Office) -> Role { @roles[office][other] }

pub fn Treaties.links(self, a: Office, b: Office) -> Bool {
  claim result == (@role(a, b) is :customer | :equal | :supplier)

  @role(a, b) != :stranger
}

// Replaces any treaty between the two. To make `other` a stranger is to tear their treaty up.
pub fn Treaties.set(edit self, office: Office, other: Office, role: Role) {
  require office != other
  claim @role(office, other) == role
  claim every a: Office {
    every b: Office {
      (a, b) == (office, other) or (b, a) == (office, other) or @role(a, b) == old @role(a, b)
    }
  }

  @roles[office][other] = role
  @roles[other][office] = opposite(role)
}

pub fn Treaties.amended(take self, treaty: Treaty) -> Treaties {
  claim result.role(treaty.first, treaty.second) == treaty.role
  claim every a: Office {
    every b: Office {
      (a, b) == (treaty.first, treaty.second)
        or (b, a) == (treaty.first, treaty.second)
        or result.role(a, b) == (old self).role(a, b)
    }
  }

  var changed = self
  changed.set(treaty.first, treaty.second, treaty.role)
  changed
}

// Each treaty once, with its lower-numbered office first.
pub fn Treaties.list(self) -> List<Treaty> {
  claim every treaty in result {
    treaty.first < treaty.second
      and treaty.role == @role(treaty.first, treaty.second)
      and treaty.role != :stranger
  }

  claim every second: Office {
    every first in 0..second {
      if @links(first, second) {
        any treaty in result { (treaty.first, treaty.second) == (first, second) }
      }
    }
  }

  claim result.all_distinct(treaty => (treaty.first, treaty.second))

  var found = List<Treaty>()
  for second in 0..office_count {
    for first in 0..second {
      invariant @is_listed_up_to(found, first, second)

      if @links(first, second) {
        found.push(Treaty { first, second, role: @role(first, second) })
      }
    }
  }

  found
}

// Whether these are the treaties that come before the one between `first` and `second`, once each.
spec fn Treaties.is_listed_up_to(self, found: [Treaty], first: Int, second: Int) -> Bool {
  found.all_distinct(treaty => (treaty.first, treaty.second))
    and (every treaty in found {
      treaty.second < second or (treaty.second == second and treaty.first < first)
    })
    and every b: Office {
      every a in 0..b {
        if (b < second or (b == second and a < first)) and @links(a, b) {
          any treaty in found { (treaty.first, treaty.second) == (a, b) }
        }
      }
    }
}

// The same treaty, with its customer first if it has one.
pub fn Treaty.from_customer(self) -> Treaty {
  if @role == :customer { Treaty { first: @second, second: @first, role: :supplier } } else { self }
}
