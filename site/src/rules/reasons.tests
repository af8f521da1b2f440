import random
import ./examples { Deal, Few, Shape, equals, pays, treaties_from, whole_map }

fn reason(deals: [Deal], sender: Office, addressee: Office) -> Reason {
  treaties = treaties_from(deals)
  explain(treaties, Routes.settled(treaties), sender, addressee)
}

test "each kind of reason is found" {
  expect reason([pays(0, 1), pays(2, 1)], 0, 2) == :shortest
  expect reason([pays(0, 1)], 0, 2) == :no_chain
  expect reason([pays(0, 1), equals(1, 2), equals(2, 3)], 0, 3) == :unpaid(2, 1, 3)
  expect reason([equals(0, 2), pays(1, 0), pays(2, 1)], 0, 2) == :prefers(0, 1, :customer, :offered)
}

test "an office that's offered some other shorter way is said to know one" {
  // The shortest chain from 0 to 6 is by way of 1, which prefers the long way through its customer.
  deals = [pays(0, 1), equals(1, 6), pays(2, 1), pays(3, 2), pays(4, 3), pays(6, 4), pays(2, 0)]
  expect reason(deals, 0, 6) == :prefers(0, 2, :customer, :not_offered(1))
  expect reason(deals + [pays(0, 4)], 0, 6) == :prefers(0, 2, :customer, :offered)
}

test "stranded mail is blamed on the office that won't carry it, and not on what that one prefers" {
  // Office 1 prefers the long way through its equal, but wouldn't carry 0's mail either way.
  deals = [equals(0, 1), pays(1, 3), equals(1, 2), pays(3, 2)]
  expect reason(deals, 1, 3) == :prefers(1, 2, :equal, :offered)
  expect reason(deals, 0, 3) == :unpaid(1, 0, 3)
}

test "of several offices that won't carry the mail, the last is blamed" {
  // Offices 1 and 2 both refuse, and then so does 3, whose own route is as short as can be.
  deals = [equals(0, 1), equals(1, 2), equals(2, 3), pays(4, 3), pays(5, 4)]
  expect reason(deals, 0, 5) == :unpaid(2, 1, 3)
  expect reason(deals + [equals(3, 4)], 0, 5) == :unpaid(3, 2, 4)
}

test "a reason is true of the treaties" (deals: [Deal; 12], sender: Few, addressee: Few) {
  treaties = treaties_from(deals)
  routes = Routes.settled(treaties)
  match reason(deals, sender, addressee) {
    :shortest => expect routes.path(sender, addressee) is not none
    :no_chain => expect routes.path(sender, addressee) is none
    :unpaid(carrier, from, to) => {
      expect treaties.role(carrier, from) is :equal | :supplier
      expect treaties.role(carrier, to) is :equal | :supplier
    }
    :prefers(office, via, role, _) =>
      expect routes.next_stop(office, addressee) == via and role is :customer | :equal
  }
}

// How many treaties the shortest chain from each office to the addressee has, if there is one.
fn model_distances(treaties: Treaties, addressee: Office) -> List<Int?> {
  var distances = List<Int?>.filled(office_count, none)
  distances[addressee] = 0
  for length in 1..office_count {
    for office in 0..office_count {
      for next in 0..office_count {
        if distances[office] is none
            and distances[next] == length - 1
            and treaties.links(office, next) {
          distances[office] = length
        }
      }
    }
  }

  distances
}

// The shortest chain from a sender, which is these distances from each office. Of several, it's the
// one that goes back from the addressee by the lowest-numbered office each time.
fn model_chain(treaties: Treaties, from_sender: [Int?], addressee: Office) -> List<Office> {
  var chain: List<Office> = [addressee]
  for distance in reverse 0..(from_sender[addressee] else panic("there's a chain")) {
    earlier = List<Office>
      .filled_by(office_count, office => office)
      .first_where(office => from_sender[office] == distance and treaties.links(office, chain[0]))
    chain.insert(0, earlier else panic("a neighbor is one step nearer"))
  }

  chain
}

// Whether a chain's first office would like it better than its route, by rule 1, if it were
// offered.
fn would_take(treaties: Treaties, routes: Routes, chain: [Office]) -> Bool {
  route = routes.path(chain[0], chain[chain.size - 1]) else return true
  (treaties.role(chain[0], chain[1]).rank, chain.size - 1)
    < (treaties.role(chain[0], route[0]).rank, route.size)
}

test "among all twenty offices, each reason is true, and is about a shortest chain" (
  shape: Shape,
  seed: u32,
) {
  set_time_limit(2m)
  var rng = random.new(seed)
  treaties = whole_map(shape, edit rng)
  routes = Routes.settled(treaties)
  distances = List.filled_by(office_count, addressee => model_distances(treaties, addressee))
  for addressee, to_go in distances {
    for sender, from_sender in distances {
      found = explain(treaties, routes, sender, addressee)
      expect (found == :no_chain) == (to_go[sender] is none)
      shortest = to_go[sender] else continue
      expect (found == :shortest) == (routes.length(sender, addressee) == shortest)
      match found {
        :unpaid(carrier, from, to) => {
          expect treaties.role(carrier, from) is :equal | :supplier
          expect treaties.role(carrier, to) is :equal | :supplier
          expect from_sender[from] is some(before)
            and to_go[to] is some(after)
            and before + 2 + after == shortest
        }
        :prefers(office, via, role, spurned) => {
          // No mere preference is blamed for stranding mail.
          expect routes.path(sender, addressee) is not none
          expect from_sender[office] is some(before)
            and to_go[office] is some(after)
            and before + after == shortest
          expect routes.next_stop(office, addressee) == via and treaties.role(office, via) == role
          expect knows_a_shorter_way(treaties, routes, office, addressee, role)
            == (spurned == :offered)

          // It would turn the chain down, and every office before it would take it.
          chain = model_chain(treaties, from_sender, addressee)
          at = chain.find(office) else panic("the office that's blamed is on the chain")
          for i in 0..=at { expect would_take(treaties, routes, chain[i..]) == (i < at) }
          if spurned is :not_offered(through) { expect through == chain[at + 1] }
        }
        :shortest | :no_chain => {}
      }
    }
  }
}

// Whether a neighbor of a kind that the office likes less has told it of a shorter route than its
// own.
fn knows_a_shorter_way(
  treaties: Treaties,
  routes: Routes,
  office: Office,
  addressee: Office,
  preferred: Role,
) -> Bool {
  own = routes.length(office, addressee) else return false
  for other in 0..office_count {
    offered = routes.length(other, addressee) else continue
    is_told = routes.tells(treaties, other, office, addressee)
    if is_told and offered + 1 < own and treaties.role(office, other).rank > preferred.rank {
      return true
    }
  }

  false
}
