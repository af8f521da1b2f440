// Why some mail doesn't take the shortest chain of treaties. This sees the whole map, which no
// office does, and only makes sense once the routes have settled.
import ./routes { Routes }
import ./treaties { Office, Role, Treaties, office_count, will_carry }

pub type Reason =
  | shortest
  | no_chain
  | unpaid(carrier: Office, from: Office, to: Office)
  | preferred(office: Office, via: Office, role: Role)

// One step along a shortest chain of treaties to the addressee, and the length of that chain.
data Link { next: Office, length: Int }

pub fn explain(treaties: Treaties, routes: Routes, sender: Office, addressee: Office) -> Reason {
  chains = shortest_chains(treaties, addressee)
  var office = sender
  var link = chains.get(office) else return :no_chain
  if routes.length(sender, addressee) == link.length { return :shortest }

  // The fault is where the chain first reaches an office whose own route is as short as can be.
  var refusal: Reason? = none
  while routes.length(link.next, addressee) != link.length - 1 {
    (carrier, onward) = (link.next, chains[link.next])
    if not will_carry(treaties.role(carrier, office), treaties.role(carrier, onward.next)) {
      refusal = Reason.unpaid(carrier, office, onward.next)
    }

    (office, link) = (carrier, onward)
  }

  if routes.tells(treaties, link.next, office, addressee) {
    // What this office prefers makes no difference to mail that can't come this way.
    if refusal is some(reason) { return reason }
    via = routes.next_stop(office, addressee) else panic("an office that's told of a route has one")
    return :preferred(office, via, treaties.role(office, via))
  }

  beyond = routes.next_stop(link.next, addressee) else panic("an addressee tells every neighbor")
  :unpaid(link.next, office, beyond)
}

// A breadth-first search outward from the addressee.
fn shortest_chains(treaties: Treaties, addressee: Office) -> Map<Office, Link> {
  var chains = Map<Office, Link>(), waiting = Deque<Office>()
  chains[addressee] = Link { next: addressee, length: 0 }
  waiting.push_back(addressee)
  while waiting.pop_front() is some(next) {
    for office in 0..office_count {
      if chains.has(office) or not treaties.links(office, next) { continue }
      chains[office] = Link { next, length: chains[next].length + 1 }
      waiting.push_back(office)
    }
  }

  chains
}
