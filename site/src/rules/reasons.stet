// Why some mail doesn't take the shortest chain of treaties. This sees the whole map, which no
// office does, and only makes sense once the routes have settled.
import ./routes { Routes }
import ./treaties { Office, Role, Treaties, office_count, will_carry }

// An office that has `preferred` a way is offered a shorter one. One that `would_prefer` it isn't,
// but would turn down the one through `spurned` if it were.
pub type Reason =
  | shortest
  | no_chain
  | unpaid(carrier: Office, from: Office, to: Office)
  | preferred(office: Office, via: Office, role: Role)
  | would_prefer(office: Office, via: Office, role: Role, spurned: Office)

// One step along a shortest chain of treaties to the addressee, and the length of that chain.
data Link { next: Office, length: Int }

pub fn explain(treaties: Treaties, routes: Routes, sender: Office, addressee: Office) -> Reason {
  chains = shortest_chains(treaties, addressee)
  var office = sender
  var link = chains.get(office) else return :no_chain
  if routes.length(sender, addressee) == link.length { return :shortest }

  // The fault is where the chain first reaches an office whose own route is as short as can be.
  // If that's a preference, the first office on the way to have one is to blame.
  var refusal: Reason? = none
  var preference = preference_at(treaties, routes, office, link.next, addressee)
  while routes.length(link.next, addressee) != link.length - 1 {
    (carrier, onward) = (link.next, chains[link.next])
    if not will_carry(treaties.role(carrier, office), treaties.role(carrier, onward.next)) {
      refusal = Reason.unpaid(carrier, office, onward.next)
    }

    (office, link) = (carrier, onward)
    preference = preference else preference_at(treaties, routes, office, link.next, addressee)
  }

  if routes.tells(treaties, link.next, office, addressee) {
    // What an office prefers makes no difference to mail that can't come this way.
    if refusal is some(reason) { return reason }
    return preference else panic("an office that's told of a shorter route prefers its own")
  }

  beyond = routes.next_stop(link.next, addressee) else panic("an addressee tells every neighbor")
  :unpaid(link.next, office, beyond)
}

// Why this office would turn down a shorter way through `next`, if it would.
fn preference_at(
  treaties: Treaties,
  routes: Routes,
  office: Office,
  next: Office,
  addressee: Office,
) -> Reason? {
  via = try routes.next_stop(office, addressee)
  role = treaties.role(office, via)
  if treaties.role(office, next).rank <= role.rank { return none }
  if routes.has_shorter_offer(treaties, office, addressee) { return :preferred(office, via, role) }
  :would_prefer(office, via, role, next)
}

// A breadth-first search outward from the addressee.
fn shortest_chains(treaties: Treaties, addressee: Office) -> Map<Office, Link> {
  var chains = Map<Office, Link>(), waiting = Deque<Office>()
  chains[addressee] = Link { next: addressee, length: 0 }
  waiting.push_back(addressee)
  while waiting.pop_front() is some(next) {
    for office in 0..office_count {
      if chains.has(office) or not treaties.links(office, next) { continue }
      chains[office] = Link { next, length: chains[next].length + 1 }
      waiting.push_back(office)
    }
  }

  chains
}
