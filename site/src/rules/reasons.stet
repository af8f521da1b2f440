// Why some mail doesn't take the shortest chain of treaties. This sees the whole map, which no
// office does, and only makes sense once the routes have settled.
import ./routes { Routes }
import ./treaties { Office, Role, Treaties, office_count, will_carry }

pub type Reason =
  | shortest
  | no_chain
  | unpaid(carrier: Office, from: Office, to: Office)
  | prefers(office: Office, via: Office, role: Role, spurned: ShorterWay)

// An office may turn down a shorter way that it's `offered`. If it's offered none, it would still
// turn down the one `through` the chain's next office.
pub type ShorterWay = offered | not_offered(through: Office)

pub fn explain(treaties: Treaties, routes: Routes, sender: Office, addressee: Office) -> Reason {
  chain = shortest_chain(treaties, sender, addressee) else return :no_chain
  if routes.length(sender, addressee) == chain.size - 1 { return :shortest }

  // The fault is in the stretch up to the first office whose own route is as short as can be.
  var end = 1
  while routes.length(chain[end], addressee) != chain.size - 1 - end { end += 1 }
  stretch = chain[..end + 1]

  // A refusal wins, since a preference makes no difference to mail that can't come this way.
  if refusal_at_end(treaties, routes, stretch, addressee) is some(reason) { return reason }
  if last_refusal_within(treaties, stretch) is some(reason) { return reason }
  first_preference(treaties, routes, stretch, addressee)
    else panic("an office that's told of a shorter route prefers its own")
}

// The stretch's last office may keep its route from the one before it. That route needn't follow
// the chain, so the refusal is about its own next stop.
fn refusal_at_end(
  treaties: Treaties,
  routes: Routes,
  stretch: [Office],
  addressee: Office,
) -> Reason? {
  (from, carrier) = (stretch[stretch.size - 2], stretch[stretch.size - 1])
  if routes.tells(treaties, carrier, from, addressee) { return none }
  to = routes.next_stop(carrier, addressee) else panic("an addressee tells every neighbor")
  :unpaid(carrier, from, to)
}

// The last office between the stretch's ends that has no customer on either side.
fn last_refusal_within(treaties: Treaties, stretch: [Office]) -> Reason? {
  for i in reverse 1..stretch.size - 1 {
    (from, carrier, to) = (stretch[i - 1], stretch[i], stretch[i + 1])
    if not will_carry(treaties.role(carrier, from), treaties.role(carrier, to)) {
      return :unpaid(carrier, from, to)
    }
  }

  none
}

// The first office that likes its own route's neighbor better than the stretch's next office.
fn first_preference(
  treaties: Treaties,
  routes: Routes,
  stretch: [Office],
  addressee: Office,
) -> Reason? {
  for i in 0..stretch.size - 1 {
    (office, next) = (stretch[i], stretch[i + 1])
    via = routes.next_stop(office, addressee) else continue
    role = treaties.role(office, via)
    if role.rank >= treaties.role(office, next).rank { continue }
    is_offered = routes.has_shorter_offer(treaties, office, addressee)
    return :prefers(office, via, role, if is_offered { :offered } else { :not_offered(next) })
  }

  none
}

// The offices on a shortest chain of treaties, with both of its ends. It's found by a breadth-first
// search outward from the addressee.
fn shortest_chain(treaties: Treaties, sender: Office, addressee: Office) -> List<Office>? {
  var next_of = Map<Office, Office>(), waiting = Deque<Office>()
  next_of[addressee] = addressee
  waiting.push_back(addressee)
  while not next_of.has(sender) {
    next = try waiting.pop_front()
    for office in 0..office_count {
      if next_of.has(office) or not treaties.links(office, next) { continue }
      next_of[office] = next
      waiting.push_back(office)
    }
  }

  var chain: List<Office> = [sender], at = sender
  while at != addressee {
    at = next_of[at]
    chain.push(at)
  }

  chain
}
