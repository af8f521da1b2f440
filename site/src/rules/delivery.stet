// What becomes of the mail once the news has settled. This file has only proofs.
import ./letters { Letter, Timetable, patience, ticks_per_second }
import ./routes { Routes }
import ./settling { is_settled }
import ./treaties { Office, Treaties, office_count }

// ## No mail is stranded that could be carried

// Whether these stops lead from the sender to the addressee, along treaties that are in force, and
// every office on the way has a customer on one side.
spec fn is_lawful_way(
  treaties: Treaties,
  sender: Office,
  stops: [Office],
  addressee: Office,
) -> Bool {
  (stops.last() else sender) == addressee
    and (stops.size == 0 or treaties.links(sender, stops[0]))
    and every i in 1..stops.size {
      treaties.links(stops[i - 1], stops[i])
        and (treaties.role(stops[i - 1], if i == 1 { sender } else { stops[i - 2] }) == :customer
          or treaties.role(stops[i - 1], stops[i]) == :customer)
    }
}

// Whether the office has a route, through a neighbor that it likes at least as well as `rival`.
spec fn does_as_well(
  routes: Routes,
  treaties: Treaties,
  office: Office,
  rival: Office,
  addressee: Office,
) -> Bool {
  routes.path(office, addressee) is some(path)
    and (path.size == 0 or treaties.role(office, path[0]).rank <= treaties.role(office, rival).rank)
}

// If the map has any lawful way then the sender has a route, and doesn't prefer that way's first
// stop.
pub proof fn no_lawful_way_is_missed(
  routes: Routes,
  treaties: Treaties,
  sender: Office,
  stops: [Office],
  addressee: Office,
) {
  require is_settled(routes, treaties) and is_lawful_way(treaties, sender, stops, addressee)
  claim routes.path(sender, addressee) is not none
  claim if stops.size > 0 { does_as_well(routes, treaties, sender, stops[0], addressee) }
  decreases stops.size

  if stops.size > 0 {
    no_lawful_way_is_missed(routes, treaties, stops[0], stops[1..], addressee)

    // The sender ignores an offer that loops, but only because it's on that route already.
    later_stops_do_as_well(routes, treaties, stops[0], sender, addressee)
  }
}

proof fn later_stops_do_as_well(
  routes: Routes,
  treaties: Treaties,
  office: Office,
  stop: Office,
  addressee: Office,
) {
  require is_settled(routes, treaties)
  claim if routes.path(office, addressee) is some(path) and path.has(stop) {
    routes.path(stop, addressee) is some(rest)
      and (rest.size == 0
        or treaties.role(stop, rest[0]).rank <= treaties.role(office, path[0]).rank)
  }

  decreases routes.length(office, addressee) else 0

  if routes.next_stop(office, addressee) is some(next) {
    later_stops_do_as_well(routes, treaties, next, stop, addressee)
  }
}

// ## Every letter gets as far as it can

// No crossing or flight takes this many ticks.
const leg = 61 * ticks_per_second

// A letter has no more than this to do once it's back with its sender.
const from_home = office_count * leg

// No more ticks than this can pass before the letter is at the end of its travels.
spec fn ticks_left(letter: Letter, treaties: Treaties, routes: Routes) -> Int {
  match letter.stage {
    :held => ticks_left_at_office(letter, treaties, routes)
    :crossing(next) => leg
      - 1
      - letter.ticks
      + ticks_left_at_office(
        Letter { envelope: letter.envelope, at: next, came_from: letter.at },
        treaties,
        routes,
      )
    :returning => leg - 1 - letter.ticks + from_home
    :delivered => 0
  }
}

spec fn ticks_left_at_office(letter: Letter, treaties: Treaties, routes: Routes) -> Int {
  if letter.at == letter.envelope.addressee or letter.can_set_out(treaties, routes) {
    return 1 + (routes.length(letter.at, letter.envelope.addressee) else 0) * leg
  }

  if letter.came_from is none { 0 } else { max(patience - letter.ticks, 0) + leg + from_home }
}

// Each tick brings a letter nearer to being delivered, unless it's held by a sender with no route.
pub proof fn every_letter_gets_there(
  letter: Letter,
  treaties: Treaties,
  routes: Routes,
  timetable: Timetable,
) {
  require is_settled(routes, treaties) and letter.has_honest_history()

  spec sender = letter.envelope.sender
  claim letter.stage == :delivered
    or (letter.stage == :held
      and letter.at == sender
      and routes.path(sender, letter.envelope.addressee) is none)
    or 0
      <= ticks_left(letter.advance(treaties, routes, timetable), treaties, routes)
      < ticks_left(letter, treaties, routes)
}
