// An office's route book: what each neighbor has told it of the way to the followed mail's
// addressee, and what it makes of that.
import ./rules/routes { Path, Routes }
import ./rules/treaties { Office, Role, Treaties, office_count }
import ./world { World }

// Why a neighbor makes no offer.
pub table Silence | words: Str {
  knows_no_way    | "Knows no way"
  leads_back      | "Leads back here"
  wont_tell       | "Won't tell"
}

// How an offer compares with the best one.
pub table Standing | words: Str {
  best             | "Best"
  less_profitable  | "Less profitable"
  longer           | "Longer"
  loses_the_tie    | "Loses the tie"
}

// `path` is the route that the office would have, so it begins at the neighbor.
pub data Offer { key neighbor: Office, role: Role, path: Path }

pub data Refusal { key neighbor: Office, role: Role, silence: Silence }

// The offers run from best to worst, and the refusals by name.
pub data Book {
  office: Office,
  addressee: Office,
  route: Path?,
  is_out_of_date: Bool,
  offers: List<Offer>,
  refusals: List<Refusal>,
}

pub fn Book.of(world: World, office: Office) -> Book {
  (treaties, routes, addressee) = (world.post.treaties, world.post.routes, world.followed.to)
  var offers = List<Offer>(), refusals = List<Refusal>()
  for neighbor in 0..office_count {
    if office == addressee or not treaties.links(office, neighbor) { continue }
    role = treaties.role(office, neighbor)
    if silence_of(treaties, routes, neighbor, office, addressee) is some(silence) {
      refusals.push(Refusal { neighbor, role, silence })
    } else {
      onward = routes.path(neighbor, addressee) else panic("a neighbor that offers has a route")
      offers.push(Offer { neighbor, role, path: [Office(neighbor)] + onward })
    }
  }

  route = routes.path(office, addressee)
  Book {
    office,
    addressee,
    route,
    is_out_of_date: route != routes.choose(treaties, office, addressee),
    offers: offers.sorted_by(offer => (offer.role.rank, offer.path.size, offer.neighbor)),
    refusals: refusals.sorted_by(refusal => world.atlas.name(refusal.neighbor)),
  }
}

// This is none if the neighbor makes the office an offer.
fn silence_of(
  treaties: Treaties,
  routes: Routes,
  neighbor: Office,
  office: Office,
  addressee: Office,
) -> Silence? {
  path = routes.path(neighbor, addressee) else return :knows_no_way
  if path.first() is some(next) and not treaties.links(neighbor, next) { return :knows_no_way }
  if path.has(office) { return :leads_back }
  if routes.tells(treaties, neighbor, office, addressee) { none } else { :wont_tell }
}

pub fn Offer.standing(self, best: Offer) -> Standing {
  if @neighbor == best.neighbor { return :best }
  if @role != best.role { return :less_profitable }
  if @path.size > best.path.size { :longer } else { :loses_the_tie }
}
