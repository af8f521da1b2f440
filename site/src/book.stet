// An office's route book: what each neighbor has told it of the way to the followed mail's
// addressee, and what it makes of that.
import ./rules/post { Post }
import ./rules/routes { Path }
import ./rules/treaties { Office, Role, office_count }
import ./world { World }

// Why a neighbor makes no offer.
pub table Silence | words: Str {
  knows_no_way    | "Knows no way"
  leads_back      | "Leads back here"
  wont_tell       | "Won't tell"
}

// How an offer compares with the best one.
pub table Standing | words: Str {
  best             | "Best"
  less_profitable  | "Less profitable"
  longer           | "Longer"
  loses_the_tie    | "Loses the tie"
}

// `path` is the route that the office would have, so it begins at the neighbor.
pub data Offer { key neighbor: Office, role: Role, path: Path }

pub data Refusal { key neighbor: Office, role: Role, silence: Silence }

// The offers run from best to worst, and the refusals by name.
pub data Book {
  office: Office,
  addressee: Office,
  route: Path?,
  is_out_of_date: Bool,
  offers: List<Offer>,
  refusals: List<Refusal>,
}

pub fn Book.of(world: World, office: Office) -> Book {
  claim result.office == office and result.addressee == world.followed.to
  claim result.route == world.post.routes.path(office, result.addressee)
  claim are_true_lines(result.offers, result.refusals, world.post, office, result.addressee)

  // The next round gives the office just its first offer, or no route if it has none.
  spec next = world.post.routes.after_news(world.post.treaties).path(office, world.followed.to)
  claim if office != result.addressee { next == result.offers.first()?.path }
  claim result.is_out_of_date == (next != result.route)

  // Only the first is called best, and each other is given the true reason that it loses.
  claim every i, offer in result.offers {
    best = result.offers[0]
    match offer.standing(best) {
      :best => i == 0
      :less_profitable => offer.role.earning < best.role.earning
      :longer => offer.role == best.role and offer.path.size > best.path.size
      :loses_the_tie => offer.role == best.role
        and offer.path.size == best.path.size
        and offer.neighbor > best.neighbor
    }
  }

  (post, addressee) = (world.post, world.followed.to)
  (offers, refusals) = hear(post, office, addressee)
  route = post.routes.path(office, addressee)
  Book {
    office,
    addressee,
    route,
    is_out_of_date: route != post.routes.choose(post.treaties, office, addressee),
    offers,
    refusals: refusals.sorted_by(refusal => world.atlas.name(refusal.neighbor)),
  }
}

fn hear(post: Post, office: Office, addressee: Office) -> (List<Offer>, List<Refusal>) {
  claim are_true_lines(result.0, result.1, post, office, addressee)
  claim if office != addressee {
    post.routes.choose(post.treaties, office, addressee) == result.0.first()?.path
  }

  var offers = List<Offer>(), refusals = List<Refusal>()
  for neighbor in 0..office_count {
    invariant has_heard_up_to(neighbor, offers, refusals, post, office, addressee)

    if office == addressee or not post.treaties.links(office, neighbor) { continue }
    role = post.treaties.role(office, neighbor)
    if silence_of(neighbor, post, office, addressee) is some(silence) {
      refusals.push(Refusal { neighbor, role, silence })
    } else {
      onward = post.routes.path(neighbor, addressee) else panic("an offer is of a route")
      offers.push(Offer { neighbor, role, path: [Office(neighbor)] + onward })
    }
  }

  offers.sort_by(offer => (offer.role.rank, offer.path.size, offer.neighbor))
  proof the_first_is_chosen(offers, post, office, addressee)
  (offers, refusals)
}

// This is none if the neighbor makes the office an offer.
fn silence_of(neighbor: Office, post: Post, office: Office, addressee: Office) -> Silence? {
  require office != addressee and post.treaties.links(office, neighbor)
  claim result == true_silence(neighbor, post, office, addressee)

  path = post.routes.path(neighbor, addressee) else return :knows_no_way
  if path.first() is some(next) and not post.treaties.links(neighbor, next) { return :knows_no_way }
  if path.has(office) { return :leads_back }
  if post.routes.tells(post.treaties, neighbor, office, addressee) { none } else { :wont_tell }
}

pub fn Offer.standing(self, best: Offer) -> Standing {
  if @neighbor == best.neighbor { return :best }
  if @role != best.role { return :less_profitable }
  if @path.size > best.path.size { :longer } else { :loses_the_tie }
}

// ## Held letters

pub data Bundle { key addressee: Office, count: Int }

// The letters that an office holds, with the largest bundle first, and then by name.
pub fn bundles(world: World, office: Office) -> List<Bundle> {
  spec held = world.post.held_at(office)
  claim every bundle in result { bundle.count == held[bundle.addressee] and bundle.count > 0 }
  claim result.sum(bundle => bundle.count) == world.post.held_by_office()[office]
  claim result.all_distinct(bundle => bundle.addressee)
  claim every i in 1..result.size { result[i - 1].count >= result[i].count }

  var found = List<Bundle>()
  for addressee, count in world.post.held_at(office) {
    if count > 0 { found.push(Bundle { addressee, count }) }
  }

  found.sorted_by(bundle => (-bundle.count, world.atlas.name(bundle.addressee)))
}

// ## What it takes for the lines to be true

spec fn are_true_lines(
  offers: [Offer],
  refusals: [Refusal],
  post: Post,
  office: Office,
  addressee: Office,
) -> Bool {
  has_heard_up_to(office_count, offers, refusals, post, office, addressee)
    and every i in 1..offers.size { not is_preferred(offers[i], offers[i - 1]) }
}

// Whether each neighbor by treaty below `end` has one true line, and nobody else has any.
spec fn has_heard_up_to(
  end: Int,
  offers: [Offer],
  refusals: [Refusal],
  post: Post,
  office: Office,
  addressee: Office,
) -> Bool {
  (every offer in offers { is_true_offer(offer, post, office, addressee) })
    and (every refusal in refusals { is_true_refusal(refusal, post, office, addressee) })
    and every other: Office {
      offers.count(offer => offer.neighbor == other)
          + refusals.count(refusal => refusal.neighbor == other)
        == if other < end and office != addressee and post.treaties.links(office, other) {
          1
        } else {
          0
        }
    }
}

spec fn is_true_offer(offer: Offer, post: Post, office: Office, addressee: Office) -> Bool {
  offer.role == post.treaties.role(office, offer.neighbor)
    and offer.role != :stranger
    and true_silence(offer.neighbor, post, office, addressee) is none
    and post.routes.path(offer.neighbor, addressee) is some(onward)
    and offer.path == [offer.neighbor] + onward
}

spec fn is_true_refusal(refusal: Refusal, post: Post, office: Office, addressee: Office) -> Bool {
  refusal.role == post.treaties.role(office, refusal.neighbor)
    and refusal.silence == true_silence(refusal.neighbor, post, office, addressee)
}

spec fn true_silence(neighbor: Office, post: Post, office: Office, addressee: Office) -> Silence? {
  if neighbor == addressee { return none }
  path = post.routes.path(neighbor, addressee) else return :knows_no_way
  onward = post.treaties.role(neighbor, path[0])
  if onward == :stranger { return :knows_no_way }
  if path.has(office) { return :leads_back }
  if post.treaties.role(neighbor, office) == :customer or onward == :customer { return none }
  :wont_tell
}

spec fn is_preferred(offer: Offer, other: Offer) -> Bool {
  if offer.role != other.role { return offer.role.rank < other.role.rank }
  if offer.path.size != other.path.size { return offer.path.size < other.path.size }
  offer.neighbor < other.neighbor
}

proof fn the_first_is_chosen(offers: [Offer], post: Post, office: Office, addressee: Office) {
  require every offer in offers {
    is_true_offer(offer, post, office, addressee) and not is_preferred(offer, offers[0])
  }

  require every other: Office {
    if office != addressee
        and post.treaties.links(office, other)
        and true_silence(other, post, office, addressee) is none {
      any offer in offers { offer.neighbor == other }
    }
  }

  claim if office != addressee {
    post.routes.choose(post.treaties, office, addressee) == offers.first()?.path
  }
}
