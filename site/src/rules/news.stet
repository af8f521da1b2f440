// Who has something new to tell whom, after some treaties or routes have changed.
import ./routes { Path, Routes }
import ./treaties { Office, Treaties, office_count }

// News takes this long to cross a treaty.
pub const ticks_per_round = 27

// All that decides what the offices tell each other.
pub data Affairs { treaties: Treaties, routes: Routes }

// `is_withdrawal` says that the teller has stopped offering some route.
pub data Notice { teller: Office, listener: Office, is_withdrawal: Bool }

// The route that `teller` tells `listener` of, if any.
spec fn told(affairs: Affairs, teller: Office, listener: Office, addressee: Office) -> Path? {
  if not affairs.routes.tells(affairs.treaties, teller, listener, addressee) { return none }
  affairs.routes.path(teller, addressee)
}

// Whether the two have a treaty, over which the teller now says something else than it did.
spec fn differs(before: Affairs, after: Affairs, teller: Office, listener: Office) -> Bool {
  after.treaties.links(teller, listener) and any addressee: Office {
    told(before, teller, listener, addressee) != told(after, teller, listener, addressee)
  }
}

spec fn withdraws(before: Affairs, after: Affairs, teller: Office, listener: Office) -> Bool {
  any addressee: Office {
    told(before, teller, listener, addressee) is not none
      and told(after, teller, listener, addressee) is none
  }
}

// Whether these are the notices of just those who have news, and say truly if it's a withdrawal.
pub spec fn are_notices(found: [Notice], before: Affairs, after: Affairs) -> Bool {
  every teller: Office {
    every listener: Office {
      every is_withdrawal: Bool {
        found.has(Notice { teller, listener, is_withdrawal })
          == (differs(before, after, teller, listener)
            and is_withdrawal == withdraws(before, after, teller, listener))
      }
    }
  }
}

pub fn notices(before: Affairs, after: Affairs) -> List<Notice> {
  claim are_notices(result, before, after)

  var found = List<Notice>()
  for teller in 0..office_count {
    for listener in 0..office_count {
      invariant every news: Notice {
        found.has(news)
          == ((news.teller < teller or (news.teller == teller and news.listener < listener))
            and notice(before, after, news.teller, news.listener) == news)
      }

      if notice(before, after, teller, listener) is some(news) { found.push(news) }
    }
  }

  found
}

fn notice(before: Affairs, after: Affairs, teller: Office, listener: Office) -> Notice? {
  claim result
    == if differs(before, after, teller, listener) {
      some(Notice { teller, listener, is_withdrawal: withdraws(before, after, teller, listener) })
    } else {
      none
    }

  if not after.treaties.links(teller, listener) { return none }
  var has_news = false
  for addressee in 0..office_count {
    was_told = before.routes.tells(before.treaties, teller, listener, addressee)
    is_told = after.routes.tells(after.treaties, teller, listener, addressee)
    if was_told and not is_told { return Notice { teller, listener, is_withdrawal: true } }
    is_same =
      was_told and before.routes.path(teller, addressee) == after.routes.path(teller, addressee)
    if is_told and not is_same { has_news = true }
  }

  if has_news { Notice { teller, listener, is_withdrawal: false } } else { none }
}

// Whether the office has the treaties that it had, and none of these notices is for it.
pub spec fn is_left_alone(
  office: Office,
  found: [Notice],
  before: Affairs,
  after: Affairs,
) -> Bool {
  found.all(news => news.listener != office) and every other: Office {
    before.treaties.role(office, other) == after.treaties.role(office, other)
  }
}

// No office changes its mind without some news to show for it.
pub proof fn no_surprises(
  found: [Notice],
  before: Affairs,
  after: Affairs,
  office: Office,
  addressee: Office,
) {
  require are_notices(found, before, after)
  claim if is_left_alone(office, found, before, after) {
    after.routes.choose(after.treaties, office, addressee)
      == before.routes.choose(before.treaties, office, addressee)
  }

  if is_left_alone(office, found, before, after) {
    prove every teller: Office {
      not found.has(Notice {
        teller,
        listener: office,
        is_withdrawal: withdraws(before, after, teller, office),
      }) and told(before, teller, office, addressee) == told(after, teller, office, addressee)
    }
  }
}
