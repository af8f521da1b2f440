// Who has something new to tell whom, after some treaties or routes have changed.
import ./routes { Routes }
import ./treaties { Office, Treaties, office_count }

// All that decides what the offices tell each other.
pub data Affairs { treaties: Treaties, routes: Routes }

// `is_withdrawal` says that the teller has stopped offering some route.
pub data Notice { teller: Office, listener: Office, is_withdrawal: Bool }

pub fn notices(before: Affairs, after: Affairs) -> List<Notice> {
  var found = List<Notice>()
  for teller in 0..office_count {
    for listener in 0..office_count {
      if notice(before, after, teller, listener) is some(news) { found.push(news) }
    }
  }

  found
}

fn notice(before: Affairs, after: Affairs, teller: Office, listener: Office) -> Notice? {
  if not after.treaties.links(teller, listener) { return none }
  var has_news = false
  for addressee in 0..office_count {
    was_told = before.routes.tells(before.treaties, teller, listener, addressee)
    is_told = after.routes.tells(after.treaties, teller, listener, addressee)
    if was_told and not is_told { return Notice { teller, listener, is_withdrawal: true } }
    is_same =
      was_told and before.routes.path(teller, addressee) == after.routes.path(teller, addressee)
    if is_told and not is_same { has_news = true }
  }

  if has_news { Notice { teller, listener, is_withdrawal: false } } else { none }
}
