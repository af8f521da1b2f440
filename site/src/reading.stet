// Which route book is open, and which of its offers is traced. Only desk.stet can change the page,
// so reading a book changes nothing.
import ./book { Book, Offer }
import ./desk
import ./rules/treaties { Office }

pub var office: Office? = none
pub live book = @office.map(office => Book.of(desk.world, office))

// The neighbor whose offer the pointer is on, and the one whose offer was focused or tapped.
var pointed: Office? = none
var picked: Office? = none

pub live traced = offer_from(@pointed) else offer_from(@picked)

fn offer_from(neighbor: Office?) -> Offer? {
  (try @book).offers.first_where(offer => offer.neighbor == neighbor)
}

pub fn open(office: Office) {
  claim never uses Storage
  claim desk.set_diplomats never called

  (@office, @pointed, @picked) = (office, none, none)
  Window.scroll_into_view("book-opening")
}

pub fn close() { @office = none }

pub fn point_at(neighbor: Office?) { @pointed = neighbor }

// An offer that's picked takes over from a pointer that's resting on another.
pub fn pick(neighbor: Office?) {
  @picked = neighbor
  if neighbor is not none { @pointed = none }
}

// An offer that leaves the book sends no event, and mustn't be traced again if it comes back.
task forget_lost_offers {
  run while is_lost(@pointed) or is_lost(@picked)

  if is_lost(@pointed) { @pointed = none }
  if is_lost(@picked) { @picked = none }
}

fn is_lost(neighbor: Office?) -> Bool { neighbor is not none and offer_from(neighbor) is none }
