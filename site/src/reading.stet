// Which route book is open. Only desk.stet can change the page, so reading a book changes nothing.
import ./book { Book }
import ./desk
import ./rules/treaties { Office }

pub var office: Office? = none
pub live book = @office.map(office => Book.of(desk.world, office))

pub fn open(office: Office) {
  claim never uses Storage
  claim desk.set_diplomats never called

  @office = office
  Window.scroll_into_view("book-opening")
}

pub fn close() { @office = none }
