// The list of route books, and the one that's open.
import icons { Icon }
import ../book { Book, Offer }
import ../desk
import ../reading
import ../rules/treaties { Office, Role }
import ../words

pub view RouteBook() {
  live offices = desk.world.atlas.offices_by_name()

  // The section takes the focus if the control that has it goes.
  <section class="route-book" class.open={reading.office is not none} tabindex="-1">
    <h2><label for="books">"Route book"</label></h2>
    <div class="shelf">
      <select id="books" value={reading.office} on.change={choose(value)}>
        <option value="">"Choose an office…"</option>
        for office in @offices {
          <option value="{office}">{desk.world.atlas.name(office)}</option>
        }
      </select>
      if reading.office is not none {
        <button class="icon" aria-label="Close the book" on.click={reading.close()}>
          <Icon name={icons.x}/>
        </button>
      }
    </div>
    if reading.book is some(book) { <OpenBook book={book} key={book.office}/> }
    <div id="book-opening"></div>
  </section>
}

fn choose(office: Office?) {
  if office is some(chosen) { reading.open(chosen) } else { reading.close() }
}

view OpenBook(book: Book) {
  live atlas = desk.world.atlas

  <article class="book" aria-labelledby="book-title">
    <h3 id="book-title">"{@atlas.name(book.office)}, on mail for {@atlas.name(book.addressee)}"</h3>
    <p class="route" class.stranded={book.route is none}>
      <span>{words.route(book, @atlas)}</span>
      if book.is_out_of_date { " " <strong class="stale">"Out of date"</strong> }
    </p>
    <ul class="lines">
      for offer in book.offers { <OfferLine offer={offer} book={book}/> }
      for refusal in book.refusals {
        <li class="line silent">
          <Heading neighbor={refusal.neighbor} role={refusal.role} remark={refusal.silence.words}/>
        </li>
      }
    </ul>
    <HeldLetters office={book.office}/>
  </article>
}

view HeldLetters(office: Office) {
  live bundles = book.bundles(desk.world, office)

  <h3 class="holding">
    if @bundles.is_empty() { "No letters are held here." } else { "Held here" }
  </h3>
  <ul class="bundles">
    for bundle in @bundles {
      <li>
        <button title="Follow this mail" on.click={desk.follow(office, bundle.addressee)}>
          "{bundle.count} for {desk.world.atlas.name(bundle.addressee)}"
        </button>
      </li>
    }
  </ul>
}

view OfferLine(offer: Offer, book: Book) {
  live standing = offer.standing(book.offers[0])

  <li class="line" class.best={@standing == :best}>
    <Heading neighbor={offer.neighbor} role={offer.role} remark={@standing.words}/>
    " "
    <span class="way">
      <span class="length">{offer.path.size.with_noun("treaty", "treaties")}</span>
      ": {words.way(book.office, offer.path, desk.world.atlas)}"
    </span>
  </li>
}

view Heading(neighbor: Office, role: Role, remark: Str) {
  <span class="neighbor"><b>{desk.world.atlas.name(neighbor)}</b>", {role.name}"</span>
  " "
  <span class="remark">{remark}</span>
}
