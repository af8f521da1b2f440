// The list of route books, and the one that's open.
import icons { Icon }
import ../book { Book, Offer, Standing }
import ../desk
import ../reading
import ../rules/treaties { Office, Role }
import ../words

pub view RouteBook() {
  live offices = desk.world.atlas.offices_by_name()

  // The section takes the focus if the control that has it goes.
  <section class="route-book" tabindex="-1">
    <h2><label for="books">"Route book"</label></h2>
    <div class="shelf">
      <select id="books" value={reading.office} on.change={choose(value)}>
        <option value="">"Choose an office…"</option>
        for office in @offices {
          <option value="{office}">{desk.world.atlas.name(office)}</option>
        }
      </select>
      if reading.office is not none {
        <button class="icon" aria-label="Close the book" on.click={reading.close()}>
          <Icon name={icons.x}/>
        </button>
      }
    </div>
    if reading.book is some(book) { <OpenBook book={book} key={book.office}/> }
    <div id="book-opening"></div>
  </section>
}

fn choose(office: Office?) {
  if office is some(chosen) { reading.open(chosen) } else { reading.close() }
}

view OpenBook(book: Book) {
  live atlas = desk.world.atlas

  <article class="book" aria-labelledby="book-title">
    <h3 id="book-title">"{@atlas.name(book.office)}, on mail for {@atlas.name(book.addressee)}"</h3>
    <p class="route" class.stranded={book.route is none}>
      <span>{words.route(book, @atlas)}</span>
      if book.is_out_of_date { " " <strong class="stale">"Out of date"</strong> }
    </p>
    <ul class="lines">
      for offer in book.offers {
        <OfferLine office={book.office} offer={offer} standing={offer.standing(book.offers[0])}/>
      }
      for refusal in book.refusals {
        <li class="line silent">
          <Heading neighbor={refusal.neighbor} role={refusal.role} remark={refusal.silence.words}/>
        </li>
      }
    </ul>
    <HeldLetters office={book.office}/>
  </article>
}

view HeldLetters(office: Office) {
  live bundles = book.bundles(desk.world, office)

  <h3 class="holding">
    if @bundles.is_empty() { "No letters are held here." } else { "Held here" }
  </h3>
  <ul class="bundles">
    for bundle in @bundles {
      <li>
        <button title="Follow this mail" on.click={desk.follow(office, bundle.addressee)}>
          "{bundle.count} for {desk.world.atlas.name(bundle.addressee)}"
        </button>
      </li>
    }
  </ul>
}

view OfferLine(office: Office, offer: Offer, standing: Standing) {
  <li>
    <button
      class="plain line"
      class.best={standing == :best}
      class.traced={reading.traced?.neighbor == offer.neighbor}
      on.pointerenter={reading.point_at(offer.neighbor)}
      on.pointerleave={reading.point_at(none)}
      on.click={reading.pick(offer.neighbor)}
      on.focus={reading.pick(offer.neighbor)}
      on.blur={reading.pick(none)}
    >
      <Heading neighbor={offer.neighbor} role={offer.role} remark={standing.words}/>
      " "
      <span class="way">
        <span class="length">{offer.path.size.with_noun("treaty", "treaties")}</span>
        ": {words.way(office, offer.path, desk.world.atlas)}"
      </span>
    </button>
  </li>
}

view Heading(neighbor: Office, role: Role, remark: Str) {
  <span class="neighbor"><b>{desk.world.atlas.name(neighbor)}</b>", {role.name}"</span>
  " "
  <span class="remark">{remark}</span>
}
