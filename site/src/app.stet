// The album page: a title, the map, and a margin to write in.
import widgets/toasts
import ./desk
import ./presses { GuardedPage }
import ./reading
import ./views/collection { Collection }
import ./views/controls { Controls }
import ./views/gazette { Gazette }
import ./views/journey { Journey }
import ./views/pens { Pens }
import ./views/plate { Plate }
import ./views/route_book { RouteBook }
import ./views/tally { Tally }
import ./world { World }
import ./writers { Writers }

// The player changes treaties only by way of the function that keeps them, and the writers get
// their turn only in a tick.
claim never uses World.adopt except [desk.adopt, World.step]
claim never uses Writers.step except [World.step]
claim never uses writers.keep_up except [World.step]

view Page() {
  <GuardedPage class="album" on.keydown.escape={reading.close()}>
    <header>
      <h1>"Mail by Treaty"</h1>
      <p class="aside">
        "An office prefers a customer, then an equal, then a supplier. It carries mail between two "
        "neighbors only if one of them pays it."
      </p>
    </header>
    <Plate/>
    <footer><Gazette/><Tally/></footer>
    <aside>
      <div class="notes">
        <Pens/>
        <Journey/>
        <RouteBook/>
        <Collection/>
      </div>
      <Controls/>
    </aside>
    <p class="folio">"Page {desk.world.page}"</p>
    <toasts.ToastList/>
  </GuardedPage>
}
