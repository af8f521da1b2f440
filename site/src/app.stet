// The album page: a title, the map, and a margin to write in.
import widgets/toasts
import ./views/collection { Collection }
import ./views/controls { Controls }
import ./views/gazette { Gazette }
import ./views/journey { Journey }
import ./views/pens { Pens }
import ./views/plate { Plate }
import ./views/tally { Tally }

view Page() {
  <main class="album">
    <header>
      <h1>"Mail by Treaty"</h1>
    </header>
    <Plate/>
    <footer><Gazette/><Tally/></footer>
    <aside>
      <Pens/>
      <Journey/>
      <Collection/>
      <Controls/>
    </aside>
    <toasts.ToastList/>
  </main>
}
