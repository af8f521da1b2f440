// The album page: a title, the map, and a margin to write in.
import ./views/journey { Journey }
import ./views/pens { Pens }
import ./views/plate { Plate }
import ./views/tally { Tally }

view Page() {
  <main class="album">
    <header>
      <h1>"Mail by Treaty"</h1>
    </header>
    <Plate/>
    <footer><Tally/></footer>
    <aside>
      <Pens/>
      <Journey/>
    </aside>
  </main>
}
