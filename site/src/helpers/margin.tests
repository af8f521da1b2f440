// Works the margin's controls, and reads what's written around the map.
import test_tabs { BoundingBox, BrowserTab, becomes_true, css }

pub const meddle = "Let the diplomats meddle"

// Signs a treaty from the margin, whose `terms` are such as "Orvia pays Paravel".
pub fn sign_in_margin(tab: BrowserTab, first: Str, second: Str, terms: Str) {
  tab.type("From", first)
  tab.type("To", second)
  tab.type("Their treaty", terms)
}

pub fn tear_up(tab: BrowserTab, first: Str, second: Str) {
  sign_in_margin(tab, first, second, "{first} and {second} have no treaty")
}

// That takes at most 60 rounds.
pub fn wait_for_the_news(tab: BrowserTab) {
  expect becomes_true(30s, () => not tab.is_visible("The news is still spreading…"))
}

// How many treaties the gazette says that there are.
pub fn treaty_count(tab: BrowserTab) -> Int? {
  tab.texts(css(".gazette .aside"))[0].words().list()[1].to_int()
}

// The letters posted, delivered, traveling and held.
pub fn tally(tab: BrowserTab) -> List<Int> {
  tab.texts(css(".tally dd")).filter_map(figure => figure.replace(",", "").to_int())
}

pub fn headline(tab: BrowserTab) -> Text { tab.texts(css(".headline"))[0] }

pub fn followed(tab: BrowserTab) -> (Int, Int) {
  [from, to] = ["From", "To"].filter_map(list => tab.value(list).to_int()) else {
    panic("each list shows an office")
  }

  (from, to)
}

// All that a click could change: the margin and its controls, what's kept, the focus, the zoom
// and how far the page is scrolled. The hint comes and goes with the pointer.
pub fn state_of(tab: BrowserTab) -> (List<Text>, List<Text?>, List<Int>, List<BoundingBox>) {
  (
    tab.texts(css("footer, aside"))
      + ["From", "To", "Their treaty", "Route book"].map(list => tab.value(list)),
    tab.stored_keys(:local).map(key => tab.stored(:local, key)),
    ["aside :focus", "input:checked", "[aria-pressed=true]"].map(kind => tab.count(css(kind))),
    tab.bounding_boxes(css("canvas, .name")),
  )
}

// What the open route book begins with.
pub fn book_route(tab: BrowserTab) -> Text { tab.texts(css(".book .route"))[0] }

// Its lines, each such as "Paravel, equal: Best, 1 treaty".
pub fn book_lines(tab: BrowserTab) -> List<Text> {
  (neighbors, remarks) = (tab.texts(css(".line .neighbor")), tab.texts(css(".line .remark")))
  lengths = tab.texts(css(".line .length"))
  List.filled_by(neighbors.size, i => {
    "{neighbors[i]}: {remarks[i]}" + if lengths.get(i) is some(length) { ", {length}" } else { "" }
  })
}
