// The lines under the map, and stepping through the news as the player sees it.
import test_tabs { BoundingBox, BrowserTab, css, open_tab, wait }
import ../helpers/layout { are_controls_in_view, is_within }
import ../helpers/margin { book_lines, book_route, headline, meddle, tally, tear_up, treaty_count }
import ../helpers/tabs { open_undrawn }

with test_tabs

const stop = "Stop for the news"

// What the line under the map adds, at a stop.
fn bulletin(tab: BrowserTab) -> Text? {
  found = tab.texts(css(".bulletin span")).first()
  expect tab.is_visible("Resume") == (found is not none)
  found
}

fn resume(tab: BrowserTab) -> Text? {
  tab.click("Resume")
  wait(1s)
  bulletin(tab)
}

fn at_the_quarrel() -> BrowserTab {
  tab = open_undrawn()
  tab.click(stop)
  tab.type("Route book", "Ammery")
  tear_up(tab, "Mirabel", "Lumley")
  expect bulletin(tab) == "The news sets out."
  tab
}

test "a book keeps up with each round, as the player steps through the news" {
  set_time_limit(5m)
  tab = at_the_quarrel()
  before = tally(tab)
  wait(2s)
  expect tally(tab) == before and headline(tab) == "Lumley and Mirabel tear up their treaty."
  expect book_route(tab) == "Ammery › Belisar › Mirabel › Lumley"
  expect book_lines(tab)[0] == "Belisar, supplier: Best, 3 treaties"

  expect resume(tab) == "Round 1 changed 40 routes."
  expect book_route(tab) == "Ammery › Belisar › Mirabel › Lumley Out of date"
  expect book_lines(tab) == [
    "Belisar, supplier: Knows no way",
    "Ebrin, customer: Leads back here",
    "Ostrey, customer: Leads back here",
  ]

  expect resume(tab) == "Round 2 changed 36 routes." and book_route(tab) == "No route"
  for i, changed in [32, 32, 27, 23] {
    expect resume(tab) == "Round {i + 3} changed {changed} routes."
  }

  expect resume(tab) is none and tab.is_visible("With 26 treaties, 190 of the 380 routes are cut.")
}

test "Undo or Start over at a stop stays paused, and the rounds count from there" {
  set_time_limit(5m)
  tab = at_the_quarrel()
  expect resume(tab) is not none and resume(tab) == "Round 2 changed 36 routes."
  tab.click(each("Undo", "Start over"))
  wait(1s)
  expect bulletin(tab) == "The news sets out."
  for i, changed in [52, 52, 63, 55, 32, 27, 23] {
    expect resume(tab) == "Round {i + 1} changed {changed} routes."
  }

  expect resume(tab) is none and tab.is_visible("With 27 treaties, all mail gets through.")
}

test "the page stops for the diplomats' news too, and the switch lasts until a reload" {
  set_time_limit(10m)
  tab = open_undrawn()
  expect not tab.is_checked(stop)
  tab.click(stop)
  tab.type("Route book", "Orvia")
  wait(20s)
  expect bulletin(tab) == "The news sets out." and tab.is_checked(meddle)
  expect headline(tab) == "Paravel and Orvia tear up their treaty."
  expect book_route(tab) == "Orvia › Paravel Out of date"
  expect book_lines(tab) == ["Fennick, supplier: Best, 12 treaties", "Sorrel, equal: Won't tell"]

  expect resume(tab) == "Round 1 changed 2 routes." and resume(tab) is none
  wait(15s)
  expect bulletin(tab) is none and headline(tab) == "Paravel and Orvia tear up their treaty."
  wait(3s)
  expect bulletin(tab) == "The news sets out." and tab.stored_keys(:local) == []

  tab.click("Turn the page")
  expect tab.is_checked(stop) and bulletin(tab) is none
  tab.reload()
  expect not tab.is_checked(stop)
  tab.click("Turn back")
  expect treaty_count(tab) == 27
}

test "a stop outlasts following mail and switching off, and a change then ends it" {
  tab = open_tab("/")
  tab.click(stop)
  expect bulletin(tab) is none
  tear_up(tab, "Mirabel", "Lumley")
  tab.click("Swap")
  tab.type("Route book", "Orvia")
  tab.click(stop)
  expect bulletin(tab) == "The news sets out."
  tab.click("Undo")
  expect bulletin(tab) is none
}

test "a pause by hand adds nothing to the line, and a change turns it into a stop" {
  tab = open_tab("/")
  tab.click("Pause")
  tab.click(stop)
  expect tab.is_visible("Resume") and tab.count(css(".bulletin span")) == 0
  tear_up(tab, "Mirabel", "Lumley")
  expect bulletin(tab) == "The news sets out."
}

test "at any width of window, a stop's line can be read to its end" {
  set_time_limit(5m)
  tab = open_undrawn()
  tab.click(stop)
  tear_up(tab, "Mirabel", "Lumley")
  expect resume(tab) == "Round 1 changed 40 routes."

  // The layout changes at 896, 1088 and 1216.
  for width in [320, 390, 895, 896, 1087, 1088, 1215, 1216, 1440] {
    tab.resize(width, 700)
    for part in ["html", ".state", ".state p", ".bulletin"] {
      expect not tab.overflows_horizontally(css(part))
    }
  }
}

// Whether the whole map, the line under it and Resume are in the window, and clear of each other.
fn can_step_in(tab: BrowserTab, width: Int, height: Int) -> Bool {
  window = BoundingBox { x: 0.0, y: 0.0, width: F64(width), height: F64(height) }
  button = tab.bounding_box("Resume")
  is_within(button, window)
    and tab.bounding_boxes(css("canvas, .gazette p, .bulletin"))
      .all(part => is_within(part, window) and not part.overlaps(button))
    and not tab.bounding_box(css(".tally")).overlaps(button)
}

test "on a phone, all seven stops can be stepped through with the map in view and no scrolling" {
  set_time_limit(10m)
  (width, height) = each((390, 800), (320, 480), (844, 390), (568, 320))
  tab = open_undrawn(width, height)
  tab.click(stop)
  tear_up(tab, "Mirabel", "Lumley")
  tab.type("Route book", "Ammery")
  tab.scroll_by(css(".book"), 0.0, tab.bounding_box(css("canvas")).y - 8.0)
  (map, button) = (tab.bounding_box(css("canvas")), tab.bounding_box("Resume"))
  var bulletins = List<Text>()
  while bulletin(tab) is some(news) {
    bulletins.push(news)
    expect can_step_in(tab, width, height) and not tab.overflows_horizontally(css("html"))
    expect tab.bounding_box(css("canvas")) == map and tab.bounding_box("Resume") == button
    tab.tap("Resume")
    wait(1s)
  }

  expect bulletins.size == 7 and bulletins[6] == "Round 6 changed 23 routes."
  expect tab.bounding_box("Pause") == button and map.width >= 290.0 and map.height >= 220.0
}

test "beside the map, Resume stays with the switches and the other buttons" {
  set_time_limit(5m)
  tab = at_the_quarrel()
  tab.resize(1280, 640)
  expect can_step_in(tab, 1280, 640) and are_controls_in_view(tab, 1280, 640)
}

test "at any width of window, the gazette's sentences can be read to their ends" {
  set_time_limit(5m)
  tab = open_tab("/")

  // The tenth page has a long headline.
  for _ in 1..10 { tab.click("Turn the page") }
  expect tab.is_visible("Try tearing up the treaty between Ammery and Wexmark.")
  for width in 320..=1440 by 16 {
    tab.resize(width, 700)
    expect not tab.overflows_horizontally(css(".gazette .headline"))
    expect not tab.overflows_horizontally(css(".gazette .aside"))
  }
}
