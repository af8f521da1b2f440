import test_tabs { BrowserTab, css, open_tab }
import ../helpers/first_page { road_between }
import ../helpers/picture { count_ink }
import ../helpers/tabs { develop, open_album }

with test_tabs

fn offer(neighbor: Str) -> Text { css("button.line", showing: "{neighbor},") }

// Which of these treaties have beads on them.
fn beaded(tab: BrowserTab) -> List<Bool> {
  develop(tab)
  [
    ("Orvia", "Paravel"), ("Orvia", "Fennick"), ("Marrow", "Saltby"), ("Corvane", "Paravel"),
    ("Orvia", "Sorrel"),
  ].map(((from, to)) => count_ink(tab, picture.along(road_between(from, to)), inks.violet) > 3)
}

test "pointing at an offer, or focusing it, traces its whole route on the map" {
  set_time_limit(5m)
  tab = open_album(1280, 800)
  (direct, around, nothing) =
    ([true, false, false, false, false], [false, true, true, true, false], [false; 5])
  tab.type("Route book", "Orvia")
  expect beaded(tab) == nothing
  tab.hover(offer("Fennick"))
  expect beaded(tab) == around
  tab.focus(offer("Paravel"))
  expect beaded(tab) == direct
  tab.hover(css("h1"))
  tab.press("tab")
  expect beaded(tab) == around
  tab.press("tab")
  expect beaded(tab) == nothing
}

test "on a phone, a tapped offer stays traced until the book is closed" {
  set_time_limit(5m)
  tab = open_album(390, 800)
  tab.type("Route book", "Orvia")
  tab.tap(offer("Fennick"))
  expect beaded(tab) == [false, true, true, true, false]
  tab.tap("Close the book")
  tab.type("Route book", "Orvia")
  expect beaded(tab) == [false; 5]
}

test "an offer that leaves the book under the pointer isn't traced when it comes back" {
  tab = open_tab("/")
  tab.type("Route book", "Orvia")
  tab.hover(offer("Fennick"))
  expect tab.texts(css(".traced b")) == ["Fennick"]
  tab.press_in("Swap", "enter")
  tab.hover(css("h1"))
  tab.press_in("Swap", "enter")
  expect tab.count(offer("Fennick")) == 1 and tab.count(css(".traced")) == 0
}
