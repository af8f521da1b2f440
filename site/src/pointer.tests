import json
import shading { vec2 }
import test_tabs { css, wait }
import ./draw/inks
import ./helpers/first_page { first_atlas, office_named, road_between, seal }
import ./helpers/layout { is_within, on_canvas }
import ./helpers/margin {
  book_lines, book_route, followed, headline, meddle, tear_up, treaty_count, wait_for_the_news,
}
import ./helpers/picture { along, count_ink }
import ./helpers/pointing {
  click_here, click_in, click_label, click_on_map, drag_on_map, point_at_label, point_on_map,
}
import ./helpers/tabs { develop, open_album, open_undrawn }
import ./leaf { Leaf }
import ./map/founding { Founding }
import ./map/road { Road }
import ./rules/pairs { Pair }
import ./rules/treaties { Treaties, office_count }

with test_tabs

// ## Names and tags

test "a click on a country's name opens its book, and does nothing else" {
  set_time_limit(5m)
  tab = open_undrawn()
  wait(500ms)
  before = followed(tab)
  point_at_label(tab, tab.bounding_box(css(".name", text: "Orvia")))
  expect tab.texts(css(".hint")) == ["Click to open Orvia's route book."]
  click_here(tab)
  expect book_route(tab) == "Orvia › Paravel" and book_lines(tab).size == 3
  expect treaty_count(tab) == 27 and followed(tab) == before and tab.is_checked(meddle)

  click_label(tab, tab.bounding_box(css(".name", text: "Paravel")))
  expect book_route(tab) == "Delivered here"
  tab.press("escape")
  expect tab.count(css(".book")) == 0
}

test "in a stranded half of the map, a tag opens a book whose held letters add up to it" {
  set_time_limit(10m)
  tab = open_undrawn()
  tear_up(tab, "Mirabel", "Lumley")
  wait(1m)
  tab.type("Route book", "Paravel")
  expect book_route(tab) == "No route"
    and book_lines(tab) == ["Corvane, supplier: Knows no way", "Orvia, equal: Won't tell"]

  tab.click("Pause")
  tag = css(".name.sender + .held")
  click_label(tab, tab.bounding_box(tag))
  entries = tab.texts(css(".bundles button"))
  counts = entries.filter_map(entry => entry.cut(' ').0.to_int())
  expect entries[0].ends_with(" for Lumley") and counts[0] >= 24
  expect tab.texts(tag) == ["{counts.sum()} held"]

  tab.click(entries[1])
  (from, to) = followed(tab)
  expect from == office_named("Mirabel") and entries[1].ends_with(" for {first_atlas().name(to)}")
}

// On a phone, many of them lie over a treaty, or within a finger's reach of a seal.
test "the end of every name and tag opens its own book, whatever is under it" {
  set_time_limit(10m)
  (width, height, is_zoomed) = each((390, 1400, false), (1440, 900, true))
  tab = open_undrawn(width, height)
  tab.store(:local, "album/page/1", json.encode(Leaf(all_equals(), Pair { from: 0, to: 1 })))
  tab.reload()
  wait(10s)
  tab.click("Pause")
  if is_zoomed { tab.click("Zoom in") }
  wait(500ms)
  map = tab.bounding_box(css("canvas"))
  for labels in [".name", ".held"].map(kind => tab.bounding_boxes(css(kind))) {
    expect labels.size == office_count and labels.count(label => is_within(label, map)) > 1
    for office, label in labels {
      if not is_within(label, map) { continue }
      click_label(tab, label, along: if office % 2 == 0 { 0.1 } else { 0.9 })
      expect tab.value("Route book") == "{office}"
    }
  }

  expect treaty_count(tab) == 27 and followed(tab) == (0, 1)
}

// With the first page's treaties all made equal, every office holds some mail.
fn all_equals() -> Treaties {
  var treaties = Treaties()
  for treaty in Founding(1).treaties.list() { treaties.set(treaty.first, treaty.second, :equal) }
  treaties
}

test "a finger's tap on a name presses nothing that the opening book scrolls under it" {
  set_time_limit(5m)
  tab = open_undrawn(390, 480)
  tear_up(tab, "Mirabel", "Lumley")
  tab.reload()
  tab.click("Pause")
  before = followed(tab)
  for name in ["Paravel", "Orvia", "Ebrin", "Mirabel", "Saltby", "Fennick"] {
    tab.focus(css("canvas"))
    (map, label) = (tab.bounding_box(css("canvas")), tab.bounding_box(css(".name", text: name)))
    click_in(tab, css("canvas"), (label.x - map.x + 9.0, label.y - map.y + 4.0), :finger)
    expect tab.value("Route book") == "{office_named(name)}" and followed(tab) == before
    expect tab.count(css("aside :focus, .route-book:focus")) == 0
  }
}

test "a tag that goes while it's pressed still opens its book" {
  set_time_limit(5m)
  tab = open_undrawn()
  tear_up(tab, "Mirabel", "Lumley")
  wait(3s)
  tag = css(".name.sender + .held")
  point_at_label(tab, tab.bounding_box(tag))
  tab.pointer_down()
  tab.press_in("Undo", "enter")
  wait(3s)
  expect tab.count(tag) == 0
  tab.pointer_up()
  expect tab.value("Route book") == "{office_named("Mirabel")}" and treaty_count(tab) == 27
}

test "a drag that begins on a name pans the map, and opens no book" {
  set_time_limit(5m)
  (tab, name) = (open_undrawn(), css(".name", text: "Corvane"))
  tab.click("Zoom in")
  wait(500ms)
  before = tab.bounding_box(name)
  point_at_label(tab, before)
  tab.pointer_down()
  point_at_label(tab, before, along: 1.5)
  tab.pointer_up()
  expect (tab.bounding_box(name).x - before.x - before.width).abs() < 2.0
  expect tab.count(css(".book")) == 0 and treaty_count(tab) == 27
}

// ## Seals and treaties

test "a click tears a treaty up, and the bad news travels outward from it" {
  set_time_limit(5m)
  (tab, torn) = (open_album(), road_between("Lumley", "Mirabel"))
  click_on_map(tab, torn.point(0.5))
  develop(tab)
  onward = road_between("Mirabel", "Belisar")
  expect count_ink(tab, along(onward, right: 0.8), inks.red) > 0

  wait(1s)
  develop(tab)
  expect count_ink(tab, along(torn), inks.gold) == 0
  expect count_ink(tab, along(onward), inks.gold) > 3
}

test "a drag from a seal signs a treaty with the chosen pen, and Undo takes it back" {
  set_time_limit(5m)
  (tab, crossing) = (open_album(), road_between("Rooke", "Fennick"))
  expect tab.is_disabled("Undo")
  tab.click("Equals")
  point_on_map(tab, seal("Rooke"))
  tab.pointer_down()
  point_on_map(tab, crossing.point(0.5))
  expect tab.is_visible("Drag to another country.")
  develop(tab)
  drawn = Road.between(seal("Rooke"), crossing.point(0.5))
  expect count_ink(tab, along(drawn, right: 0.42), inks.navy) > 3

  point_on_map(tab, seal("Fennick") + vec2(0, -7))
  expect tab.is_visible("Let go to sign: Rooke and Fennick are equals.")
  tab.pointer_up()
  develop(tab)
  expect count_ink(tab, along(crossing, right: 1.2), inks.green) > 0  // They trade their news.
  wait(500ms)
  develop(tab)
  expect count_ink(tab, along(crossing, right: 0.42), inks.navy) > 3

  tab.click("Undo")
  wait(1s)
  develop(tab)
  expect count_ink(tab, along(crossing, right: 0.42), inks.navy) == 0 and tab.is_disabled("Undo")
}

test "the office that a drag starts from is the one that pays" {
  set_time_limit(5m)
  tab = open_album()
  drag_on_map(tab, seal("Fennick"), seal("Rooke"))
  point_on_map(tab, road_between("Rooke", "Fennick").point(0.5))
  expect tab.is_visible("Fennick pays Rooke. Click to tear it up.")
}

test "a click on one seal and then another follows the mail between them" {
  set_time_limit(5m)
  tab = open_album()
  click_on_map(tab, seal("Korvat"))
  point_on_map(tab, seal("Rooke"))
  expect tab.has_text(css(".hint"), "or click to follow mail from Korvat to Rooke.")
  click_on_map(tab, seal("Rooke"))
  expect tab.texts(css(".stops")) == ["Korvat › Ister › Rooke"]
  expect not tab.is_checked(meddle)

  // The first seal may be the addressee's of the mail that's being followed already.
  wait(600ms)
  click_on_map(tab, seal("Rooke"))
  click_on_map(tab, seal("Saltby"))
  expect tab.texts(css(".stops")) == ["Rooke › Saltby"]
}

test "a drag that ends at sea, or that draws a treaty that's in force, changes nothing" {
  set_time_limit(5m)
  (tab, compass) = (open_undrawn(), vec2(0, 0))
  wait(500ms)
  for (from, to, hint) in [
    (seal("Orvia"), compass, "Drag to another country."),
    (seal("Paravel"), seal("Corvane"), "Let go to sign: Paravel pays Corvane."),
  ] {
    point_on_map(tab, from)
    tab.pointer_down()
    point_on_map(tab, to)
    expect tab.texts(css(".hint")) == [hint]
    tab.pointer_up()
    expect treaty_count(tab) == 27
    expect followed(tab) == (office_named("Orvia"), office_named("Paravel"))
    expect tab.is_checked(meddle) and tab.is_disabled("Undo") and tab.stored_keys(:local) == []
  }
}

test "a drag the other way along a treaty makes its supplier pay" {
  set_time_limit(5m)
  tab = open_undrawn()
  wait(500ms)
  drag_on_map(tab, seal("Corvane"), seal("Paravel"))
  expect headline(tab) == "Signed: Corvane pays Paravel."
  wait_for_the_news(tab)
  expect tab.is_visible("With 27 treaties, 34 of the 380 routes are cut.")
}

test "a second finger turns a drag into a pinch, which signs nothing" {
  set_time_limit(5m)
  (tab, map) = (open_undrawn(390, 800), css("canvas"))
  wait(500ms)
  (from_x, from_y) = on_canvas(tab.bounding_box(map), seal("Orvia"))
  (x, y) = on_canvas(tab.bounding_box(map), seal("Ebrin"))
  tab.finger_down(map, from_x, from_y)
  tab.finger_move(map, x, y)
  expect tab.texts(css(".hint")) == ["Let go to sign: Orvia pays Ebrin."]
  tab.finger_down(map, x - 50.0, y, finger: 2)
  expect tab.count(css(".hint")) == 0 and tab.is_disabled("Zoom out")

  tab.finger_move(map, x - 100.0, y, finger: 2)
  for finger in each([1, 2], [2, 1]) { tab.finger_up(finger: finger) }
  expect tab.is_enabled("Zoom out") and treaty_count(tab) == 27 and tab.is_disabled("Undo")
}
