import json
import test_tabs { css, wait }
import ./helpers/first_page { first_atlas, office_named }
import ./helpers/layout { is_within }
import ./helpers/margin { book_lines, book_route, followed, meddle, tear_up, treaty_count }
import ./helpers/pointing { click_here, click_in, click_label, point_at_label }
import ./helpers/tabs { open_undrawn }
import ./leaf { Leaf }
import ./map/atlas { Pair }
import ./map/founding { Founding }
import ./rules/treaties { Treaties, office_count }

with test_tabs

test "a click on a country's name opens its book, and does nothing else" {
  set_time_limit(5m)
  tab = open_undrawn()
  wait(500ms)
  before = followed(tab)
  point_at_label(tab, tab.bounding_box(css(".name", text: "Orvia")))
  expect tab.texts(css(".hint")) == ["Click to open Orvia's route book."]
  click_here(tab)
  expect book_route(tab) == "Orvia › Paravel" and book_lines(tab).size == 3
  expect treaty_count(tab) == 27 and followed(tab) == before and tab.is_checked(meddle)

  click_label(tab, tab.bounding_box(css(".name", text: "Paravel")))
  expect book_route(tab) == "Delivered here"
  tab.press("escape")
  expect tab.count(css(".book")) == 0
}

test "in a stranded half of the map, a tag opens a book whose held letters add up to it" {
  set_time_limit(10m)
  tab = open_undrawn()
  tear_up(tab, "Mirabel", "Lumley")
  wait(1m)
  tab.type("Route book", "Paravel")
  expect book_route(tab) == "No route"
    and book_lines(tab) == ["Corvane, supplier: Knows no way", "Orvia, equal: Won't tell"]

  tab.click("Pause")
  tag = css(".name.sender + .held")
  click_label(tab, tab.bounding_box(tag))
  entries = tab.texts(css(".bundles button"))
  counts = entries.filter_map(entry => entry.cut(' ').0.to_int())
  expect entries[0].ends_with(" for Lumley") and counts[0] >= 24
  expect tab.texts(tag) == ["{counts.sum()} held"]

  tab.click(entries[1])
  (from, to) = followed(tab)
  expect from == office_named("Mirabel") and entries[1].ends_with(" for {first_atlas().name(to)}")
}

// On a phone, many of them lie over a treaty, or within a finger's reach of a seal.
test "the end of every name and tag opens its own book, whatever is under it" {
  set_time_limit(10m)
  (width, height, is_zoomed) = each((390, 1400, false), (1440, 900, true))
  tab = open_undrawn(width, height)
  tab.store(:local, "album/page/1", json.encode(Leaf(all_equals(), Pair { from: 0, to: 1 })))
  tab.reload()
  wait(10s)
  tab.click("Pause")
  if is_zoomed { tab.click("Zoom in") }
  wait(500ms)
  map = tab.bounding_box(css("canvas"))
  for labels in [".name", ".held"].map(kind => tab.bounding_boxes(css(kind))) {
    expect labels.size == office_count and labels.count(label => is_within(label, map)) > 1
    for office, label in labels {
      if not is_within(label, map) { continue }
      click_label(tab, label, along: if office % 2 == 0 { 0.1 } else { 0.9 })
      expect tab.value("Route book") == "{office}"
    }
  }

  expect treaty_count(tab) == 27 and followed(tab) == (0, 1)
}

// With the first page's treaties all made equal, every office holds some mail.
fn all_equals() -> Treaties {
  var treaties = Treaties()
  for treaty in Founding(1).treaties.list() { treaties.set(treaty.first, treaty.second, :equal) }
  treaties
}

test "a finger's tap on a name presses nothing that the opening book scrolls under it" {
  set_time_limit(5m)
  tab = open_undrawn(390, 480)
  tear_up(tab, "Mirabel", "Lumley")
  tab.reload()
  tab.click("Pause")
  before = followed(tab)
  for name in ["Paravel", "Orvia", "Ebrin", "Mirabel", "Saltby", "Fennick"] {
    tab.focus(css("canvas"))
    (map, label) = (tab.bounding_box(css("canvas")), tab.bounding_box(css(".name", text: name)))
    click_in(tab, css("canvas"), (label.x - map.x + 9.0, label.y - map.y + 4.0), :finger)
    expect tab.value("Route book") == "{office_named(name)}" and followed(tab) == before
    expect tab.count(css("aside :focus, .route-book:focus")) == 0
  }
}

test "a tag that goes while it's pressed still opens its book" {
  set_time_limit(5m)
  tab = open_undrawn()
  tear_up(tab, "Mirabel", "Lumley")
  wait(3s)
  tag = css(".name.sender + .held")
  point_at_label(tab, tab.bounding_box(tag))
  tab.pointer_down()
  tab.press_in("Undo", "enter")
  wait(3s)
  expect tab.count(tag) == 0
  tab.pointer_up()
  expect tab.value("Route book") == "{office_named("Mirabel")}" and treaty_count(tab) == 27
}

test "a drag that begins on a name pans the map, and opens no book" {
  set_time_limit(5m)
  (tab, name) = (open_undrawn(), css(".name", text: "Corvane"))
  tab.click("Zoom in")
  wait(500ms)
  before = tab.bounding_box(name)
  point_at_label(tab, before)
  tab.pointer_down()
  point_at_label(tab, before, along: 1.5)
  tab.pointer_up()
  expect (tab.bounding_box(name).x - before.x - before.width).abs() < 2.0
  expect tab.count(css(".book")) == 0 and treaty_count(tab) == 27
}
