import json
import random
import shading { Vec2, direction }
import test_tabs { BoundingBox, BrowserTab, css, wait }
import ../draw/inks
import ../helpers/first_page { first_atlas, office_named }
import ../helpers/layout { is_within, on_canvas }
import ../helpers/margin { tear_up }
import ../helpers/picture { count_ink }
import ../helpers/tabs { develop, open_album, open_undrawn }
import ../leaf { Leaf }
import ../map/clearings
import ../map/founding { Founding }
import ../rules/examples { shuffled_offices }
import ../rules/pairs { Pair }
import ../rules/treaties { Treaties }

with test_tabs

// Says which names and tags cross the map's edge, or overlap each other or the zoom buttons.
fn clashes(tab: BrowserTab) -> List<Text> {
  labels = css(".name, .held")
  (texts, boxes) = (tab.texts(labels), tab.bounding_boxes(labels))
  map = tab.bounding_box(css("canvas"))
  buttons = ["Zoom in", "Zoom out", "Show all"].map(button => tab.bounding_box(button))
  var found = List<Text>()
  for i, box in boxes {
    if buttons.any(button => button.overlaps(box)) { found.push("{texts[i]} is under a button") }
    if not is_within(box, map) { found.push("{texts[i]} is cut off") }
    for earlier in 0..i {
      if box.overlaps(boxes[earlier]) { found.push("{texts[i]} overlaps {texts[earlier]}") }
    }
  }

  found
}

// The map takes its new size at the next frame.
fn resize(tab: BrowserTab, width: Int, height: Int) {
  tab.resize(width, height)
  wait(500ms)
}

// Reopens this page with no treaties, so that every office holds some mail.
fn strand(tab: BrowserTab, page: Int, followed: Pair) {
  tab.store(:local, "album/page/{page}", json.encode(Leaf(Treaties(), followed)))
  tab.store(:local, "album/bookmark", "\{\"page\":{page}}")
  tab.store(:session, "album/bookmark", none)
  tab.reload()
  wait(500ms)
  expect tab.is_visible("Page {page}") and tab.count(css(".held")) == office_count
}

test "no tag runs into a name when half of the first page is stranded" {
  set_time_limit(5m)
  tab = open_undrawn()
  tear_up(tab, "Lumley", "Mirabel")
  wait(30s)
  for (width, height) in [(1440, 900), (390, 800)] {
    resize(tab, width, height)
    expect tab.count(css(".held")) > 15 and clashes(tab) == []
  }
}

test "on the first ten pages every name and tag is clear, as they open and with all mail held" {
  set_time_limit(10m)
  (width, height) = each((390, 800), (1440, 900))
  tab = open_undrawn(width, height)
  for _ in 1..=10 {
    wait(500ms)
    expect tab.count(css(".name")) == office_count and clashes(tab) == []
    tab.click("Turn the page")
  }

  for page in 1..=10 {
    strand(tab, page, Founding(page).shortcut)
    expect clashes(tab) == []
  }
}

// How many pixels lie between a label and a place on the map.
fn gap(label: BoundingBox, place: Vec2, map: BoundingBox) -> F64 {
  (x, y) = on_canvas(map, place)
  across = (map.x + x - label.x - label.width / 2.0).abs() - label.width / 2.0
  down = (map.y + y - label.y - label.height / 2.0).abs() - label.height / 2.0
  max(across, down)
}

// The names and tags that lie over this place on the map.
fn covering(tab: BrowserTab, place: Vec2) -> List<Text> {
  (labels, map) = (css(".name, .held"), tab.bounding_box(css("canvas")))
  (texts, boxes) = (tab.texts(labels), tab.bounding_boxes(labels))
  List
    .filled_by(texts.size, i => i)
    .filter(i => gap(boxes[i], place, map) <= 0.0)
    .map(i => texts[i])
}

test "the followed mail's heap isn't hidden by its sender's name" {
  set_time_limit(10m)
  (width, height) = each((390, 800), (320, 640), (1280, 640))
  (tab, sender) = (open_album(width, height), office_named("Tessaly"))
  tab.click("Only this mail")
  tear_up(tab, "Lumley", "Mirabel")
  tab.type("From", "Tessaly")
  tab.type("To", "Mirabel")
  wait(20s)
  tab.type("Route book", "Tessaly")
  develop(tab)
  heap = clearings.find(first_atlas())[sender].heap
  spots = List.filled_by(16, k => heap + direction(F32(k) * 2.4) * (F32(k) / 8))
  expect tab.is_visible("24 for Mirabel") and count_ink(tab, spots, inks.of(sender)) > 0
  expect covering(tab, heap) == [] and clashes(tab) == []
}

test "on any page, in any window, whatever is followed, each label is clear and by its office" {
  set_time_limit(10m)
  var rng = random.new(each(0..3))
  tab = open_undrawn()
  for _ in 0..6 {
    (page, offices) = (rng.between(1, 100_000), shuffled_offices(edit rng))
    strand(tab, page, Pair { from: offices[0], to: offices[1] })
    atlas = Founding(page).atlas
    heaps = clearings.find(atlas).map(clearing => clearing.heap)
    for widest in [320, 450, 900, 2000] {
      resize(tab, rng.between(320, widest), rng.between(400, 1200))
      expect clashes(tab) == [] and covering(tab, heaps[offices[0]]) == []

      map = tab.bounding_box(css("canvas"))
      (names, tags) = (tab.bounding_boxes(css(".name")), tab.bounding_boxes(css(".held")))
      reach = max(min(map.width, map.height) / 12.0, 30.0)
      for office in 0..office_count {
        expect gap(names[office], atlas.place(office), map) < reach
        expect gap(tags[office], heaps[office], map) < reach
      }
    }
  }
}
