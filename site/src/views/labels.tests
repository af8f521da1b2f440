import json
import test_tabs { BrowserTab, css, wait }
import ../leaf { Leaf }
import ../looking { is_within, open_undrawn, tear_up }
import ../map/atlas { Pair }
import ../map/founding { Founding }
import ../rules/treaties { Treaties }

with test_tabs

// Says which names and tags cross the map's edge, or overlap each other.
fn clashes(tab: BrowserTab) -> List<Text> {
  labels = css(".name, .held")
  (texts, boxes) = (tab.texts(labels), tab.bounding_boxes(labels))
  map = tab.bounding_box(css("canvas"))
  var found = List<Text>()
  for i, box in boxes {
    if not is_within(box, map) { found.push("{texts[i]} is cut off") }
    for earlier in 0..i {
      if box.overlaps(boxes[earlier]) { found.push("{texts[i]} overlaps {texts[earlier]}") }
    }
  }

  found
}

// The map takes its new size at the next frame.
fn resize(tab: BrowserTab, width: Int, height: Int) {
  tab.resize(width, height)
  wait(500ms)
}

// Reopens this page with no treaties, so that every office holds some mail.
fn strand(tab: BrowserTab, page: Int, followed: Pair) {
  tab.store(:local, "album/page/{page}", json.encode(Leaf(Treaties(), followed)))
  tab.store(:local, "album/bookmark", "\{\"page\":{page}}")
  tab.store(:session, "album/bookmark", none)
  tab.reload()
  wait(500ms)
  expect tab.is_visible("Page {page}") and tab.count(css(".held")) == office_count
}

test "no tag runs into a name when half of the first page is stranded" {
  set_time_limit(5m)
  tab = open_undrawn()
  tear_up(tab, "Lumley", "Mirabel")
  wait(30s)
  for (width, height) in [(1440, 900), (390, 800)] {
    resize(tab, width, height)
    expect tab.count(css(".held")) > 15 and clashes(tab) == []
  }
}

test "on the first ten pages every name and tag is clear, as they open and with all mail held" {
  set_time_limit(10m)
  (width, height) = each((390, 800), (1440, 900))
  tab = open_undrawn(width, height)
  for _ in 1..=10 {
    wait(500ms)
    expect tab.count(css(".name")) == office_count and clashes(tab) == []
    tab.click("Turn the page")
  }

  for page in 1..=10 {
    strand(tab, page, Founding(page).shortcut)
    expect clashes(tab) == []
  }
}
