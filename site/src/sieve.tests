// Showing only the followed mail, as the player sees it.
import shading { Vec2, direction }
import test_tabs { BrowserTab, TestColor, css, wait }
import ./draw/inks
import ./helpers/first_page { office_named, road_between }
import ./helpers/margin { meddle, tally, tear_up }
import ./helpers/picture { along, color_on_map, colors_on_map, count_ink, is_like }
import ./helpers/tabs { develop, open_album, open_undrawn, tab_with_gpu }
import ./map/founding { Founding }
import ./map/road { Road }

with test_tabs

const only = "Only this mail"

// The positions of those groups of places whose colors change from one frame to the next.
fn changing(tab: BrowserTab, groups: [List<Vec2>]) -> List<Int> {
  looks = List.filled_by(2, _ => {
    develop(tab)
    colors_on_map(tab, groups.flat_map(places => places)).chunks(groups[0].size).map(c => c.list())
  })

  List.filled_by(groups.size, i => i).filter(i => looks[0][i] != looks[1][i])
}

// The lanes of a page's first treaties that have stamps, such as "Orvia to Paravel". Nothing else
// moves there, just short of the middle.
fn busy_lanes(tab: BrowserTab, page: Int = 1) -> List<Text> {
  Founding { atlas, treaties, .. } = Founding(page)
  pairs = atlas.pairs().filter(pair => treaties.links(pair.from, pair.to))
  middles = pairs.map(pair => along(atlas.road(pair.from, pair.to), right: 2.6)[5..7].list())
  changing(tab, middles)
    .map(i => "{atlas.name(pairs[i].from)} to {atlas.name(pairs[i].to)}")
    .sorted()
}

// The colors along one lane.
fn lane(tab: BrowserTab, from: Str, to: Str) -> List<TestColor> {
  develop(tab)
  colors_on_map(tab, along(road_between(from, to), right: 2.6))
}

fn has_stamps_of(tab: BrowserTab, sender: Str, from: Str, to: Str) -> Bool {
  ink = inks.of(office_named(sender))
  along(road_between(from, to), right: 2.6).any(spot => is_like(color_on_map(tab, spot), ink))
}

test "the switch clears the map of other mail, and keeps up with the mail that's followed" {
  set_time_limit(10m)
  tab = open_album()
  expect not tab.is_checked(only) and lane(tab, "Lumley", "Ister") != lane(tab, "Lumley", "Ister")
  tab.focus("Their treaty")
  tab.press("tab")
  tab.press("space")
  expect tab.is_checked(only) and busy_lanes(tab) == ["Orvia to Paravel"]
  expect has_stamps_of(tab, "Orvia", "Orvia", "Paravel")
  expect tally(tab)[2] > 100 and tab.is_checked(meddle)

  bare = lane(tab, "Tolvay", "Ebrin")
  tab.type("From", "Tolvay")
  tab.type("To", "Ammery")
  expect lane(tab, "Orvia", "Paravel") == lane(tab, "Orvia", "Paravel")
  wait(10s)
  expect busy_lanes(tab) == ["Ebrin to Ammery", "Tolvay to Ebrin"]
  expect has_stamps_of(tab, "Tolvay", "Tolvay", "Ebrin")
    and has_stamps_of(tab, "Tolvay", "Ebrin", "Ammery")

  // Letters that go the opposite way are other mail.
  tab.click("Pause")
  tab.click("Swap")
  expect lane(tab, "Tolvay", "Ebrin") == bare and tab.is_visible("Resume")
}

// Opens the page in each of these browsers at the same moment, tears up the treaty between Orvia
// and Paravel, and waits for 30 seconds.
fn on_the_detour(browsers: [Text]) -> List<BrowserTab> {
  tabs = browsers.map(browser => tab_with_gpu(browser: browser))
  for tab in tabs { tab.visit("/") }
  wait(200ms)
  for tab in tabs {
    tab.set_gpu_drawing(false)
    tab.type("Their treaty", "Orvia and Paravel have no treaty")
  }

  wait(30s)
  tabs
}

// Some places that an office's delivery rings pass over, as far as can be from these ribbons and
// from the stamps in these lanes.
fn rim(seal: Vec2, roads: [Road], lanes: [Vec2]) -> List<Vec2> {
  ways = List.filled_by(24, k => direction(F32(k) * 0.2618)).sorted_by(way => {
    spot = seal + way * 5.7
    gaps = roads.map(road => road.distance_to(spot)) + lanes.map(at => (at - spot).length() - 2.5)
    -(gaps.min() else 0)
  })

  List.filled_by(4, k => seal + ways[0] * (5.3 + F32(k) / 4))
}

test "the way around the world has its stamps and its band, and the rest of the map has none" {
  set_time_limit(10m)
  tab = on_the_detour(["tab"])[0]
  tab.click(only)
  stops = tab.texts(css(".stops button"))
  legs = List.filled_by(12, i => (stops[i], stops[i + 1]))
  expect busy_lanes(tab) == legs.map(((from, to)) => "{from} to {to}").sorted()
  for (from, to) in legs {
    expect has_stamps_of(tab, "Orvia", from, to)
    expect count_ink(tab, along(road_between(from, to), right: -1.4)[6..10], inks.rose) == 4
  }

  Founding { atlas, treaties, .. } = Founding(1)
  roads = treaties.list().map(treaty => atlas.road(treaty.first, treaty.second))
  lanes = legs
    .map(((from, to)) => road_between(from, to))
    .flat_map(road => List.filled_by(18, k => {
      progress = 0.08 + F32(k) / 20
      road.point(progress) + road.heading(progress).perpendicular() * 2.6
    }))

  rims = atlas.land.capitals.map(seal => rim(seal, roads, lanes))
  expect changing(tab, rims).map(office => atlas.name(office)) == ["Paravel"]
}

// All that's written and kept, and the colors of some lanes that other mail crowds.
fn all_of(tab: BrowserTab) -> (List<Text>, List<Text?>, List<TestColor>) {
  develop(tab)
  lanes = [("Lumley", "Ister"), ("Ister", "Lumley"), ("Mirabel", "Lumley")].flat_map(
    ((from, to)) => along(road_between(from, to), right: 2.6)
  )
  kept = tab.stored_keys(:local).map(key => tab.stored(:local, key))
  (tab.texts(css("main")), kept, colors_on_map(tab, lanes))
}

// Pauses, and lets the stamps catch up with their letters.
fn pause(tabs: [BrowserTab]) {
  for tab in tabs { tab.click("Pause") }
  wait(3s)
}

test "the switch works in a pause, and leaves the page just as it would have been" {
  set_time_limit(20m)
  tabs = on_the_detour(["switched", "plain"])
  (tab, twin) = (tabs[0], tabs[1])
  pause(tabs)
  (before, crowded) = (all_of(tab), lane(tab, "Lumley", "Ister"))
  tab.click(only)
  bare = lane(tab, "Lumley", "Ister")
  expect bare != crowded and has_stamps_of(tab, "Orvia", "Ister", "Lumley")
  tab.click(only)
  expect all_of(tab) == before and tab.is_visible("Resume")

  tab.click(only)
  for both in tabs { both.click("Resume") }
  wait(10s)
  pause(tabs)
  expect lane(tab, "Lumley", "Ister") == bare
  tab.click(only)
  after = all_of(tab)
  expect after == all_of(twin) and after != before
}

test "the switch outlasts a turn of the page, but not a reload" {
  set_time_limit(10m)
  tab = open_album()
  tab.click(only)
  tab.set_gpu_drawing(true)  // The chart is painted only once for each view.
  tab.click("Turn the page")
  expect tab.is_checked(only) and busy_lanes(tab, page: 2) == ["Ebrin to Tessaly"]
  tab.reload()
  expect not tab.is_checked(only)
}

test "the switch leaves the margin, the tally and the tags to tell of all the mail" {
  set_time_limit(5m)
  tab = open_undrawn()
  tear_up(tab, "Lumley", "Mirabel")
  wait(8s)
  tab.click("Pause")
  before = tab.texts(css("main"))
  tab.click(only)
  wait(1s)
  expect tab.texts(css("main")) == before and tab.count(css(".held")) > 10
}
