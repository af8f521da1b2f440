// A double click or tap on the map does just what one would.
import random { Rng }
import shading { Vec2 }
import test_tabs { BoundingBox, BrowserTab, css, wait }
import ./helpers/first_page { office_named, seal }
import ./helpers/layout { on_canvas }
import ./helpers/margin { followed, headline, meddle, state_of, treaty_count }
import ./helpers/pointing { Tool, click_at, point_on_map }
import ./helpers/tabs { open_undrawn }
import ./map/founding { Founding }

with test_tabs

fn double_click_at(tab: BrowserTab, tool: Tool, place: (F64, F64)) {
  click_at(tab, tool, place)
  wait(200ms)
  click_at(tab, tool, place)
}

fn middle_of(box: BoundingBox) -> (F64, F64) { (box.x + box.width / 2.0, box.y + box.height / 2.0) }

fn in_window(tab: BrowserTab, place: Vec2) -> (F64, F64) {
  map = tab.bounding_box(css("canvas"))
  (x, y) = on_canvas(map, place)
  (map.x + x, map.y + y)
}

fn open_page(page: Int, width: Int, height: Int) -> BrowserTab {
  tab = open_undrawn(width, height)
  tab.set_frame_rate(10)
  for _ in 1..page { tab.press_in("Turn the page", "enter") }
  tab.focus(css("canvas"))
  wait(500ms)
  tab
}

test "a double click on a name only opens its book, though that scrolls the map" {
  set_time_limit(5m)
  (tool, name, width, height) =
    each((Tool.finger, "Lumley", 390, 664), (Tool.mouse, "Korvat", 800, 700))
  tab = open_page(1, width, height)
  before = tab.bounding_box(css(".name", text: name))
  double_click_at(tab, tool, middle_of(before))
  expect tab.value("Route book") == "{office_named(name)}" and treaty_count(tab) == 27
  expect followed(tab) == (office_named("Orvia"), office_named("Paravel"))
  expect tab.is_checked(meddle) and tab.is_disabled("Undo")
  expect tab.bounding_box(css(".name", text: name)).y < before.y - 10.0
}

// On a phone, this place on page 7 is within a finger's reach of a second treaty.
fn between_ebrin_and_pell(tab: BrowserTab) -> (F64, F64) {
  atlas = Founding(7).atlas
  ends = atlas.offices_by_name().filter(office => atlas.name(office) is "Ebrin" | "Pell")
  in_window(tab, atlas.road(ends[0], ends[1]).point(0.5))
}

test "a double tap tears up one treaty, and a tap a second later tears up the next" {
  set_time_limit(5m)
  tab = open_page(7, 390, 800)
  place = between_ebrin_and_pell(tab)
  double_click_at(tab, :finger, place)
  expect headline(tab) == "Ebrin and Pell tear up their treaty." and treaty_count(tab) == 26

  wait(1s)
  click_at(tab, :finger, place)
  expect headline(tab) == "Nimue and Ebrin tear up their treaty." and treaty_count(tab) == 25
}

test "a tap that's ignored starts another half second, so three taps tear up one treaty" {
  set_time_limit(5m)
  tab = open_page(7, 390, 800)
  place = between_ebrin_and_pell(tab)
  for _ in 0..3 {
    click_at(tab, :finger, place)
    wait(400ms)
  }

  expect headline(tab) == "Ebrin and Pell tear up their treaty." and treaty_count(tab) == 26
}

// A seal, a treaty or a name, as a place in the window. Half are names, whose books scroll the
// page.
fn any_target(tab: BrowserTab, founding: Founding, edit rng: Rng) -> (F64, F64) {
  treaty = rng.choice(founding.treaties.list()) else panic("a new page has treaties")
  match rng.below(4) {
    0 => in_window(tab, founding.atlas.place(treaty.first))
    1 => in_window(tab, founding.atlas.road(treaty.first, treaty.second).point(0.5))
    else => middle_of(tab.bounding_boxes(css(".name"))[treaty.second])
  }
}

test "whatever a click on the map has done, another within its limits changes nothing" {
  set_time_limit(10m)
  (tool, seed) = (each(Tool.all), each(0..2))
  var rng = random.new(seed * 2 + Int(tool))
  page = rng.between(1, 8)
  (tab, founding) = (open_page(page, 1100, 640), Founding(page))

  // The page then stands still between clicks, even if one changes a treaty.
  tab.click("Stop for the news")
  tab.click("Pause")
  for (width, height) in [(320, 480), (390, 520), (568, 320), (800, 700), (1100, 640)] {
    tab.resize(width, height)
    for _ in 0..4 {
      tab.press_in(css("canvas"), "escape")
      tab.scroll_by(css("h1"), 0.0, -2000.0)
      tab.scroll_by(css("h1"), 0.0, max(tab.bounding_box(css("footer")).y - F64(height), 0.0))
      wait(600ms)
      (x, y) = any_target(tab, founding, edit rng)
      click_at(tab, tool, (x, y))
      wait(Duration.from_ms(rng.between(100, 490)))
      once = state_of(tab)
      click_at(tab, tool, (x + F64(rng.between(-6, 6)), y + F64(rng.between(-6, 6))))
      expect state_of(tab) == once
    }
  }
}

test "a second click works no control that has scrolled under it, though a later one does" {
  set_time_limit(5m)
  (tab, tool) = (open_page(1, 390, 400), each(Tool.all))
  tab.click("Stop for the news")
  tab.click("Pause")
  for control in ["Swap", "Only this mail", "Zoom in", "Turn the page"] {
    tab.scroll_by(css("h1"), 0.0, -2000.0)
    place = (middle_of(tab.bounding_box(control)).0, 375.0)
    click_at(tab, tool, place)
    tab.hover(control)
    tab.scroll_by(control, 0.0, middle_of(tab.bounding_box(control)).1 - place.1)
    once = state_of(tab)
    click_at(tab, tool, place)
    expect state_of(tab) == once
    wait(600ms)
    click_at(tab, tool, place)
    expect state_of(tab) != once
  }
}

test "a click counts again after half a second, or over 10 pixels away" {
  set_time_limit(5m)
  (tab, tool) = (open_page(1, 1440, 900), each(Tool.all))
  for (gap, across, down, counts) in [
    (490ms, 0.0, 0.0, false),
    (510ms, 0.0, 0.0, true),
    (100ms, 7.0, -7.0, false),
    (100ms, -8.0, 8.0, true),
  ] {
    wait(1s)
    (x, y) = in_window(tab, seal("Korvat"))
    click_at(tab, tool, (x, y))

    // The same click has something to do once the ends are swapped.
    tab.press_in("Swap", "enter")
    wait(gap)
    click_at(tab, tool, (x + across, y + down))
    expect (followed(tab).1 == office_named("Korvat")) == counts
  }
}

test "straight after a click on a seal, a drag from it signs, and Zoom in zooms at each press" {
  set_time_limit(5m)
  tab = open_page(1, 1100, 640)
  click_at(tab, :mouse, in_window(tab, seal("Fennick")))
  tab.pointer_down()
  point_on_map(tab, seal("Rooke"))
  tab.pointer_up()
  expect headline(tab) == "Signed: Fennick pays Rooke."

  double_click_at(tab, each(Tool.all), middle_of(tab.bounding_box("Zoom in")))
  expect tab.is_disabled("Zoom in")  // That takes two presses.
}
