// A double click or tap on the map does just what one would.
import shading { Vec2 }
import test_tabs { BoundingBox, BrowserTab, css, wait }
import ./looking { followed, headline, office_named, on_canvas, open_undrawn, treaty_count }
import ./map/founding { Founding }

with test_tabs

type Tool = mouse | finger

// Clicks a place in the window, whatever lies there.
fn click_at(tab: BrowserTab, tool: Tool, place: (F64, F64)) {
  page = tab.bounding_box(css("html"))
  (x, y) = (place.0 - page.x, place.1 - page.y)
  match tool {
    :mouse => {
      tab.point_at(css("html"), x, y)
      tab.pointer_down()
      tab.pointer_up()
    }
    :finger => {
      tab.finger_down(css("html"), x, y)
      tab.finger_up()
    }
  }
}

fn double_click_at(tab: BrowserTab, tool: Tool, place: (F64, F64)) {
  click_at(tab, tool, place)
  wait(200ms)
  click_at(tab, tool, place)
}

fn middle_of(box: BoundingBox) -> (F64, F64) { (box.x + box.width / 2.0, box.y + box.height / 2.0) }

fn in_window(tab: BrowserTab, place: Vec2) -> (F64, F64) {
  map = tab.bounding_box(css("canvas"))
  (x, y) = on_canvas(map, place)
  (map.x + x, map.y + y)
}

fn open_page(page: Int, width: Int, height: Int) -> BrowserTab {
  tab = open_undrawn(width, height)
  tab.set_frame_rate(10)
  for _ in 1..page { tab.press_in("Turn the page", "enter") }
  tab.focus(css("canvas"))
  wait(500ms)
  tab
}

test "a double click on a name only opens its book, though that scrolls the map" {
  set_time_limit(5m)
  (tool, name, width, height) =
    each((Tool.finger, "Lumley", 390, 664), (Tool.mouse, "Korvat", 800, 700))
  tab = open_page(1, width, height)
  before = tab.bounding_box(css(".name", text: name))
  double_click_at(tab, tool, middle_of(before))
  expect tab.value("Route book") == "{office_named(name)}" and treaty_count(tab) == 27
  expect followed(tab) == (office_named("Orvia"), office_named("Paravel"))
  expect tab.is_checked("Let the diplomats meddle") and tab.is_disabled("Undo")
  expect tab.bounding_box(css(".name", text: name)).y < before.y - 10.0
}

test "a double tap tears up one treaty, and a tap a second later tears up the next" {
  set_time_limit(5m)
  (tab, atlas) = (open_page(7, 390, 800), Founding(7).atlas)
  ends = atlas.offices_by_name().filter(office => atlas.name(office) is "Ebrin" | "Pell")
  place = in_window(tab, atlas.road(ends[0], ends[1]).point(0.5))
  double_click_at(tab, :finger, place)
  expect headline(tab) == "Ebrin and Pell tear up their treaty." and treaty_count(tab) == 26

  wait(1s)
  click_at(tab, :finger, place)
  expect headline(tab) == "Nimue and Ebrin tear up their treaty." and treaty_count(tab) == 25
}
