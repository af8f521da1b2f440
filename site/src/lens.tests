import test_tabs { css }
import ./draw/inks
import ./helpers/first_page { office_named, seal }
import ./helpers/picture { color_on_map, count_ink }
import ./helpers/pointing { drag_on_map, point_on_map }
import ./helpers/tabs { develop, open_album }

test "what's under the pointer stays there as the map is zoomed" {
  var lens = Lens {}
  pointer = vec2(600, 200)
  place = lens.to_map(pointer)
  lens.drag(pointer, pointer, 2)
  expect lens.zoom == 2 and (lens.to_screen(place) - pointer).length() < 0.01
}

test "the map can't be lost" {
  var lens = Lens {}
  lens.drag(vec2(0, 0), vec2(9000, 9000), 100)
  expect lens.zoom == 4 and lens.center == map_size * -0.375
  lens.drag(vec2(0, 0), vec2(0, 0), 0)
  expect lens == Lens {}
}

test "zooming in moves the picture, the names and the pointer's reach together" with test_tabs {
  set_time_limit(5m)
  tab = open_album()
  tab.set_gpu_drawing(true)  // The chart is painted only once for each view.
  tab.click("Zoom in")
  develop(tab)
  expect color_on_map(tab, vec2(11, 0.6)).r > color_on_map(tab, vec2(11, -0.6)).r + 80

  // Orvia is near the middle of the map, so it's still in view at twice the distance.
  rim = [vec2(-2.05, -0.5), vec2(2.05, -0.5), vec2(0, 2.1)].map(spot => (seal("Orvia") + spot) * 2)
  expect count_ink(tab, rim, inks.of(office_named("Orvia"))) == 3
  point_on_map(tab, seal("Orvia") * 2)
  expect tab.has_text(css(".hint"), "Orvia is down")

  before = tab.bounding_box(css(".name", text: "Orvia"))
  drag_on_map(tab, vec2(0, 0), vec2(0, -20))
  after = tab.bounding_box(css(".name", text: "Orvia"))
  expect after.x == before.x and 70.0 < before.y - after.y < 90.0
}

test "the arrow keys pan a map that's zoomed in" with test_tabs {
  set_time_limit(5m)
  (tab, name) = (open_album(), css(".name", text: "Orvia"))
  tab.press_in("Zoom in", "enter")
  tab.press("shift+tab")
  expect tab.is_focused(css("canvas"))

  // Each press moves the view by a tenth of its size.
  (canvas, before) = (tab.bounding_box(css("canvas")), tab.bounding_box(name))
  tab.press("right")
  tab.press("down")
  after = tab.bounding_box(name)
  expect (before.x - after.x - canvas.width / 10.0).abs() < 1.0
  expect (before.y - after.y - canvas.height / 10.0).abs() < 1.0
}
