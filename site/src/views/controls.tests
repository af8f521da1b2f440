import test_tabs { BrowserTab, css, open_tab, wait }
import ../helpers/first_page { road_between }
import ../helpers/layout { are_controls_in_view, is_within }
import ../helpers/margin { tally }
import ../helpers/picture { color_on_map }
import ../helpers/pointing { click_on_map }
import ../helpers/tabs { develop, open_album, open_undrawn }
import ../map/clearings
import ../map/founding { Founding }
import ../rules/treaties { office_count }

with test_tabs

test "a pause stops the mail, and turning the page brings a new map" {
  set_time_limit(5m)
  tab = open_album()
  tab.click("Pause")
  before = tally(tab)
  wait(1s)
  expect tally(tab) == before
  tab.click("Resume")
  wait(1s)
  expect tally(tab)[0] > before[0]

  tab.type("Their treaty", "Orvia pays Paravel")
  tab.set_gpu_drawing(true)  // The chart is painted only once for each view.
  tab.click("Turn the page")
  develop(tab)
  atlas = Founding(2).atlas
  expect tab.is_visible("Page 2") and tab.is_disabled("Undo")
  expect tab.texts(css(".name"))[0] == atlas.name(0)
  red = color_on_map(tab, clearings.find(atlas)[0].name)
  expect red.r > red.g + 25
}

test "a turn of the page ends a pause and shows the whole map, and keeps the pen" {
  set_time_limit(5m)
  tab = open_undrawn()
  wait(500ms)
  for control in ["Equals", "Zoom in", "Zoom in", "Pause"] { tab.click(control) }
  expect not are_all_names_in_view(tab) and tab.is_enabled("Zoom out")

  tab.click("Turn the page")
  before = tally(tab)
  wait(1s)
  expect tab.is_visible("Page 2") and tab.is_visible("Pause") and tally(tab)[0] > before[0]
  expect are_all_names_in_view(tab) and tab.is_disabled("Zoom out")
  expect tab.texts(css("[aria-pressed=true]")) == ["Equals"]
}

fn are_all_names_in_view(tab: BrowserTab) -> Bool {
  map = tab.bounding_box(css("canvas"))
  tab.bounding_boxes(css(".name")).count(name => is_within(name, map)) == office_count
}

test "in a low window, the buttons stay in view when the margin tells of a long route" {
  set_time_limit(5m)
  tab = open_album(1280, 640)
  click_on_map(tab, road_between("Orvia", "Paravel").point(0.5))
  wait(5s)
  expect tab.is_visible("Next door, by 12 treaties") and are_controls_in_view(tab, 1280, 640)
}

test "in any window with the margin beside the map, the controls are in view whatever it says" {
  set_time_limit(10m)
  tab = open_tab("/")
  tab.type("Their treaty", "Orvia and Paravel have no treaty")
  tab.reload()  // This settles the news, with no need for a GPU.
  expect tab.is_visible("Next door, by 12 treaties")
  tab.click("Pause")
  for addressee in ["Paravel", "Fennick"] {
    tab.type("To", addressee)
    for width in [896, 1280, 1920] {
      for height in 320..=880 by 80 {
        tab.resize(width, height)
        expect are_controls_in_view(tab, width, height)
      }
    }
  }
}
