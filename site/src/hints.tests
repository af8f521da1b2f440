// The hint on the map, which says what the pointer would do.
import test_tabs { css, wait }
import ./helpers/first_page { first_atlas, road_between, seal }
import ./helpers/pointing { point_on_map }
import ./helpers/tabs { open_album }
import ./rules/treaties { office_count }

with test_tabs

test "whatever a seal's hint says of its office's purse, the margin says too" {
  set_time_limit(5m)
  (tab, atlas) = (open_album(), first_atlas())
  tab.click("Pause")
  for office in 0..office_count {
    point_on_map(tab, atlas.place(office))
    (purse, _) = tab.texts(css(".hint"))[0].cut_text(" Drag")
    tab.type("From", atlas.name(office))
    expect purse.starts_with("{atlas.name(office)} is ") and tab.texts(css(".purse")) == [purse]
  }
}

test "the hint keeps up with a treaty that changes under a resting pointer" {
  set_time_limit(5m)
  tab = open_album()
  point_on_map(tab, road_between("Orvia", "Paravel").point(0.5))
  expect tab.is_visible("Paravel and Orvia are equals. Click to tear it up.")
  expect tab.count(css("canvas.pointing")) == 1
  wait(19s)
  expect tab.count(css(".hint, .pointing")) == 0
}

test "the hint lets go of a seal that the wheel zooms away from under the pointer" {
  set_time_limit(5m)
  tab = open_album()
  tab.click("Zoom in")
  point_on_map(tab, seal("Orvia") * 2)
  expect tab.has_text(css(".hint"), "Orvia is down")
  for _ in 0..4 { tab.scroll_by(css("canvas"), 0.0, 600.0) }
  expect tab.is_disabled("Zoom out") and tab.count(css(".hint")) == 0
}

type ViewChange = zoom_in | zoom_out | resize | turn_page

test "however the view changes under a resting pointer, the hint says what a click would do" {
  set_time_limit(5m)
  tab = open_album()
  tab.click("Zoom in")
  point_on_map(tab, seal("Orvia") * 2)
  expect tab.has_text(css(".hint"), "Orvia is down")
  match each(ViewChange.all) {
    :zoom_in => tab.press_in("Zoom in", "enter")
    :zoom_out => tab.press_in("Zoom out", "enter")
    :resize => tab.resize(1400, 900)
    :turn_page => tab.press_in("Turn the page", "enter")
  }

  wait(200ms)
  promised = tab.texts(css(".hint"))
  tab.pointer_down()
  expect tab.texts(css(".hint")) == promised
}
