// The page as a whole. Each part of it has its own tests, beside its code.
import test_tabs { css, wait }
import ./draw/inks
import ./helpers/first_page { office_named, road_between }
import ./helpers/layout { on_canvas }
import ./helpers/picture { along, colors_on_map, count_ink, is_dark }
import ./helpers/pointing { click_in, click_on_map }
import ./helpers/tabs { develop, open_album }

with test_tabs

test "tearing up the shortcut sends next-door mail around the world" {
  set_time_limit(5m)
  (tab, detour) = (open_album(), road_between("Orvia", "Fennick"))
  expect tab.texts(css(".verdict, .stops")) == ["Direct, by one treaty", "Orvia › Paravel"]
  expect tab.texts(css(".sender, .addressee")) == ["Paravel", "Orvia"]
  expect count_ink(tab, along(detour, right: -1.2), inks.rose) == 0

  click_on_map(tab, road_between("Orvia", "Paravel").point(0.5))
  expect tab.is_visible("The news is still spreading…")
  wait(5s)
  develop(tab)
  expect tab.is_visible("Next door, by 12 treaties")
  expect tab.texts(css(".collected")) == ["Around the World"]
  expect tab.is_visible("A new stamp for the album: Around the World")
  expect tab.is_visible("Dead Letters: Have 200 letters held at once.")
  expect tab.has_text(css(".stops"), "Orvia › Fennick › Marrow › Saltby › Rooke › Ister › Lumley")
  expect count_ink(tab, along(detour, right: -1.2), inks.rose) > 8

  // The band is slim, and the land shows beside it.
  expect count_ink(tab, along(detour, right: -2.8), inks.rose) == 0
  expect colors_on_map(tab, along(detour, right: -3.8)).count(is_dark) < 4
  expect count_ink(tab, along(detour, right: 2.6), inks.of(office_named("Orvia"))) > 0
}

test "the page fits a phone, and a finger can tear up a treaty" {
  set_time_limit(5m)
  tab = open_album(390, 800)
  expect not tab.overflows_horizontally(css("html"))
  (x, y) = on_canvas(tab.bounding_box(css("canvas")), road_between("Orvia", "Paravel").point(0.5))
  click_in(tab, css("canvas"), (x - 6.0, y + 7.0), :finger)
  expect tab.is_visible("Paravel and Orvia tear up their treaty.")
}

test "no run of clicks on the controls breaks the page" {
  set_time_limit(5m)
  open_album(700, 500).run_random_steps(30)
}
