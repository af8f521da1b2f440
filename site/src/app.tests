// The page as a whole. Each part of it has its own tests, beside its code.
import test_tabs { becomes_true, css, wait }
import ./draw/inks
import ./helpers/first_page { office_named, road_between, seal }
import ./helpers/layout { on_canvas }
import ./helpers/margin { book_lines, followed, headline, meddle, wait_for_the_news }
import ./helpers/picture { along, colors_on_map, count_ink, is_dark }
import ./helpers/pointing { click_in, click_label, click_on_map, drag_on_map }
import ./helpers/tabs { develop, open_album, open_undrawn }

with test_tabs

test "README.md's example plays as it's written, whether or not the diplomats have acted" {
  set_time_limit(10m)
  (tab, reading_time) = (open_undrawn(), each(1s, 20s, 1m))
  wait(reading_time)
  tab.click(meddle)
  expect tab.is_enabled("Start over") == (reading_time > 18s)
  if tab.is_enabled("Start over") { tab.click("Start over") }
  wait_for_the_news(tab)
  expect tab.is_visible("With 27 treaties, all mail gets through.")

  for name in ["Orvia", "Paravel"] { click_on_map(tab, seal(name)) }
  expect tab.texts(css(".verdict, .stops")) == ["Direct, by one treaty", "Orvia › Paravel"]

  click_on_map(tab, road_between("Orvia", "Paravel").point(0.5))
  expect headline(tab) == "Paravel and Orvia tear up their treaty."
  wait_for_the_news(tab)
  expect tab.is_visible("Next door, by 12 treaties")
  expect becomes_true(1s, () => tab.is_visible("A new stamp for the album: Around the World"))

  click_label(tab, tab.bounding_box(css(".name", text: "Orvia")))
  expect book_lines(tab) == ["Fennick, supplier: Best, 12 treaties", "Sorrel, equal: Won't tell"]

  click_on_map(tab, road_between("Lumley", "Mirabel").point(0.5))
  wait_for_the_news(tab)
  expect followed(tab) == (office_named("Mirabel"), office_named("Lumley"))
  expect tab.is_visible("Next door, and stranded") and tab.count(css(".held")) > 0
  expect tab.texts(css(".gazette .aside")) == ["With 25 treaties, 192 of the 380 routes are cut."]

  drag_on_map(tab, seal("Mirabel"), seal("Lumley"))
  expect headline(tab) == "Signed: Mirabel pays Lumley."
  wait_for_the_news(tab)
  expect tab.is_visible("With 26 treaties, all mail gets through.")
}

test "tearing up the shortcut sends next-door mail around the world" {
  set_time_limit(5m)
  (tab, detour) = (open_album(), road_between("Orvia", "Fennick"))
  expect tab.texts(css(".verdict, .stops")) == ["Direct, by one treaty", "Orvia › Paravel"]
  expect tab.texts(css(".sender, .addressee")) == ["Paravel", "Orvia"]
  expect count_ink(tab, along(detour, right: -1.2), inks.rose) == 0

  click_on_map(tab, road_between("Orvia", "Paravel").point(0.5))
  expect tab.is_visible("The news is still spreading…")
  wait(5s)
  develop(tab)
  expect tab.is_visible("Next door, by 12 treaties")
  expect tab.texts(css(".collected")) == ["Around the World"]
  expect tab.is_visible("A new stamp for the album: Around the World")
  expect tab.is_visible("Dead Letters: Have 200 letters held at once.")
  expect tab.has_text(css(".stops"), "Orvia › Fennick › Marrow › Saltby › Rooke › Ister › Lumley")
  expect count_ink(tab, along(detour, right: -1.2), inks.rose) > 8

  // The band is slim, and the land shows beside it.
  expect count_ink(tab, along(detour, right: -2.8), inks.rose) == 0
  expect colors_on_map(tab, along(detour, right: -3.8)).count(is_dark) < 4
  expect count_ink(tab, along(detour, right: 2.6), inks.of(office_named("Orvia"))) > 0
}

test "the page fits a phone, and a finger can tear up a treaty" {
  set_time_limit(5m)
  tab = open_album(390, 800)
  expect not tab.overflows_horizontally(css("html"))
  (x, y) = on_canvas(tab.bounding_box(css("canvas")), road_between("Orvia", "Paravel").point(0.5))
  click_in(tab, css("canvas"), (x - 6.0, y + 7.0), :finger)
  expect tab.is_visible("Paravel and Orvia tear up their treaty.")
}

test "no run of clicks on the controls breaks the page" {
  set_time_limit(5m)
  open_album(700, 500).run_random_steps(30)
}
