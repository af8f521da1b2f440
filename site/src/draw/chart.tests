import test_tabs { css, wait }
import ../helpers/first_page { first_atlas, office_named, road_between }
import ../helpers/picture { color_on_map }
import ../helpers/pointing { click_on_map }
import ../helpers/tabs { develop, open_album }
import ../map/clearings

with test_tabs

test "the map has a blue sea, a compass, and countries with their own tints and names" {
  set_time_limit(5m)
  (tab, atlas) = (open_album(), first_atlas())
  sea = color_on_map(tab, vec2(-86, -62))
  expect sea.b > sea.r + 15 and sea.g > sea.r + 15

  (lit, dark) = (color_on_map(tab, vec2(3.5, 0.4)), color_on_map(tab, vec2(3.5, -0.4)))
  expect lit.r > dark.r + 80

  // The first country's ink is red, and the third's is green.
  clear = clearings.find(atlas)
  red = color_on_map(tab, clear[0].name)
  green = color_on_map(tab, clear[2].name)
  expect red.r > red.g + 25 and green.g > green.r + 10

  expect tab.texts(css(".name")) == List<Text>.filled_by(office_count, office => atlas.name(office))
}

test "countries with no route to the addressee turn gray" {
  set_time_limit(5m)
  (tab, clear) = (open_album(), clearings.find(first_atlas()))
  click_on_map(tab, road_between("Lumley", "Mirabel").point(0.5))
  wait(5s)
  develop(tab)
  expect tab.is_visible("Next door, and stranded")
  expect tab.is_visible("With 26 treaties, 190 of the 380 routes are cut.")
  expect tab.texts(css(".reason"))
    == ["Orvia won't carry it from Paravel to Fennick, since neither is its customer."]
  cut_off = color_on_map(tab, clear[office_named("Ebrin")].name)
  joined = color_on_map(tab, clear[office_named("Saltby")].name)
  expect cut_off.b < cut_off.g < cut_off.r < cut_off.b + 35 and joined.r > joined.b + 40
}
