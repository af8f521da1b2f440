import shading { direction, vec2 }
import test_tabs { css }
import ../helpers/first_page { first_atlas, road_between, seal }
import ../helpers/picture { along, color_on_map, count_ink, is_like }
import ../helpers/pointing { point_on_map }
import ../helpers/tabs { open_album }
import ../rules/treaties { office_count }

with test_tabs

test "each office has a seal in its own ink, and each kind of treaty has its own ribbon" {
  set_time_limit(5m)
  (tab, atlas) = (open_album(1400, 900), first_atlas())
  for office in 0..office_count {
    rim = [vec2(-1.95, -0.5), vec2(1.95, -0.5), vec2(0, 2)].map(spot => atlas.place(office) + spot)
    expect count_ink(tab, rim, inks.of(office)) >= 2
  }

  expect is_like(color_on_map(tab, atlas.place(3)), inks.stamp_paper)  // This is the sun's middle.

  equal = road_between("Orvia", "Paravel")
  expect count_ink(tab, along(equal, right: -0.42), inks.navy) > 3
  expect count_ink(tab, along(equal), inks.gold) == 0

  expect count_ink(tab, along(road_between("Paravel", "Corvane")), inks.gold) > 3
}

test "an office that others pay is in profit, and has a gold rim" {
  set_time_limit(5m)
  tab = open_album(1400, 900)
  rim = List.filled_by(6, k => direction(F32(k)) * 3.3)
  expect count_ink(tab, rim.map(spot => seal("Ister") + spot), inks.gold) > 3
  expect count_ink(tab, rim.map(spot => seal("Korvat") + spot), inks.stamp_paper) > 3

  point_on_map(tab, seal("Ister"))
  expect tab.has_text(css(".hint"), "Ister is up ")
  point_on_map(tab, seal("Korvat"))
  expect tab.has_text(css(".hint"), "Korvat is down ")
}
