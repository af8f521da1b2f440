import shading { direction, vec2 }
import test_tabs { css, wait }
import ../helpers/first_page { first_atlas, office_named, road_between }
import ../helpers/margin { tally, tear_up }
import ../helpers/picture { along, color_on_map, colors_on_map, count_ink, is_like }
import ../helpers/pointing { click_on_map }
import ../helpers/tabs { develop, open_album }
import ../map/clearings
import ../map/founding { Founding }
import ../rules/treaties { office_count }

with test_tabs

test "stamps move along the treaties, and don't stray out to sea" {
  set_time_limit(5m)
  tab = open_album()

  // These two are the great powers of the first page, so their treaty is always busy.
  lane = along(road_between("Lumley", "Ister"), right: 2.6)
  sea = [vec2(-20, -5), vec2(20, 5), vec2(70, 55)]
  (lane_before, sea_before) = (colors_on_map(tab, lane), colors_on_map(tab, sea))
  wait(1s)
  develop(tab)
  expect colors_on_map(tab, lane).count(color => not lane_before.has(color)) > 4
  expect colors_on_map(tab, sea) == sea_before
}

test "stranded letters lie in heaps with tags, and the tally accounts for every one" {
  set_time_limit(5m)
  tab = open_album()
  expect tab.count(css(".held")) == 0 and tally(tab)[3] == 0
  click_on_map(tab, road_between("Lumley", "Mirabel").point(0.5))
  wait(8s)
  develop(tab)
  [posted, delivered, traveling, held] = tally(tab) else panic("the tally has four figures")
  expect posted == delivered + traveling + held and delivered > traveling > 0 and held > 40
  tags = tab.texts(css(".held")).filter_map(tag => tag.replace(" held", "").to_int())
  expect tags.sum() == held

  heap = clearings.find(first_atlas())[office_named("Mirabel")].heap
  spots = List.filled_by(16, k => heap + direction(F32(k)) * (F32(k) / 7))
  expect count_ink(tab, spots, inks.stamp_paper) > 0

  tab.click("Undo")
  wait(12s)
  expect tab.count(css(".held")) == 0 and tally(tab)[3] == 0
}

test "with over 700 letters held, every heap shows, and so does the newest mail" {
  set_time_limit(40m)
  (tab, atlas) = (open_album(), first_atlas())
  for treaty in Founding(1).treaties.list() {
    tear_up(tab, atlas.name(treaty.first), atlas.name(treaty.second))
  }

  wait(35s)
  tab.type("From", "Rooke")
  tab.type("To", "Fennick")
  develop(tab)
  lane = along(road_between("Rooke", "Fennick"), right: 2.6)
  expect count_ink(tab, lane, inks.of(office_named("Rooke"))) == 0

  tab.type("Their treaty", "Rooke and Fennick are equals")
  wait(10s)
  develop(tab)
  expect tally(tab)[3] > 700 and tab.count(css(".held")) == office_count
  expect count_ink(tab, lane, inks.of(office_named("Rooke"))) > 0
  for office, clearing in clearings.find(atlas) {
    // The newest stamps lie whole on a heap's rim, and its tag hides only the lower half.
    rim = List.filled_by(30, k => clearing.heap + direction(-F32(k * 7 % 30) / 10) * 3.2)
    expect rim.any(spot => {
      color = color_on_map(tab, spot)
      is_like(color, inks.of(office)) or is_like(color, inks.stamp_paper)
    })
  }

  expect tab.texts(css(".collected")) == ["Dead Letters"]
  tab.click("Turn the page")
  expect tab.is_visible("Page 2") and tab.texts(css(".collected")) == ["Dead Letters"]
}

test "pigeons fly stranded letters home across the sea" {
  set_time_limit(5m)
  tab = open_album()
  tab.type("From", "Tolvay")
  tab.type("To", "Ister")
  wait(15s)
  develop(tab)
  sea = List.filled_by(32, k => vec2(22 + F32(k % 8) * 2.2, -13 + F32(k / 8) * 2.5))
  expect count_ink(tab, sea, inks.stamp_paper) == 0

  click_on_map(tab, road_between("Lumley", "Mirabel").point(0.5))
  wait(6400ms)
  develop(tab)
  expect count_ink(tab, sea, inks.stamp_paper) > 2
}
