// A frame without a GPU changes nothing.
import test_tabs { BrowserTab, becomes_true, css, wait }
import ../looking {
  followed, headline, office_named, open_undrawn, point_on_map, seal, sign_in_margin, treaty_count,
}

with test_tabs

const notice = "This page needs WebGPU."

fn wait_for_the_map(tab: BrowserTab) {
  expect becomes_true(70s, () => tab.count(css(".name")) > 0)
  wait(1s)
}

test "a frame that has lost its GPU gives no hint and takes no click or drag, until it's back" {
  set_time_limit(5m)
  tab = open_undrawn()
  wait(500ms)
  sign_in_margin(tab, "Ammery", "Orvia", "Ammery pays Orvia")
  tab.lose_gpu(missing_for: 60s)
  wait(4s)
  tab.point_at(css("canvas"), 366.0, 135.0)
  expect tab.is_visible(notice) and tab.count(css(".hint")) == 0
  tab.pointer_down()
  tab.pointer_up()
  point_on_map(tab, seal("Orvia"))
  tab.pointer_down()
  point_on_map(tab, seal("Ebrin"))
  tab.pointer_up()
  expect treaty_count(tab) == 28
  expect followed(tab) == (office_named("Ammery"), office_named("Orvia"))

  if each(true, false) { tab.reload() }
  wait_for_the_map(tab)
  expect treaty_count(tab) == 28
  tab.point_at(css("canvas"), 366.0, 135.0)
  expect tab.texts(css(".hint")) == ["Lumley and Ister are equals. Click to tear it up."]
  tab.pointer_down()
  tab.pointer_up()
  expect headline(tab) == "Lumley and Ister tear up their treaty."
}
