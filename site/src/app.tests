import shading { vec2 }
import test_tabs { css, open_tab }
import ./looking { color_on_map, open_album }
import ./map/founding { Founding }
import ./rules/treaties { office_count }

with test_tabs

test "the map has a blue sea, a compass, and countries with their own tints and names" {
  set_time_limit(2m)
  (tab, atlas) = (open_album(), Founding(1).atlas)
  sea = color_on_map(tab, vec2(-86, -62))
  expect sea.b > sea.r + 15 and sea.g > sea.r + 15

  (lit, dark) = (color_on_map(tab, vec2(3.5, 0.4)), color_on_map(tab, vec2(3.5, -0.4)))
  expect lit.r > dark.r + 80

  // The first country's ink is red, and the third's is green.
  red = color_on_map(tab, atlas.place(0) + vec2(0, -7))
  green = color_on_map(tab, atlas.place(2) + vec2(0, -7))
  expect red.r > red.g + 25 and green.g > green.r + 10

  expect tab.texts(css(".names > *"))
    == List<Text>.filled_by(office_count, office => atlas.name(office))
}

test "a browser that has no GPU is told so" {
  expect open_tab("/").is_visible("This page needs WebGPU.")
}
