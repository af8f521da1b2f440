// Points, clicks and taps on the map.
import shading { Vec2 }
import test_tabs { BoundingBox, BrowserTab, css }
import ./layout { on_canvas }

pub fn point_on_map(tab: BrowserTab, place: Vec2) {
  (x, y) = on_canvas(tab.bounding_box(css("canvas")), place)
  tab.point_at(css("canvas"), x, y)
}

pub fn click_on_map(tab: BrowserTab, place: Vec2) {
  point_on_map(tab, place)
  tab.pointer_down()
  tab.pointer_up()
}

// Points at a part of a name or a tag, where 0 is its left end and 1 its right.
pub fn point_at_label(tab: BrowserTab, label: BoundingBox, along: F64 = 0.5) {
  map = tab.bounding_box(css("canvas"))
  (x, y) = (label.x + label.width * along, label.y + label.height / 2.0)
  tab.point_at(css("canvas"), x - map.x, y - map.y)
}

pub fn click_label(tab: BrowserTab, label: BoundingBox) {
  point_at_label(tab, label)
  tab.pointer_down()
  tab.pointer_up()
}
