// Points, clicks, taps and drags.
import shading { Vec2 }
import test_tabs { BoundingBox, BrowserTab, css }
import ./layout { on_canvas }

pub type Tool = mouse | finger

// Clicks wherever the mouse is.
pub fn click_here(tab: BrowserTab) {
  tab.pointer_down()
  tab.pointer_up()
}

// `at` is in pixels from the target's top left corner. This fails if something else lies there.
pub fn click_in(tab: BrowserTab, target: Str, at: (F64, F64), tool: Tool = :mouse) {
  match tool {
    :mouse => {
      tab.point_at(target, at.0, at.1)
      click_here(tab)
    }
    :finger => {
      tab.finger_down(target, at.0, at.1)
      tab.finger_up()
    }
  }
}

// Clicks a place in the window, whatever lies there.
pub fn click_at(tab: BrowserTab, tool: Tool, place: (F64, F64)) {
  page = tab.bounding_box(css("html"))
  click_in(tab, css("html"), (place.0 - page.x, place.1 - page.y), tool)
}

pub fn point_on_map(tab: BrowserTab, place: Vec2) {
  (x, y) = on_canvas(tab.bounding_box(css("canvas")), place)
  tab.point_at(css("canvas"), x, y)
}

pub fn click_on_map(tab: BrowserTab, place: Vec2, tool: Tool = :mouse) {
  click_in(tab, css("canvas"), on_canvas(tab.bounding_box(css("canvas")), place), tool)
}

pub fn drag_on_map(tab: BrowserTab, from: Vec2, to: Vec2) {
  point_on_map(tab, from)
  tab.pointer_down()
  point_on_map(tab, to)
  tab.pointer_up()
}

// Points at a part of a name or a tag, where 0 is its left end and 1 its right.
pub fn point_at_label(tab: BrowserTab, label: BoundingBox, along: F64 = 0.5) {
  map = tab.bounding_box(css("canvas"))
  (x, y) = (label.x + label.width * along, label.y + label.height / 2.0)
  tab.point_at(css("canvas"), x - map.x, y - map.y)
}

pub fn click_label(tab: BrowserTab, label: BoundingBox, along: F64 = 0.5) {
  point_at_label(tab, label, along)
  click_here(tab)
}
