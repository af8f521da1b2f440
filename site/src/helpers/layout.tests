// Where things are on the screen.
import shading { Vec2 }
import test_tabs { BoundingBox, BrowserTab, css }

// Where a place on the map should be on a canvas of this size, when the whole map is in view.
pub fn on_canvas(box: BoundingBox, place: Vec2) -> (F64, F64) {
  scale = min(box.width / 182.0, box.height / 138.0)
  (box.width / 2.0 + F64(place.x) * scale, box.height / 2.0 + F64(place.y) * scale)
}

pub fn is_within(inner: BoundingBox, outer: BoundingBox) -> Bool {
  outer.x <= inner.x
    and outer.y <= inner.y
    and inner.x + inner.width <= outer.x + outer.width
    and inner.y + inner.height <= outer.y + outer.height
}

// Whether each control is whole, in the window and in the part of the margin that shows.
pub fn are_controls_in_view(tab: BrowserTab, width: Int, height: Int) -> Bool {
  window = BoundingBox { x: 0.0, y: 0.0, width: F64(width), height: F64(height) }
  margin = tab.bounding_box(css("aside"))
  tab.bounding_boxes(css(".controls :is(button, label)"))
      .all(control => is_within(control, window) and is_within(control, margin))
    and not tab.overflows_horizontally(css(".controls, .controls button"))
}
