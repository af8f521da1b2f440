// Reads the colors of the map's picture.
import shading { Rgb, Vec2 }
import test_tabs { BrowserTab, TestColor, css }
import ../map/road { Road }
import ./layout { on_canvas }

pub fn colors_on_map(tab: BrowserTab, places: [Vec2]) -> List<TestColor> {
  box = tab.bounding_box(css("canvas"))
  places.map(place => {
    (x, y) = on_canvas(box, place)
    tab.color_at(css("canvas"), x, y)
  })
}

pub fn color_on_map(tab: BrowserTab, place: Vec2) -> TestColor { colors_on_map(tab, [place])[0] }

// Whether a pixel has this ink, give or take some smoothing at its edges.
pub fn is_like(color: TestColor, ink: Rgb) -> Bool {
  wanted = ink.to_srgb() * 255
  (F32(color.r) - wanted.r).abs()
      + (F32(color.g) - wanted.g).abs()
      + (F32(color.b) - wanted.b).abs()
    < 48
}

pub fn is_dark(color: TestColor) -> Bool { color.r + color.g + color.b < 320 }

// How many of the places have this ink.
pub fn count_ink(tab: BrowserTab, places: [Vec2], ink: Rgb) -> Int {
  colors_on_map(tab, places).count(color => is_like(color, ink))
}

// Places along the middle of a road, at a distance to its right.
pub fn along(road: Road, right: F32 = 0) -> List<Vec2> {
  List.filled_by(16, k => {
    progress = 0.25 + F32(k) / 32
    road.point(progress) + road.heading(progress).perpendicular() * right
  })
}
