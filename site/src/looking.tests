// Helpers for tests that open the page on a GPU, and look at its picture.
import shading { Rgb, Vec2 }
import test_tabs { BoundingBox, BrowserTab, TestColor, css, open_blank_tab, wait }
import ./map/atlas { Atlas }
import ./map/founding { Founding }
import ./map/road { Road }
import ./rules/treaties { Office, office_count }

pub fn first_atlas() -> Atlas { Founding(1).atlas }

// The GPU is software, and slow. So there are few frames, and it draws only when a test is about to
// look.
pub fn open_album(width: Int = 1100, height: Int = 640) -> BrowserTab {
  tab = open_blank_tab()
  tab.add_gpu()
  tab.resize(width, height)
  tab.set_frame_rate(10)
  tab.visit("/")
  develop(tab)
  tab
}

// For a test that needs the page's time to pass, and never looks at its picture.
pub fn open_undrawn(width: Int = 1100, height: Int = 640) -> BrowserTab {
  tab = open_blank_tab()
  tab.add_gpu()
  tab.resize(width, height)
  tab.set_frame_rate(4)
  tab.set_gpu_drawing(false)
  tab.visit("/")
  tab
}

pub fn develop(tab: BrowserTab) {
  tab.set_gpu_drawing(true)
  wait(200ms)
  tab.set_gpu_drawing(false)
}

// Where a place on the map should be on a canvas of this size, when the whole map is in view.
pub fn on_canvas(box: BoundingBox, place: Vec2) -> (F64, F64) {
  scale = min(box.width / 182.0, box.height / 138.0)
  (box.width / 2.0 + F64(place.x) * scale, box.height / 2.0 + F64(place.y) * scale)
}

pub fn colors_on_map(tab: BrowserTab, places: [Vec2]) -> List<TestColor> {
  box = tab.bounding_box(css("canvas"))
  places.map(place => {
    (x, y) = on_canvas(box, place)
    tab.color_at(css("canvas"), x, y)
  })
}

pub fn color_on_map(tab: BrowserTab, place: Vec2) -> TestColor { colors_on_map(tab, [place])[0] }

// Whether a pixel has this ink, give or take some smoothing at its edges.
pub fn is_like(color: TestColor, ink: Rgb) -> Bool {
  wanted = ink.to_srgb() * 255
  (F32(color.r) - wanted.r).abs()
      + (F32(color.g) - wanted.g).abs()
      + (F32(color.b) - wanted.b).abs()
    < 48
}

// How many of the places have this ink.
pub fn count_ink(tab: BrowserTab, places: [Vec2], ink: Rgb) -> Int {
  colors_on_map(tab, places).count(color => is_like(color, ink))
}

// Places along the middle of a road, at a distance to its right.
pub fn along(road: Road, right: F32 = 0) -> List<Vec2> {
  List.filled_by(16, k => {
    progress = 0.25 + F32(k) / 32
    road.point(progress) + road.heading(progress).perpendicular() * right
  })
}

pub fn office_named(name: Str) -> Office {
  atlas = first_atlas()
  for candidate in 0..office_count {
    if atlas.name(candidate) == name { return candidate }
  }

  panic("the first page has no such country")
}

pub fn road_between(from: Str, to: Str) -> Road {
  first_atlas().road(office_named(from), office_named(to))
}

pub fn point_on_map(tab: BrowserTab, place: Vec2) {
  (x, y) = on_canvas(tab.bounding_box(css("canvas")), place)
  tab.point_at(css("canvas"), x, y)
}

pub fn click_on_map(tab: BrowserTab, place: Vec2) {
  point_on_map(tab, place)
  tab.pointer_down()
  tab.pointer_up()
}

// Points at a part of a name or a tag, where 0 is its left end and 1 its right.
pub fn point_at_label(tab: BrowserTab, label: BoundingBox, along: F64 = 0.5) {
  map = tab.bounding_box(css("canvas"))
  (x, y) = (label.x + label.width * along, label.y + label.height / 2.0)
  tab.point_at(css("canvas"), x - map.x, y - map.y)
}

pub fn click_label(tab: BrowserTab, label: BoundingBox) {
  point_at_label(tab, label)
  tab.pointer_down()
  tab.pointer_up()
}

pub fn seal(name: Str) -> Vec2 { first_atlas().place(office_named(name)) }

pub fn is_dark(color: TestColor) -> Bool { color.r + color.g + color.b < 320 }

pub fn is_within(inner: BoundingBox, outer: BoundingBox) -> Bool {
  outer.x <= inner.x
    and outer.y <= inner.y
    and inner.x + inner.width <= outer.x + outer.width
    and inner.y + inner.height <= outer.y + outer.height
}

// Whether each control is whole, in the window and in the part of the margin that shows.
pub fn are_controls_in_view(tab: BrowserTab, width: Int, height: Int) -> Bool {
  window = BoundingBox { x: 0.0, y: 0.0, width: F64(width), height: F64(height) }
  margin = tab.bounding_box(css("aside"))
  tab.bounding_boxes(css(".controls :is(button, label)"))
      .all(control => is_within(control, window) and is_within(control, margin))
    and not tab.overflows_horizontally(css(".controls, .controls button"))
}

// Signs a treaty from the margin, whose `terms` are such as "Orvia pays Paravel".
pub fn sign_in_margin(tab: BrowserTab, first: Str, second: Str, terms: Str) {
  tab.type("From", first)
  tab.type("To", second)
  tab.type("Their treaty", terms)
}

pub fn tear_up(tab: BrowserTab, first: Str, second: Str) {
  sign_in_margin(tab, first, second, "{first} and {second} have no treaty")
}

// How many treaties the gazette says that there are.
pub fn treaty_count(tab: BrowserTab) -> Int? {
  tab.texts(css(".gazette .aside"))[0].words().list()[1].to_int()
}

// The letters posted, delivered, traveling and held.
pub fn tally(tab: BrowserTab) -> List<Int> {
  tab.texts(css(".tally dd")).filter_map(figure => figure.replace(",", "").to_int())
}

pub fn headline(tab: BrowserTab) -> Text { tab.texts(css(".headline"))[0] }

pub fn followed(tab: BrowserTab) -> (Int, Int) {
  [from, to] = ["From", "To"].filter_map(list => tab.value(list).to_int()) else {
    panic("each list shows an office")
  }

  (from, to)
}

// All that a click could change: the margin and its controls, what's kept, the focus, the zoom
// and how far the page is scrolled. The hint comes and goes with the pointer.
pub fn state_of(tab: BrowserTab) -> (List<Text>, List<Text?>, List<Int>, List<BoundingBox>) {
  (
    tab.texts(css("footer, aside"))
      + ["From", "To", "Their treaty", "Route book"].map(list => tab.value(list)),
    tab.stored_keys(:local).map(key => tab.stored(:local, key)),
    ["aside :focus", "input:checked", "[aria-pressed=true]"].map(kind => tab.count(css(kind))),
    tab.bounding_boxes(css("canvas, .name")),
  )
}

// What the open route book begins with.
pub fn book_route(tab: BrowserTab) -> Text { tab.texts(css(".book .route"))[0] }

// Its lines, each such as "Paravel, equal: Best, 1 treaty".
pub fn book_lines(tab: BrowserTab) -> List<Text> {
  (neighbors, remarks) = (tab.texts(css(".line .neighbor")), tab.texts(css(".line .remark")))
  lengths = tab.texts(css(".line .length"))
  List.filled_by(neighbors.size, i => {
    "{neighbors[i]}: {remarks[i]}" + if lengths.get(i) is some(length) { ", {length}" } else { "" }
  })
}
