import shading { vec2 }
import test_tabs { BrowserTab, becomes_true, css, open_tab, wait }
import ./draw/inks
import ./helpers/first_page { first_atlas, office_named, road_between, seal }
import ./helpers/layout { are_controls_in_view, on_canvas }
import ./helpers/margin { followed, meddle, tally }
import ./helpers/picture { along, color_on_map, colors_on_map, count_ink, is_dark }
import ./helpers/pointing { click_in, click_on_map, drag_on_map, point_on_map }
import ./helpers/tabs { develop, open_album }
import ./map/clearings
import ./map/founding { Founding }
import ./map/road { Road }
import ./rules/treaties { office_count }

with test_tabs

test "a click tears a treaty up, and the bad news travels outward from it" {
  set_time_limit(5m)
  (tab, torn) = (open_album(), road_between("Lumley", "Mirabel"))
  click_on_map(tab, torn.point(0.5))
  develop(tab)
  onward = road_between("Mirabel", "Belisar")
  expect count_ink(tab, along(onward, right: 0.8), inks.red) > 0

  wait(1s)
  develop(tab)
  expect count_ink(tab, along(torn), inks.gold) == 0
  expect count_ink(tab, along(onward), inks.gold) > 3
}

test "a drag from a seal signs a treaty with the chosen pen, and Undo takes it back" {
  set_time_limit(5m)
  (tab, crossing) = (open_album(), road_between("Rooke", "Fennick"))
  expect tab.is_disabled("Undo")
  tab.click("Equals")
  point_on_map(tab, seal("Rooke"))
  tab.pointer_down()
  point_on_map(tab, crossing.point(0.5))
  expect tab.is_visible("Drag to another country.")
  develop(tab)
  drawn = Road.between(seal("Rooke"), crossing.point(0.5))
  expect count_ink(tab, along(drawn, right: 0.42), inks.navy) > 3

  point_on_map(tab, seal("Fennick") + vec2(0, -7))
  expect tab.is_visible("Let go to sign: Rooke and Fennick are equals.")
  tab.pointer_up()
  develop(tab)
  expect count_ink(tab, along(crossing, right: 1.2), inks.green) > 0  // They trade their news.
  wait(500ms)
  develop(tab)
  expect count_ink(tab, along(crossing, right: 0.42), inks.navy) > 3

  tab.click("Undo")
  wait(1s)
  develop(tab)
  expect count_ink(tab, along(crossing, right: 0.42), inks.navy) == 0 and tab.is_disabled("Undo")
}

test "the office that a drag starts from is the one that pays" {
  set_time_limit(5m)
  tab = open_album()
  drag_on_map(tab, seal("Fennick"), seal("Rooke"))
  point_on_map(tab, road_between("Rooke", "Fennick").point(0.5))
  expect tab.is_visible("Fennick pays Rooke. Click to tear it up.")
}

test "tearing up the shortcut sends next-door mail around the world" {
  set_time_limit(5m)
  (tab, detour) = (open_album(), road_between("Orvia", "Fennick"))
  expect tab.texts(css(".verdict, .stops")) == ["Direct, by one treaty", "Orvia › Paravel"]
  expect tab.texts(css(".sender, .addressee")) == ["Paravel", "Orvia"]
  expect count_ink(tab, along(detour, right: -1.2), inks.rose) == 0

  click_on_map(tab, road_between("Orvia", "Paravel").point(0.5))
  expect tab.is_visible("The news is still spreading…")
  wait(5s)
  develop(tab)
  expect tab.is_visible("Next door, by 12 treaties")
  expect tab.texts(css(".collected")) == ["Around the World"]
  expect tab.is_visible("A new stamp for the album: Around the World")
  expect tab.is_visible("Dead Letters: Have 200 letters held at once.")
  expect tab.has_text(css(".stops"), "Orvia › Fennick › Marrow › Saltby › Rooke › Ister › Lumley")
  expect count_ink(tab, along(detour, right: -1.2), inks.rose) > 8

  // The band is slim, and the land shows beside it.
  expect count_ink(tab, along(detour, right: -2.8), inks.rose) == 0
  expect colors_on_map(tab, along(detour, right: -3.8)).count(is_dark) < 4
  expect count_ink(tab, along(detour, right: 2.6), inks.of(office_named("Orvia"))) > 0
}

test "a click on one seal and then another follows the mail between them" {
  set_time_limit(5m)
  tab = open_album()
  click_on_map(tab, seal("Korvat"))
  point_on_map(tab, seal("Rooke"))
  expect tab.has_text(css(".hint"), "or click to follow mail from Korvat to Rooke.")
  click_on_map(tab, seal("Rooke"))
  expect tab.texts(css(".stops")) == ["Korvat › Ister › Rooke"]
  expect not tab.is_checked(meddle)

  // The first seal may be the addressee's of the mail that's being followed already.
  wait(600ms)
  click_on_map(tab, seal("Rooke"))
  click_on_map(tab, seal("Saltby"))
  expect tab.texts(css(".stops")) == ["Rooke › Saltby"]
}

test "whatever a seal's hint says of its office's purse, the margin says too" {
  set_time_limit(5m)
  (tab, atlas) = (open_album(), first_atlas())
  tab.click("Pause")
  for office in 0..office_count {
    point_on_map(tab, atlas.place(office))
    (purse, _) = tab.texts(css(".hint"))[0].cut_text(" Drag")
    tab.type("From", atlas.name(office))
    expect purse.starts_with("{atlas.name(office)} is ") and tab.texts(css(".purse")) == [purse]
  }
}

test "mail can be followed and treaties signed from the margin" {
  set_time_limit(5m)
  tab = open_album()
  tab.type("From", "Nimue")
  tab.type("To", "Ysolde")
  tab.type("Their treaty", "Ysolde pays Nimue")
  wait(1s)
  tab.click("Swap")
  expect tab.texts(css(".stops")) == ["Ysolde › Nimue"] and tab.value("Their treaty") == "supplier"

  tab.type("To", "Ysolde")
  expect tab.texts(css(".stops")) == ["Nimue › Ysolde"]
}

test "an arrow key that passes the addressee in the list of senders leaves the addressee alone" {
  tab = open_tab("/")
  tab.focus("From")
  for (from, to) in [("Ostrey", "Paravel"), ("Paravel", "Ostrey"), ("Rooke", "Paravel")] {
    tab.press("down")
    expect followed(tab) == (office_named(from), office_named(to))
  }

  // To stop on the addressee and leave the list is a swap, and that lasts.
  tab.press("up")
  tab.focus("Swap")
  tab.press_in("From", "up")
  expect followed(tab) == (office_named("Ostrey"), office_named("Rooke"))
}

test "wherever the keys turn back in one list of countries, the other end is kept" {
  set_time_limit(2m)
  (tab, is_sender, depth) = (open_tab("/"), each(true, false), each(1..office_count))
  (from, to) = followed(tab)
  kept = if is_sender { to } else { from }
  tab.focus(if is_sender { "From" } else { "To" })
  for (key, presses) in [("up", office_count), ("down", depth), ("up", depth)] {
    for _ in 0..presses {
      tab.press(key)
      ends = followed(tab)
      (moved, other) = if is_sender { ends } else { (ends.1, ends.0) }

      // It gives way only while this list is on it.
      expect (other == kept) == (moved != kept)
    }
  }
}

test "the diplomats act while the player watches, and stop when the player does something" {
  set_time_limit(20m)
  tab = open_album()
  expect tab.texts(css(".gazette p")) == [
    "Try tearing up the treaty between Orvia and Paravel.",
    "With 27 treaties, all mail gets through.",
  ]
  wait(25s)
  expect tab.count(css(".collected")) == 0 and tab.is_visible("Next door, by 12 treaties")
  expect tab.is_visible("Paravel and Orvia tear up their treaty.")

  tab.type("Their treaty", "Orvia pays Paravel")
  wait(40s)
  expect tab.is_visible("Signed: Orvia pays Paravel.") and not tab.is_checked(meddle)

  tab.click(meddle)
  wait(1s)
  expect not tab.is_visible("Signed: Orvia pays Paravel.") and tab.is_enabled("Undo")
}

test "a change earns nothing once the diplomats have been let in, or the page has been turned" {
  set_time_limit(5m)
  tab = open_album()
  tab.type("Their treaty", "Orvia and Paravel have no treaty")
  tab.click(each(meddle, "Turn the page"))

  // The diplomats tear up a new page's shortcut after 18 seconds.
  expect becomes_true(30s, () => has_settled_on_a_detour(tab))
  wait(1s)
  expect has_settled_on_a_detour(tab) and tab.count(css(".collected")) == 0
}

fn has_settled_on_a_detour(tab: BrowserTab) -> Bool {
  tab.has_text(css(".verdict"), "Next door, by ")
    and not tab.is_visible("The news is still spreading…")
}

test "the hint keeps up with a treaty that changes under a resting pointer" {
  set_time_limit(5m)
  tab = open_album()
  point_on_map(tab, road_between("Orvia", "Paravel").point(0.5))
  expect tab.is_visible("Paravel and Orvia are equals. Click to tear it up.")
  wait(19s)
  expect tab.count(css(".hint")) == 0
}

test "the hint lets go of a seal that the wheel zooms away from under the pointer" {
  set_time_limit(5m)
  tab = open_album()
  tab.click("Zoom in")
  point_on_map(tab, seal("Orvia") * 2)
  expect tab.has_text(css(".hint"), "Orvia is down")
  for _ in 0..4 { tab.scroll_by(css("canvas"), 0.0, 600.0) }
  expect tab.is_disabled("Zoom out") and tab.count(css(".hint")) == 0
}

test "however the view changes under a resting pointer, the hint says what a click would do" {
  set_time_limit(5m)
  tab = open_album()
  tab.click("Zoom in")
  point_on_map(tab, seal("Orvia") * 2)
  expect tab.has_text(css(".hint"), "Orvia is down")
  match each(ViewChange.all) {
    :zoom_in => tab.press_in("Zoom in", "enter")
    :zoom_out => tab.press_in("Zoom out", "enter")
    :resize => tab.resize(1400, 900)
    :turn_page => tab.press_in("Turn the page", "enter")
  }

  wait(200ms)
  promised = tab.texts(css(".hint"))
  tab.pointer_down()
  expect tab.texts(css(".hint")) == promised
}

type ViewChange = zoom_in | zoom_out | resize | turn_page

test "zooming in moves the picture, the names and the pointer's reach together" {
  set_time_limit(5m)
  tab = open_album()
  tab.set_gpu_drawing(true)  // The chart is painted only once for each view.
  tab.click("Zoom in")
  develop(tab)
  expect color_on_map(tab, vec2(11, 0.6)).r > color_on_map(tab, vec2(11, -0.6)).r + 80

  // Orvia is near the middle of the map, so it's still in view at twice the distance.
  rim = [vec2(-2.05, -0.5), vec2(2.05, -0.5), vec2(0, 2.1)].map(spot => (seal("Orvia") + spot) * 2)
  expect count_ink(tab, rim, inks.of(office_named("Orvia"))) == 3
  point_on_map(tab, seal("Orvia") * 2)
  expect tab.has_text(css(".hint"), "Orvia is down")

  before = tab.bounding_box(css(".name", text: "Orvia"))
  drag_on_map(tab, vec2(0, 0), vec2(0, -20))
  after = tab.bounding_box(css(".name", text: "Orvia"))
  expect after.x == before.x and 70.0 < before.y - after.y < 90.0
}

test "the arrow keys pan a map that's zoomed in" {
  set_time_limit(5m)
  (tab, name) = (open_album(), css(".name", text: "Orvia"))
  tab.press_in("Zoom in", "enter")
  tab.press("shift+tab")
  expect tab.is_focused(css("canvas"))

  // Each press moves the view by a tenth of its size.
  (canvas, before) = (tab.bounding_box(css("canvas")), tab.bounding_box(name))
  tab.press("right")
  tab.press("down")
  after = tab.bounding_box(name)
  expect (before.x - after.x - canvas.width / 10.0).abs() < 1.0
  expect (before.y - after.y - canvas.height / 10.0).abs() < 1.0
}

test "a pause stops the mail, and turning the page brings a new map" {
  set_time_limit(5m)
  tab = open_album()
  tab.click("Pause")
  before = tally(tab)
  wait(1s)
  expect tally(tab) == before
  tab.click("Resume")
  wait(1s)
  expect tally(tab)[0] > before[0]

  tab.type("Their treaty", "Orvia pays Paravel")
  tab.set_gpu_drawing(true)  // The chart is painted only once for each view.
  tab.click("Turn the page")
  develop(tab)
  atlas = Founding(2).atlas
  expect tab.is_visible("Page 2") and tab.is_disabled("Undo")
  expect tab.texts(css(".name"))[0] == atlas.name(0)
  red = color_on_map(tab, clearings.find(atlas)[0].name)
  expect red.r > red.g + 25
}

test "the world goes on as it was after the GPU is lost" {
  set_time_limit(5m)
  tab = open_album()
  tab.type("Their treaty", "Orvia pays Paravel")
  tab.set_gpu_drawing(true)
  tab.lose_gpu(missing_for: 1s)
  expect becomes_true(10s, () => tab.count(css(".name")) == 0)
  expect becomes_true(10s, () => tab.count(css(".name")) == 20)
  develop(tab)
  sea = color_on_map(tab, vec2(-86, -62))
  expect sea.b > sea.r + 15 and tab.is_visible("Signed: Orvia pays Paravel.")
}

test "the page fits a phone, and a finger can tear up a treaty" {
  set_time_limit(5m)
  tab = open_album(390, 800)
  expect not tab.overflows_horizontally(css("html"))
  (x, y) = on_canvas(tab.bounding_box(css("canvas")), road_between("Orvia", "Paravel").point(0.5))
  click_in(tab, css("canvas"), (x - 6.0, y + 7.0), :finger)
  expect tab.is_visible("Paravel and Orvia tear up their treaty.")
}

test "at any width of window, the gazette's sentences can be read to their ends" {
  set_time_limit(5m)
  tab = open_tab("/")

  // The tenth page has a long headline.
  for _ in 1..10 { tab.click("Turn the page") }
  expect tab.is_visible("Try tearing up the treaty between Ammery and Wexmark.")
  for width in 320..=1440 by 16 {
    tab.resize(width, 700)
    expect not tab.overflows_horizontally(css(".gazette .headline"))
    expect not tab.overflows_horizontally(css(".gazette .aside"))
  }
}

test "in a low window, the buttons stay in view when the margin tells of a long route" {
  set_time_limit(5m)
  tab = open_album(1280, 640)
  click_on_map(tab, road_between("Orvia", "Paravel").point(0.5))
  wait(5s)
  expect tab.is_visible("Next door, by 12 treaties") and are_controls_in_view(tab, 1280, 640)
}

test "in any window with the margin beside the map, the controls are in view whatever it says" {
  set_time_limit(10m)
  tab = open_tab("/")
  tab.type("Their treaty", "Orvia and Paravel have no treaty")
  tab.reload()  // This settles the news, with no need for a GPU.
  expect tab.is_visible("Next door, by 12 treaties")
  tab.click("Pause")
  for addressee in ["Paravel", "Fennick"] {
    tab.type("To", addressee)
    for width in [896, 1280, 1920] {
      for height in 320..=880 by 80 {
        tab.resize(width, height)
        expect are_controls_in_view(tab, width, height)
      }
    }
  }
}

test "no run of clicks on the controls breaks the page" {
  set_time_limit(5m)
  open_album(700, 500).run_random_steps(30)
}

test "a browser that has no GPU is told so" {
  expect open_tab("/").is_visible("This page needs WebGPU.")
}
