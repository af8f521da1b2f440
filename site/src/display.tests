// The page without a GPU, whose frame changes nothing.
import random { Rng }
import shading { vec2 }
import test_tabs { BrowserTab, becomes_true, css, open_tab, wait }
import ./helpers/first_page { office_named, seal }
import ./helpers/layout { on_canvas }
import ./helpers/margin { followed, headline, sign_in_margin, state_of, treaty_count }
import ./helpers/picture { color_on_map }
import ./helpers/pointing { click_here, drag_on_map }
import ./helpers/tabs { develop, open_album, open_undrawn }
import ./map/founding { Founding }

with test_tabs

const notice = "This page needs WebGPU."

fn wait_for_the_map(tab: BrowserTab) {
  expect becomes_true(70s, () => tab.count(css(".name")) > 0)
  wait(1s)
}

test "a frame that has lost its GPU gives no hint and takes no click or drag, until it's back" {
  set_time_limit(5m)
  tab = open_undrawn()
  wait(500ms)
  sign_in_margin(tab, "Ammery", "Orvia", "Ammery pays Orvia")
  tab.lose_gpu(missing_for: 60s)
  wait(4s)
  tab.point_at(css("canvas"), 366.0, 135.0)
  expect tab.is_visible(notice) and tab.count(css(".hint")) == 0
  click_here(tab)
  drag_on_map(tab, seal("Orvia"), seal("Ebrin"))
  expect treaty_count(tab) == 28
  expect followed(tab) == (office_named("Ammery"), office_named("Orvia"))

  if each(true, false) { tab.reload() }
  wait_for_the_map(tab)
  expect treaty_count(tab) == 28
  tab.point_at(css("canvas"), 366.0, 135.0)
  expect tab.texts(css(".hint")) == ["Lumley and Ister are equals. Click to tear it up."]
  click_here(tab)
  expect headline(tab) == "Lumley and Ister tear up their treaty."
}

type Gesture = point | mouse_button | first_finger | second_finger | wheel | key

// What's pressed.
data Hands { mouse: Bool = false, fingers: Set<Int> = Set() }

// Makes a gesture at a seal, or at the middle of a treaty.
fn Hands.make(edit self, tab: BrowserTab, gesture: Gesture, founding: Founding, edit rng: Rng) {
  treaty = rng.choice(founding.treaties.list()) else panic("a new page has treaties")
  road = founding.atlas.road(treaty.first, treaty.second)
  map = css("canvas")
  (x, y) = on_canvas(tab.bounding_box(map), road.point(if rng.chance(0.7) { 0 } else { 0.5 }))
  match gesture {
    :point => tab.point_at(map, x, y)
    :mouse_button => {
      if @mouse {
        tab.pointer_up()
      } else {
        tab.point_at(map, x, y)
        tab.pointer_down()
      }

      @mouse = not @mouse
    }
    :first_finger | :second_finger => {
      finger = if gesture == :first_finger { 1 } else { 2 }
      if not @fingers.has(finger) {
        tab.finger_down(map, x, y, finger: finger)
        @fingers.add(finger)
      } else if rng.chance(0.5) {
        tab.finger_move(map, x, y, finger: finger)
      } else {
        tab.finger_up(finger: finger)
        _ = @fingers.swap_remove(finger)
      }
    }
    :wheel => tab.scroll_by(map, 0.0, -200.0)
    :key => tab.press_in(map, "+")
  }
}

fn Hands.lift(self, tab: BrowserTab) {
  if @mouse { tab.pointer_up() }
  for finger in @fingers { tab.finger_up(finger: finger) }
}

test "no gesture changes anything without a GPU, even if it began before or ends afterward" {
  set_time_limit(10m)
  (tab, founding) = (open_undrawn(), Founding(1))
  var rng = random.new(each(0..2))
  tab.click("Pause")
  tab.focus(css("canvas"))
  beginnings: List<List<Gesture>> = [
    [:point],
    [:mouse_button],
    [:mouse_button, :point],
    [:first_finger],
    [:first_finger, :second_finger],
  ]
  for begun in beginnings {
    for count in [0, 12] {
      wait(1s)
      var hands = Hands {}
      for gesture in begun { hands.make(tab, gesture, founding, edit rng) }
      before = state_of(tab)
      tab.lose_gpu(missing_for: 3s)
      wait(Duration.from_ms(rng.between(100, 2500)))  // The notice takes two seconds to come.
      for _ in 0..count {
        expect tab.count(css(".hint, .pointing")) == 0
        hands.make(tab, Gesture.all[rng.below(Gesture.all.size)], founding, edit rng)
      }

      wait_for_the_map(tab)
      hands.lift(tab)
      expect state_of(tab) == before
    }
  }
}

test "a browser that never had a GPU takes no clicks on the frame, and its margin works" {
  tab = open_tab("/")
  tab.resize(1100, 640)
  before = state_of(tab)
  for (x, y) in [(468.0, 172.0), (368.0, 152.0)] {
    tab.point_at(css("canvas"), x, y)
    expect tab.count(css(".hint")) == 0
    click_here(tab)
  }

  expect state_of(tab) == before and tab.is_visible(notice)
  sign_in_margin(tab, "Ammery", "Orvia", "Ammery pays Orvia")
  expect treaty_count(tab) == 28
}

test "the world goes on as it was after the GPU is lost" {
  set_time_limit(5m)
  tab = open_album()
  tab.type("Their treaty", "Orvia pays Paravel")
  tab.set_gpu_drawing(true)
  tab.lose_gpu(missing_for: 1s)
  expect becomes_true(10s, () => tab.count(css(".name")) == 0)
  expect becomes_true(10s, () => tab.count(css(".name")) == 20)
  develop(tab)
  sea = color_on_map(tab, vec2(-86, -62))
  expect sea.b > sea.r + 15 and tab.is_visible("Signed: Orvia pays Paravel.")
}

test "a browser that has no GPU is told so" {
  expect open_tab("/").is_visible("This page needs WebGPU.")
}
