// The lists for the two ends of the followed mail.
import test_tabs { css, open_blank_tab, wait }
import ../looking { followed, office_named, on_canvas, seal }

with test_tabs

test "after taps on the map, choosing a sender leaves the addressee that was tapped" {
  set_time_limit(5m)
  tab = open_blank_tab()
  tab.add_gpu()
  tab.add_touch_screen()
  tab.resize(390, 800)
  tab.set_gpu_drawing(false)
  tab.visit("/")
  wait(500ms)
  tab.type("From", "Paravel")
  for name in ["Paravel", "Tolvay"] {
    (x, y) = on_canvas(tab.bounding_box(css("canvas")), seal(name))
    tab.finger_down(css("canvas"), x, y)
    tab.finger_up()
  }

  expect followed(tab) == (office_named("Paravel"), office_named("Tolvay"))
  tab.type("From", "Ister")
  expect followed(tab) == (office_named("Ister"), office_named("Tolvay"))
}
