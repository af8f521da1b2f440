// Makes a double click or tap on the map do just what one would. The first may scroll the page or
// move the labels, so the second could land on anything, in the margin too.
import browser

// A press repeats a click on the map if it's this soon after it, and this near it on the screen.
const repeat_ms = 500.0
const repeat_pixels = 10.0

// Its place is in the window, and its time is in milliseconds.
data Click { x: F64, y: F64, time: F64 }

var recent = List<Click>()
var pressed_at = (0.0, 0.0)

// Whether the latest press repeats a click. It may still begin a drag.
pub var is_repeat = false

// The frame for the whole page, which keeps a repeat from every control in it. A mouse moves the
// focus and opens a list as it goes down, and a finger does as it lifts.
pub view Guarded(children: view(), ...main) {
  <main
    on.pointerdown={press(event.client_x, event.client_y, event.time_stamp)}
    on.mousedown={if @is_repeat { event.prevent_default() }}
    on.touchend={if @is_repeat { event.prevent_default() }}
    on.mount={element.on_click(click => intercept(click), capture: true)}
    ...
  >
    children()
  </main>
}

fn press(x: F64, y: F64, time: F64) {
  @recent.retain(click => time - click.time <= repeat_ms)
  @is_repeat = @recent.any(click => (x - click.x).hypot(y - click.y) <= repeat_pixels)
  @pressed_at = (x, y)
}

// A click on the map is where it was pressed, and when it was let go.
pub fn remember(time: F64) {
  @recent.push(Click { x: @pressed_at.0, y: @pressed_at.1, time })
}

// This hears a click before its control does. One from the keyboard has no `detail`.
fn intercept(click: browser.PointerEvent) {
  if @is_repeat and click.detail > 0 {
    click.prevent_default()
    click.stop_propagation()
  }
}
