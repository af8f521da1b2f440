// Decides whether a press counts. All of the map's events come through here on their way to
// pointer.stet, and there are two rules:
// - Without a map to see, no gesture does anything, and one that had begun is forgotten.
// - A double click or tap on the map does just what one would. The first may scroll the page or
//   move the labels, so the second could land on anything, in the margin too.
import browser
import extra/gestures { Motion }
import ./display
import ./pointer

// A press repeats a click on the map if it's this soon after it, and this near it on the screen.
const repeat_ms = 500.0
const repeat_pixels = 10.0

// Its place is in the window, and its time is in milliseconds.
data Click { x: F64, y: F64, time: F64 }

var recent = List<Click>()
var pressed_at = (0.0, 0.0)

// Whether the latest press repeats a click. It may still begin a drag.
var is_repeat = false

// ## On the map

pub view GuardedMap(...canvas) {
  task forget_gestures {
    run while not display.has_map

    pointer.forget_gestures()
  }

  <canvas
    on.pointerdown={if display.has_map and event.button == 0 { pointer.press(event) }}
    on.pointermove={if display.has_map { pointer.move(event) }}
    on.pointerup={if display.has_map { lift(event) }}
    // A browser follows a tap with a click, which would land on a book that the tap has scrolled
    // under the finger. That's one tap's own click, and `GuardedPage` stops a second tap's.
    on.touchend={event.prevent_default()}
    on.pointercancel={pointer.cancel(event)}
    on.pointerleave={pointer.let_go()}
    on.keydown={press_key(event)}
    on.wheel.prevent={move_lens(gestures.wheel(event, always_zooms: true))}
    ...
  ></canvas>
}

// A click is where it was pressed, and when it was let go. Even one that's ignored may be repeated,
// so a triple click does just one thing too.
fn lift(event: PointerEvent) {
  target = pointer.lift(event) else return
  @recent.push(Click { x: @pressed_at.0, y: @pressed_at.1, time: event.time_stamp })
  if not @is_repeat { pointer.click(target) }
}

fn press_key(event: KeyEvent) {
  motion = gestures.key(event, F64(pointer.lens.size.x), F64(pointer.lens.size.y)) else return
  event.prevent_default()
  move_lens(motion)
}

fn move_lens(motion: Motion) {
  if display.has_map { pointer.move_lens(motion) }
}

// ## Anywhere on the page

// The frame for the whole page, which notices a repeat and keeps it from every control.
pub view GuardedPage(children: view(), ...main) {
  <main
    on.pointerdown={note_press(event.client_x, event.client_y, event.time_stamp)}
    // A mouse moves the focus and opens a list as it goes down.
    on.mousedown={if @is_repeat { event.prevent_default() }}
    // A finger does as it lifts. On the map, `GuardedMap` has already canceled every touchend.
    on.touchend={if @is_repeat { event.prevent_default() }}
    on.mount={element.on_click(click => intercept(click), capture: true)}
    ...
  >
    children()
  </main>
}

fn note_press(x: F64, y: F64, time: F64) {
  @recent.retain(click => time - click.time <= repeat_ms)
  @is_repeat = @recent.any(click => (x - click.x).hypot(y - click.y) <= repeat_pixels)
  @pressed_at = (x, y)
}

// This hears a click before its control does. One from the keyboard has no `detail`.
fn intercept(click: browser.PointerEvent) {
  if @is_repeat and click.detail > 0 {
    click.prevent_default()
    click.stop_propagation()
  }
}
