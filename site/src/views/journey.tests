// The lists for the two ends of the followed mail.
import random
import test_tabs { BrowserTab, css, open_tab, wait }
import ../helpers/first_page { office_named, seal }
import ../helpers/margin { followed }
import ../helpers/pointing { click_on_map }
import ../helpers/tabs { open_undrawn }

with test_tabs

test "after taps on the map, choosing a sender leaves the addressee that was tapped" {
  set_time_limit(5m)
  tab = open_undrawn(390, 800, has_touch_screen: true)
  wait(500ms)
  tab.type("From", "Paravel")
  for name in ["Paravel", "Tolvay"] { click_on_map(tab, seal(name), :finger) }
  expect followed(tab) == (office_named("Paravel"), office_named("Tolvay"))
  tab.type("From", "Ister")
  expect followed(tab) == (office_named("Ister"), office_named("Tolvay"))
}

// The page, and then this list's end of the followed mail and the other end.
fn mail(tab: BrowserTab, list: Str) -> (List<Text>, Int, Int) {
  ((from, to), page) = (followed(tab), tab.texts(css(".folio")))
  if list == "From" { (page, from, to) } else { (page, to, from) }
}

fn choose(tab: BrowserTab, list: Str, office: Int) {
  tab.type(list, tab.texts(css("[aria-label={list}] option[value='{office}']"))[0])
}

// The buttons' clicks are fired so that the list keeps the focus, as it may on a touch screen.
test "a list gives the other end back just if nothing else has changed the mail since its swap" {
  set_time_limit(5m)
  (tab, list) = (open_tab("/"), each("From", "To"))
  var rng = random.new(1)
  for _ in 0..40 {
    // This leaves the list, and gives Undo something to take back.
    tab.type("Their treaty", tab.texts(css("[aria-label='Their treaty'] option"))[rng.below(4)])
    if rng.chance(0.5) { choose(tab, list, 3 + rng.below(17)) }
    tab.focus("Swap")

    (_, first, lent) = mail(tab, list)
    choose(tab, list, lent)
    swapped = mail(tab, list)
    expect (swapped.1, swapped.2) == (lent, first)

    // Two of these may well bring the same mail back.
    var is_changed = false
    for _ in 0..rng.below(3) {
      turn = if tab.is_visible("Page 1") { "Turn the page" } else { "Turn back" }
      button = ["Swap", "Swap", "Undo", "Start over", "Equals", turn][rng.below(6)]
      if tab.is_enabled(button) { tab.fire_event(button, "click") }
      is_changed = is_changed or mail(tab, list) != swapped
    }

    (_, near, far) = mail(tab, list)
    third = [0, 1, 2].first_where(office => office != near and office != far)
      else panic("one of three is neither end")
    choose(tab, list, third)
    (_, chosen, other) = mail(tab, list)
    expect (chosen, other) == (third, if is_changed { far } else { lent })
  }
}
