// The lists for the two ends of the followed mail, and what the margin says of its route.
import random
import test_tabs { BrowserTab, css, open_tab, wait }
import ../helpers/first_page { office_named, seal }
import ../helpers/margin { followed, sign_in_margin, wait_for_the_news }
import ../helpers/pointing { click_on_map }
import ../helpers/tabs { open_album, open_undrawn }
import ../rules/treaties { office_count }

with test_tabs

test "after taps on the map, choosing a sender leaves the addressee that was tapped" {
  set_time_limit(5m)
  tab = open_undrawn(390, 800, has_touch_screen: true)
  wait(500ms)
  tab.type("From", "Paravel")
  for name in ["Paravel", "Tolvay"] { click_on_map(tab, seal(name), :finger) }
  expect followed(tab) == (office_named("Paravel"), office_named("Tolvay"))
  tab.type("From", "Ister")
  expect followed(tab) == (office_named("Ister"), office_named("Tolvay"))
}

// The page, and then this list's end of the followed mail and the other end.
fn mail(tab: BrowserTab, list: Str) -> (List<Text>, Int, Int) {
  ((from, to), page) = (followed(tab), tab.texts(css(".folio")))
  if list == "From" { (page, from, to) } else { (page, to, from) }
}

fn choose(tab: BrowserTab, list: Str, office: Int) {
  tab.type(list, tab.texts(css("[aria-label={list}] option[value='{office}']"))[0])
}

// The buttons' clicks are fired so that the list keeps the focus, as it may on a touch screen.
test "a list gives the other end back just if nothing else has changed the mail since its swap" {
  set_time_limit(5m)
  (tab, list) = (open_tab("/"), each("From", "To"))
  var rng = random.new(1)
  for _ in 0..40 {
    // This leaves the list, and gives Undo something to take back.
    tab.type("Their treaty", tab.texts(css("[aria-label='Their treaty'] option"))[rng.below(4)])
    if rng.chance(0.5) { choose(tab, list, 3 + rng.below(17)) }
    tab.focus("Swap")

    (_, first, lent) = mail(tab, list)
    choose(tab, list, lent)
    swapped = mail(tab, list)
    expect (swapped.1, swapped.2) == (lent, first)

    // Two of these may well bring the same mail back.
    var is_changed = false
    for _ in 0..rng.below(3) {
      turn = if tab.is_visible("Page 1") { "Turn the page" } else { "Turn back" }
      button = ["Swap", "Swap", "Undo", "Start over", "Equals", turn][rng.below(6)]
      if tab.is_enabled(button) { tab.fire_event(button, "click") }
      is_changed = is_changed or mail(tab, list) != swapped
    }

    (_, near, far) = mail(tab, list)
    third = [0, 1, 2].first_where(office => office != near and office != far)
      else panic("one of three is neither end")
    choose(tab, list, third)
    (_, chosen, other) = mail(tab, list)
    expect (chosen, other) == (third, if is_changed { far } else { lent })
  }
}

test "mail can be followed and treaties signed from the margin" {
  set_time_limit(5m)
  tab = open_album()
  tab.type("From", "Nimue")
  tab.type("To", "Ysolde")
  tab.type("Their treaty", "Ysolde pays Nimue")
  wait(1s)
  tab.click("Swap")
  expect tab.texts(css(".stops")) == ["Ysolde › Nimue"] and tab.value("Their treaty") == "supplier"

  tab.type("To", "Ysolde")
  expect tab.texts(css(".stops")) == ["Nimue › Ysolde"]
}

test "an arrow key that passes the addressee in the list of senders leaves the addressee alone" {
  tab = open_tab("/")
  tab.focus("From")
  for (from, to) in [("Ostrey", "Paravel"), ("Paravel", "Ostrey"), ("Rooke", "Paravel")] {
    tab.press("down")
    expect followed(tab) == (office_named(from), office_named(to))
  }

  // To stop on the addressee and leave the list is a swap, and that lasts.
  tab.press("up")
  tab.focus("Swap")
  tab.press_in("From", "up")
  expect followed(tab) == (office_named("Ostrey"), office_named("Rooke"))
}

test "wherever the keys turn back in one list of countries, the other end is kept" {
  set_time_limit(2m)
  (tab, is_sender, depth) = (open_tab("/"), each(true, false), each(1..office_count))
  (from, to) = followed(tab)
  kept = if is_sender { to } else { from }
  tab.focus(if is_sender { "From" } else { "To" })
  for (key, presses) in [("up", office_count), ("down", depth), ("up", depth)] {
    for _ in 0..presses {
      tab.press(key)
      ends = followed(tab)
      (moved, other) = if is_sender { ends } else { (ends.1, ends.0) }

      // It gives way only while this list is on it.
      expect (other == kept) == (moved != kept)
    }
  }
}

test "the reason is that an office won't carry the mail, though its sender prefers a customer" {
  set_time_limit(5m)
  tab = open_undrawn()
  sign_in_margin(tab, "Ammery", "Orvia", "Ammery pays Orvia")
  tab.type("From", "Orvia")
  tab.type("To", "Corvane")
  wait_for_the_news(tab)
  expect tab.texts(css(".stops, .reason")) == [
    "Orvia › Ammery › Ebrin › Corvane",
    "Paravel won't carry it from Orvia to Corvane, since neither is its customer.",
  ]
}
