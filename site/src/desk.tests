import json
import test_tabs { BrowserTab, css, open_tab, wait }
import ./helpers/first_page { office_named }
import ./helpers/margin { followed, headline, meddle, sign_in_margin, tally, tear_up, treaty_count }
import ./helpers/tabs { open_album, open_undrawn }

with test_tabs

fn kept_treaties(tab: BrowserTab) -> Treaties {
  text = tab.stored(:local, "album/page/1") else panic("the first page is kept")
  json.decode<Leaf>(text).treaties()
}

// Lets the diplomats in for a minute, in which they make several changes.
fn let_them_meddle(tab: BrowserTab) {
  var headlines = Set.of([headline(tab)])
  tab.click(meddle)
  for _ in 0..6 {
    wait(10s)
    headlines.add(headline(tab))
  }

  expect headlines.size >= 4
}

test "one Undo takes back a whole stay of the diplomats, and the next the player's change" {
  set_time_limit(10m)
  tab = open_undrawn()
  sign_in_margin(tab, "Ammery", "Orvia", "Ammery pays Orvia")
  expect treaty_count(tab) == 28
  signed = kept_treaties(tab)
  let_them_meddle(tab)
  tab.click("Undo")
  expect treaty_count(tab) == 28 and kept_treaties(tab) == signed and not tab.is_checked(meddle)
  tab.click("Undo")
  expect treaty_count(tab) == 27 and tab.is_disabled("Undo") and tab.is_disabled("Start over")
  expect headline(tab) == "Ammery and Orvia tear up their treaty."
}

test "the diplomats' work is kept only if the player then changes a treaty" {
  set_time_limit(10m)
  tab = open_undrawn()
  sign_in_margin(tab, "Ammery", "Orvia", "Ammery pays Orvia")
  signed = kept_treaties(tab)
  let_them_meddle(tab)
  tab.reload()
  expect treaty_count(tab) == 28 and kept_treaties(tab) == signed
  expect tab.texts(css(".stops")) == ["Ammery › Orvia"]

  tab.click(meddle)
  wait(19s)
  expect headline(tab) == "Paravel and Orvia tear up their treaty."
  tear_up(tab, "Lumley", "Mirabel")
  tab.reload()
  expect treaty_count(tab) == 26
}

test "the diplomats' first stay is a step of Undo, in its place before the player's" {
  set_time_limit(5m)
  tab = open_undrawn()
  wait(17s)
  expect tab.is_disabled("Undo")
  wait(2s)
  expect treaty_count(tab) == 26 and tab.is_enabled("Undo")

  tear_up(tab, "Lumley", "Mirabel")
  tab.click("Undo")
  expect treaty_count(tab) == 26 and headline(tab) == "Signed: Mirabel pays Lumley."
  tab.click("Undo")
  expect treaty_count(tab) == 27 and tab.is_disabled("Undo")
}

test "a stay that changed nothing is no step, and Undo still sends the diplomats out" {
  tab = open_tab("/")
  tear_up(tab, "Lumley", "Mirabel")
  for _ in 0..3 { tab.click(meddle) }
  expect tab.is_checked(meddle)
  tab.click("Undo")
  expect treaty_count(tab) == 27 and tab.is_disabled("Undo") and not tab.is_checked(meddle)
}

test "Start over is one change, which keeps the letters and which Undo takes back" {
  set_time_limit(5m)
  tab = open_undrawn()
  expect tab.is_disabled("Start over")
  tear_up(tab, "Lumley", "Mirabel")
  sign_in_margin(tab, "Ammery", "Orvia", "Ammery pays Orvia")
  tear_up(tab, "Orvia", "Paravel")
  wait(10s)
  tab.click("Pause")
  before = tally(tab)
  tab.click("Start over")
  expect tab.is_disabled("Start over") and tab.is_visible("The news is still spreading…")
  expect tally(tab)[..2] == before[..2] and tally(tab)[3] >= before[3] > 0

  wait(15s)
  expect tab.is_visible("With 27 treaties, all mail gets through.") and tally(tab)[3] == 0
  tab.click("Undo")
  expect treaty_count(tab) == 26 and tab.is_enabled("Start over")
}

test "when Start over changes several treaties, the page follows the two that the headline names" {
  tab = open_tab("/")
  tear_up(tab, "Lumley", "Mirabel")
  sign_in_margin(tab, "Ammery", "Orvia", "Ammery pays Orvia")
  tear_up(tab, "Orvia", "Paravel")
  tab.click("Start over")
  expect headline(tab) == "Signed: Mirabel pays Lumley."
  expect followed(tab) == (office_named("Mirabel"), office_named("Lumley"))
}

test "Start over undoes the diplomats' work too, and sends them out" {
  set_time_limit(5m)
  tab = open_undrawn()
  wait(19s)
  tab.click("Start over")
  expect treaty_count(tab) == 27 and not tab.is_checked(meddle)
  tab.click("Undo")
  expect treaty_count(tab) == 26
  tab.click("Undo")
  expect treaty_count(tab) == 27 and tab.is_disabled("Undo") and tab.is_disabled("Start over")
}

test "the diplomats act while the player watches, and stop when the player does something" {
  set_time_limit(20m)
  tab = open_album()
  expect tab.texts(css(".gazette p")) == [
    "Try tearing up the treaty between Orvia and Paravel.",
    "With 27 treaties, all mail gets through.",
  ]
  wait(25s)
  expect tab.count(css(".collected")) == 0 and tab.is_visible("Next door, by 12 treaties")
  expect tab.is_visible("Paravel and Orvia tear up their treaty.")

  tab.type("Their treaty", "Orvia pays Paravel")
  wait(40s)
  expect tab.is_visible("Signed: Orvia pays Paravel.") and not tab.is_checked(meddle)

  tab.click(meddle)
  wait(1s)
  expect not tab.is_visible("Signed: Orvia pays Paravel.") and tab.is_enabled("Undo")
}
