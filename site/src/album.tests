import test_tabs { BrowserTab, css, open_blank_tab, open_tab, wait }
import ./helpers/margin { headline, meddle, tally, tear_up, treaty_count }
import ./helpers/tabs { open_undrawn }

with test_tabs

test "a page that's turned at once after a change is found again, and can be started over" {
  set_time_limit(5m)
  tab = open_undrawn()
  tear_up(tab, "Lumley", "Mirabel")
  tab.click("Turn the page")
  expect headline(tab) == "Try tearing up the treaty between Ebrin and Tessaly."
  expect tab.is_checked(meddle) and tab.is_disabled("Start over") and tab.is_disabled("Undo")

  tab.reload()
  expect tab.is_visible("Page 2") and tab.is_checked(meddle)
  tab.click("Turn back")
  expect tab.texts(css(".gazette p"))
    == ["As you left it.", "With 26 treaties, 190 of the 380 routes are cut."]
  expect tab.is_disabled("Turn back") and not tab.is_checked(meddle)
  expect tally(tab)[2] > 0 and tally(tab)[3] > 0

  tab.click("Start over")
  expect tab.is_disabled("Start over")
  wait(15s)
  expect tab.is_visible("With 27 treaties, all mail gets through.") and tally(tab)[3] == 0
  tab.click("Undo")
  tab.reload()
  expect tab.is_visible("With 26 treaties, 190 of the 380 routes are cut.")
}

test "the followed mail is kept as it stood at the last change of treaties" {
  tab = open_tab("/")
  tear_up(tab, "Orvia", "Paravel")
  tab.type("To", "Fennick")
  tab.reload()
  expect tab.has_text(css(".stops"), "Orvia › Fennick › Marrow")

  // To follow some mail is no change.
  tab.click("Turn the page")
  tab.click("Swap")
  tab.reload()
  expect headline(tab).starts_with("Try tearing up") and tab.is_checked(meddle)
}

test "a reload opens the tab's own page, and a new tab the one that was last turned to" {
  (first, second) = (open_tab("/"), open_tab("/"))
  first.click("Turn the page")
  second.reload()
  first.reload()
  expect first.is_visible("Page 2") and second.is_visible("Page 1")
  expect open_tab("/").is_visible("Page 2")
}

test "if two tabs change one page, the later change is kept whole, and neither map is disturbed" {
  (first, second) = (open_tab("/"), open_tab("/"))
  tear_up(first, "Lumley", "Mirabel")
  tear_up(first, "Lumley", "Ister")
  tear_up(second, "Orvia", "Paravel")
  expect treaty_count(first) == 25 and treaty_count(second) == 26

  // To leave a page is no change either.
  first.click("Turn the page")
  first.click("Turn back")
  expect first.is_visible("With 26 treaties, all mail gets through.")
}

fn stamps(tab: BrowserTab) -> List<Text> { tab.texts(css(".collected")) }

test "a reload finds the page as it was left, and its commemorative with no new announcement" {
  set_time_limit(10m)
  tab = open_undrawn()
  tear_up(tab, "Orvia", "Paravel")
  wait(5s)
  expect tab.is_visible("A new stamp for the album: Around the World")

  tab.reload()
  for time in [1s, 1m] {
    wait(time)
    expect tab.texts(css(".gazette p, .verdict")) == [
      "As you left it.",
      "With 26 treaties, all mail gets through.",
      "Next door, by 12 treaties",
    ]
    expect tab.texts(css(".sender")) == ["Orvia"] and tab.texts(css(".addressee")) == ["Paravel"]
    expect stamps(tab) == ["Around the World"] and tab.count(css(".toast")) == 0
    expect tab.is_disabled("Undo") and tab.is_disabled("Turn back")
  }
}

test "a reopened page awards nothing until a treaty is changed" {
  set_time_limit(5m)
  tab = open_undrawn()
  tear_up(tab, "Orvia", "Paravel")
  tab.reload()
  wait(2s)
  expect tab.is_visible("Next door, by 12 treaties") and stamps(tab) == []

  tab.click("Start over")
  tab.click("Undo")
  wait(5s)
  expect stamps(tab) == ["Around the World"]
}

test "two tabs lose none of each other's commemoratives or pages" {
  set_time_limit(5m)
  (first, second) = (open_undrawn(), open_undrawn())
  first.click("Turn the page")
  tear_up(first, "Ebrin", "Tessaly")
  first.click("Pause")
  before = first.texts(css(".gazette p, .tally, .stops, .folio"))
  tear_up(second, "Orvia", "Paravel")
  wait(5s)
  expect stamps(second) == ["Around the World"] and stamps(first) == ["Around the World"]
  expect first.texts(css(".gazette p, .tally, .stops, .folio")) == before
  expect first.count(css(".toast")) == 0 and second.count(css(".toast")) == 1

  third = open_undrawn()
  expect third.is_visible("Page 2") and treaty_count(third) == 26
  third.click("Turn back")
  expect treaty_count(third) == 26 and stamps(third) == ["Around the World"]
}

fn warnings(tab: BrowserTab) -> Int { tab.count(css(".toast"), showing: "album can't be kept") }

test "with storage full, the player is told once, and turning back still finds their work" {
  tab = open_blank_tab()
  tab.set_storage_full(true)
  tab.visit("/")
  expect warnings(tab) == 0
  tear_up(tab, "Orvia", "Paravel")
  tear_up(tab, "Lumley", "Mirabel")
  wait(1m)
  expect warnings(tab) == 1

  tab.click("Dismiss")
  tab.click("Turn the page")
  tab.click("Turn back")
  expect treaty_count(tab) == 25 and headline(tab) == "As you left it." and warnings(tab) == 0
}

test "on a phone, the warning doesn't cover the buttons" {
  set_time_limit(5m)
  tab = open_tab("/")
  tab.resize(390, 800)
  tab.set_storage_full(true)
  tab.click("Turn the page")
  tab.scroll_by(css(".controls"), 0.0, 2000.0)
  expect not tab.bounding_box(css(".toast")).overlaps(tab.bounding_box(css(".controls")))
}

test "a commemorative that can't be kept stays in the album, and the player is told" {
  set_time_limit(5m)
  tab = open_undrawn()
  tear_up(tab, "Orvia", "Paravel")
  tab.set_storage_full(true)
  expect warnings(tab) == 0
  wait(5s)
  expect warnings(tab) == 1
  tab.click("Turn the page")
  expect stamps(tab) == ["Around the World"]
}

// Leaves a changed second page open, with a commemorative in the album.
fn with_some_work() -> BrowserTab {
  tab = open_tab("/")
  tear_up(tab, "Orvia", "Paravel")
  tab.click("Turn the page")
  tear_up(tab, "Ebrin", "Tessaly")
  tab.store(:local, "album/commemorative/thrift", `{"issue":"thrift"}`)
  tab.reload()
  expect tab.is_visible("Page 2") and treaty_count(tab) == 26 and stamps(tab) == ["Thrift"]
  tab
}

test "with nonsense in place of what was kept, the first page opens as for a newcomer" {
  set_time_limit(2m)
  tab = with_some_work()
  nonsense = each("nonsense", "", "7", "null", `{}`, `[]`, `{"page":0,"issue":"thrif`, `{"page":0}`)
  for key in tab.stored_keys(:local) { tab.store(:local, key, nonsense) }
  tab.reload()
  expect tab.is_visible("Page 1") and treaty_count(tab) == 27 and stamps(tab) == []
  expect headline(tab).starts_with("Try tearing up") and tab.is_checked(meddle)

  tear_up(tab, "Orvia", "Paravel")
  tab.reload()
  expect treaty_count(tab) == 26
}

test "a page with an impossible treaty or followed mail opens as new, and the rest is still kept" {
  set_time_limit(2m)
  tab = with_some_work()
  tab.store(
    :local,
    "album/page/2",
    each(
      `{"signed":[{"first":1,"second":1,"role":"equal"}],"followed":{"from":0,"to":1}}`,
      `{"signed":[{"first":1,"second":20,"role":"equal"}],"followed":{"from":0,"to":1}}`,
      `{"signed":[],"followed":{"from":1,"to":1}}`,
    ),
  )
  tab.reload()
  expect headline(tab).starts_with("Try tearing up") and stamps(tab) == ["Thrift"]
  tab.click("Turn back")
  expect treaty_count(tab) == 26
}
