import json
import test_tabs { BoundingBox, BrowserTab, css, open_tab, wait }
import ../helpers/first_page { first_atlas, mail_between, office_named }
import ../helpers/layout { are_controls_in_view, is_within }
import ../helpers/margin { book_lines, book_route, followed, meddle, sign_in_margin, tally }
import ../helpers/tabs { open_undrawn }
import ../leaf { Leaf }
import ../rules/treaties { Treaties, office_count }

with test_tabs

test "a book shows its office's route, and what each neighbor has told it" {
  tab = open_tab("/")
  expect tab.count(css(".book")) == 0
  tab.type("Route book", "Orvia")
  expect book_route(tab) == "Orvia › Paravel"
    and book_lines(tab) == [
      "Paravel, equal: Best, 1 treaty",
      "Fennick, supplier: Less profitable, 12 treaties",
      "Sorrel, equal: Won't tell",
    ]
  expect tab.texts(css(".way")) == [
    "1 treaty: Orvia › Paravel",
    "12 treaties: Orvia › Fennick › Marrow › Saltby › Rooke › Ister › Lumley › Mirabel › Belisar › "
      + "Ammery › Ebrin › Corvane › Paravel",
  ]

  tab.type("Route book", "Paravel")
  expect book_route(tab) == "Delivered here" and book_lines(tab) == []
}

test "opening a book changes nothing, and keeps nothing" {
  tab = open_tab("/")
  before = (tab.texts(css(".gazette, .stops, .purse")), tally(tab), followed(tab))
  for name in ["Orvia", "Paravel", "Saltby"] { tab.type("Route book", name) }
  expect tab.count(css(".book")) == 1 and tab.is_checked(meddle) and tab.stored_keys(:local) == []
  expect (tab.texts(css(".gazette, .stops, .purse")), tally(tab), followed(tab)) == before
}

type Closing = button | escape | list | reload | turn

test "a book is closed by its button, Escape, the list, a reload or a turn of the page" {
  set_time_limit(2m)
  tab = open_tab("/")
  tab.type("Route book", "Orvia")
  expect tab.count(css(".book")) == 1
  match each(Closing.all) {
    :button => tab.click("Close the book")
    :escape => tab.press_in(each("Route book", "Pause", "To"), "escape")
    :list => tab.type("Route book", "Choose an office…")
    :reload => tab.reload()
    :turn => tab.click("Turn the page")
  }

  expect tab.count(css(".book")) == 0 and tab.value("Route book") == ""
}

// Tabs to a list, and moves down it with the arrow keys.
fn key_in(tab: BrowserTab, list: Str, name: Str) {
  while not tab.is_focused(list) { tab.press("tab") }
  for _ in 0..20 { tab.press("up") }
  while tab.value(list) != "{office_named(name)}" { tab.press("down") }
}

test "with the keyboard alone, a book opens and keeps up with the addressee" {
  set_time_limit(2m)
  tab = open_tab("/")
  key_in(tab, "From", "Tolvay")
  key_in(tab, "To", "Ammery")
  key_in(tab, "Route book", "Tolvay")
  expect book_lines(tab) == [
    "Ebrin, supplier: Best, 2 treaties",
    "Ostrey, supplier: Loses the tie, 2 treaties",
    "Corvane, equal: Won't tell",
  ]

  while not tab.is_focused("To") { tab.press("shift+tab") }
  key_in(tab, "To", "Ostrey")
  expect book_lines(tab) == [
    "Ostrey, supplier: Best, 1 treaty",
    "Ebrin, supplier: Longer, 2 treaties",
    "Corvane, equal: Won't tell",
  ]

  tab.press_in("Turn the page", "enter")
  tab.press_in("Turn back", "enter")
  expect tab.is_visible("Page 1") and tab.count(css(".book")) == 0
}

test "a country that's chosen in the margin's reason has its book opened" {
  set_time_limit(5m)
  tab = open_undrawn()
  sign_in_margin(tab, "Orvia", "Ammery", "Ammery pays Orvia")
  tab.type("From", "Orvia")
  tab.type("To", "Paravel")
  wait(8s)
  expect tab.texts(css(".reason"))
    == ["Orvia knows a shorter way, but prefers its customer, Ammery."]
  expect tab.texts(css(".reason button")) == ["Orvia", "Ammery"]
  tab.click(css(".reason button", text: "Orvia"))
  expect book_lines(tab) == [
    "Ammery, customer: Best, 4 treaties",
    "Paravel, equal: Less profitable, 1 treaty",
    "Fennick, supplier: Leads back here",
    "Sorrel, equal: Leads back here",
  ]
  expect tab.texts(css(".best .way")) == ["4 treaties: Orvia › Ammery › Ebrin › Corvane › Paravel"]
}

test "each name in the reason of an office that's offered no shorter way opens its book" {
  tab = open_tab("/")
  sign_in_margin(tab, "Belisar", "Tolvay", "Belisar pays Tolvay")
  tab.reload()  // This settles the news, with no need for a GPU.
  tab.type("From", "Paravel")
  tab.type("To", "Ammery")
  expect tab.texts(css(".reason"))
    == ["Corvane prefers its equal, Tolvay, to the shorter way through Ebrin."]
  for name in ["Corvane", "Tolvay", "Ebrin"] {
    tab.click(css(".reason button", text: name))
    expect tab.texts(css(".book h3"))[0] == "{name}, on mail for Ammery"
  }
}

test "each stop on the margin's route opens its own book, and leaves the diplomats in" {
  tab = open_tab("/")
  for name in ["Orvia", "Paravel"] {
    tab.press_in(css(".stops button", text: name), "enter")
    expect tab.texts(css("#book-title")) == ["{name}, on mail for Paravel"]
    expect tab.texts(css(".stops")) == ["Orvia › Paravel"] and tab.is_checked(meddle)
  }
}

test "a book ends with its office's held letters, and an entry follows that mail" {
  tab = open_tab("/")
  tab.type("Route book", "Mirabel")
  expect tab.is_visible("No letters are held here.")

  // With no treaties, the page opens with mail held everywhere.
  leaf = Leaf(Treaties(), mail_between("Mirabel", "Lumley"))
  tab.store(:local, "album/page/1", json.encode(leaf))
  tab.reload()
  tab.click(meddle)
  tab.type("Route book", "Mirabel")
  entries = tab.texts(css(".bundles button"))
  expect book_route(tab) == "No route" and entries[0].ends_with(" for Lumley")

  tab.click(entries[1])
  (from, to) = followed(tab)
  expect from == office_named("Mirabel") and entries[1].ends_with(" for {first_atlas().name(to)}")
  expect tab.value("Route book") == "{from}" and not tab.is_checked(meddle)

  // The addressee holds other people's mail too.
  tab.click("Swap")
  expect book_route(tab) == "Delivered here" and tab.texts(css(".bundles button")) == entries
}

// What can be seen of the margin's notes, which is the whole window if that's what scrolls.
fn is_in_view(tab: BrowserTab, target: Str, window: BoundingBox) -> Bool {
  box = tab.bounding_box(target)
  is_within(box, window)
    and is_within(box, tab.bounding_box(css(".notes")))
    and not ["canvas", ".pens", ".controls"].any(
      other => box.overlaps(tab.bounding_box(css(other)))
    )
}

test "a book of nineteen lines opens at its first, can be read to its last, and hides nothing" {
  set_time_limit(5m)
  (width, height) = each((1440, 900), (1280, 640), (390, 800))
  (tab, atlas) = (open_tab("/"), first_atlas())
  for office in 1..office_count {
    sign_in_margin(tab, atlas.name(office), "Saltby", "{atlas.name(office)} pays Saltby")
  }

  tab.reload()  // This settles the news, with no need for a GPU.
  tab.resize(width, height)
  tab.type("From", "Orvia")
  tab.type("To", "Paravel")
  window = BoundingBox { x: 0.0, y: 0.0, width: F64(width), height: F64(height) }
  for _ in 0..2 {
    // The second time, it's opened from the foot of another book.
    tab.type("Route book", "Saltby")
    expect book_lines(tab).size == 19 and book_lines(tab)[0] == "Paravel, customer: Best, 1 treaty"
    expect is_in_view(tab, css(".route"), window)
    for line in 1..=19 {
      target = css(".lines li:nth-child({line})")
      if line > 1 {
        tab.scroll_by(css(".lines li:nth-child({line - 1})"), 0.0, 40.0)
      }

      expect is_in_view(tab, target, window) and not tab.overflows_horizontally(target)
    }

    expect not tab.overflows_horizontally(css("html"))
      and not tab.overflows_horizontally(css(".notes"))
    if width > height {
      expect are_controls_in_view(tab, width, height)
      expect [css("canvas"), "Undo"].all(part => is_within(tab.bounding_box(part), window))
      expect is_within(tab.bounding_box("Undo"), tab.bounding_box(css(".notes")))
    }

    tab.type("Route book", "Orvia")
  }
}
