import random
import shading { Rgb, direction }
import test_tabs { BrowserTab, css, wait }
import ../helpers/first_page { seal, without_diplomats }
import ../helpers/margin { sign_in_margin, tear_up }
import ../helpers/picture { count_ink }
import ../helpers/tabs { develop, open_album }
import ../rules/examples { any_change }
import ../rules/news { ticks_per_round }
import ../words

test "the map has a barrier just while the margin says that an office won't carry the mail" {
  set_time_limit(2m)
  var rng = random.new(1), world = without_diplomats(), barriers = 0
  for _ in 0..40 {
    world.adopt(world.post.treaties.amended(any_change(edit rng, world.post.treaties)))
    for _ in 0..rng.below(20) {
      for _ in 0..ticks_per_round { world.step() }
      found = all(world, none).map(marker => (marker.kind, marker.center))
      if words.reason(world) is [:country(carrier), :plain(" won't carry it from "), ..] {
        expect found == [(:barrier, world.atlas.place(carrier))]
        barriers += 1
      } else {
        expect found == []
      }
    }
  }

  expect barriers > 0
}

// How many of 24 places on a circle round this office have the ink.
fn around(tab: BrowserTab, name: Str, radius: F32, ink: Rgb) -> Int {
  center = seal(name)
  count_ink(tab, List.filled_by(24, k => center + direction(F32(k) * 0.2618) * radius), ink)
}

test "the office whose book is open is ringed, and no other" with test_tabs {
  set_time_limit(5m)
  tab = open_album()
  for (open, other) in [("Orvia", "Ebrin"), ("Ebrin", "Orvia")] {
    tab.type("Route book", open)
    develop(tab)
    expect around(tab, open, 5.1, inks.violet) > 16 and around(tab, other, 5.1, inks.violet) == 0
  }

  tab.press("escape")
  develop(tab)
  expect around(tab, "Ebrin", 5.1, inks.violet) == 0
}

// Its pole runs across the way from Paravel to Fennick.
fn has_barrier_at_orvia(tab: BrowserTab) -> Bool {
  develop(tab)
  (center, across) = (seal("Orvia"), (seal("Fennick") - seal("Paravel")).perpendicular())
  stripes = [F32(-3.2), 0, 3.2].map(along => center + across.normalize_or_zero() * along)
  count_ink(tab, stripes, inks.red) == 3
}

test "a barrier stands at the office that won't carry the mail, until that's mended"
    with test_tabs {
  set_time_limit(5m)
  tab = open_album()
  tear_up(tab, "Mirabel", "Lumley")
  expect not has_barrier_at_orvia(tab)
  wait(4s)
  expect has_barrier_at_orvia(tab)
  tab.click("Undo")
  wait(5s)
  expect not has_barrier_at_orvia(tab)

  // An office that only prefers a longer way gets none.
  sign_in_margin(tab, "Orvia", "Ammery", "Ammery pays Orvia")
  tab.type("To", "Paravel")
  wait(6s)
  expect tab.has_text(css(".reason"), "Orvia knows a shorter way") and not has_barrier_at_orvia(tab)
}
