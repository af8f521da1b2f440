// Two tabs are played at random, beside a plain model of what should be kept.
import random
import test_tabs { BrowserTab, css, open_tab }
import ./helpers/margin { followed, headline, sign_in_margin, treaty_count }
import ./map/founding { Founding }
import ./rules/examples { any_change }
import ./rules/treaties { Treaties }
import ./words

with test_tabs

const pages = 3

// `refused` has the pages whose latest change was this tab's, and wasn't kept.
data Model {
  page: Int = 1,
  treaties: Treaties,
  undo: List<Treaties> = [],
  refused: Map<Int, Treaties> = Map(),
  was_told: Bool = false,
}

type Move = sign | undo | start_over | turn | reload | fill_or_empty

test "whatever two tabs do, each page opens with the treaties that were last left on it" {
  set_time_limit(10m)
  var rng = random.new(each(0..6)), kept = Map<Int, Treaties>(), is_full = false
  foundings = List.filled_by(pages, i => Founding(i + 1))
  tabs = [open_tab("/"), open_tab("/")]
  var models = List.filled(2, Model { treaties: foundings[0].treaties }), bookmarks = [1, 1]
  for _ in 0..60 {
    which = rng.below(2)
    (tab, move) = (tabs[which], Move.all[rng.below(Move.all.size)])
    var model = models[which]
    (before, founding) = (model.treaties, foundings[model.page - 1])
    match move {
      :sign => {
        treaty = any_change(edit rng, before)
        (first, second) = (founding.atlas.name(treaty.first), founding.atlas.name(treaty.second))
        sign_in_margin(tab, first, second, words.terms(treaty, founding.atlas))
        model.treaties = before.amended(treaty)
      }
      :undo => if model.undo.pop() is some(earlier) {
        tab.click("Undo")
        model.treaties = earlier
      }
      :start_over => if before != founding.treaties {
        tab.click("Start over")
        model.treaties = founding.treaties
      }
      :turn => {
        is_back = model.page == pages or (model.page > 1 and rng.chance(0.7))
        tab.click(if is_back { "Turn back" } else { "Turn the page" })
        model.page += if is_back { -1 } else { 1 }
        if is_full { model.was_told = true } else { bookmarks[which] = model.page }
      }
      :reload => {
        tab.reload()
        model = Model { page: bookmarks[which], treaties: before }
      }
      :fill_or_empty => {
        is_full = not is_full and rng.chance(0.6)
        for each_tab in tabs { each_tab.set_storage_full(is_full) }
      }
    }

    if move is :turn | :reload {
      left = model.refused.get(model.page) else kept.get(model.page)
      expect (headline(tab) == "As you left it.") == (left is not none)
      (model.treaties, model.undo) = (left else foundings[model.page - 1].treaties, [])
    } else if model.treaties != before {
      if move != :undo { model.undo.push(before) }
      if is_full {
        (model.refused[model.page], model.was_told) = (model.treaties, true)
      } else {
        kept[model.page] = model.treaties
        for edit other in models { _ = other.refused.swap_remove(model.page) }
        _ = model.refused.swap_remove(model.page)
      }
    }

    models[which] = model
    for i, shown in tabs {
      expect_to_show(shown, models[i], foundings[models[i].page - 1])
    }
  }
}

fn expect_to_show(tab: BrowserTab, model: Model, founding: Founding) {
  expect tab.is_visible("Page {model.page}") and treaty_count(tab) == model.treaties.list().size
  expect tab.is_disabled("Undo") == model.undo.is_empty()
  expect tab.is_disabled("Start over") == (model.treaties == founding.treaties)
  expect tab.count(css(".toast")) == if model.was_told { 1 } else { 0 }

  (from, to) = followed(tab)
  expect tab.value("Their treaty") == model.treaties.role(from, to).name
}
