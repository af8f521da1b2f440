import test_tabs
import ../helpers/first_page { seal }
import ../helpers/picture { colors_on_map }
import ../helpers/tabs { develop, open_album }
import ../map/founding { Founding }
import ../rules/letters { Envelope }
import ../rules/news { Notice }

fn signal_for(mark: Mark, atlas: Atlas) -> Signal {
  Signal.of(mark, atlas) else panic("this mark has no signal")
}

test "news sets out from its teller, and faces its listener" {
  atlas = Founding(1).atlas
  notice = Notice { teller: 4, listener: 9, is_withdrawal: false }
  signal = signal_for(Mark { event: :notice(notice) }, atlas)
  expect signal.center == atlas.place(4) and signal.color == inks.green.opaque()
  expect signal.heading.dot((atlas.place(9) - atlas.place(4)).normalize_or_zero()) > 0.9
}

test "a delivery rings the addressee's seal, in the sender's ink" {
  atlas = Founding(1).atlas
  ring =
    signal_for(Mark { event: :delivered(Envelope { serial: 0, sender: 4, addressee: 9 }) }, atlas)
  expect ring.center == atlas.place(9) and ring.color == inks.of(4).opaque()
}

test "rings spread from a seal as letters are delivered to it" with test_tabs {
  set_time_limit(5m)
  tab = open_album(1400, 900)

  // No treaty leaves Paravel to the south, so nothing else moves there.
  south = List.filled_by(12, k => seal("Paravel") + vec2(0, 4.9 + F32(k) / 9))
  before = colors_on_map(tab, south)
  develop(tab)
  expect colors_on_map(tab, south) != before
}
