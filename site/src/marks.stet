// Things that have just happened, which show on the map for a moment.
import ./rules/letters { Envelope }
import ./rules/news { Notice, ticks_per_round }
import ./rules/treaties { Treaty }

pub type Event = signed(Treaty) | torn(Treaty) | notice(Notice) | delivered(Envelope)

table lifetime(event: Event) -> Int {
  :signed(_)    => 24
  :torn(_)      => 60
  :notice(_)    => ticks_per_round
  :delivered(_) => 40
}

// `age` is in ticks.
pub data Mark { event: Event, age: Int = 0 }

// This runs from 0 to 1 over the mark's life.
pub fn Mark.progress(self) -> F32 { F32(@age) / F32(lifetime(@event)) }

pub fn grow_older(edit marks: List<Mark>, is_aging: fn(Event) -> Bool) {
  for edit mark in marks {
    if is_aging(mark.event) { mark.age += 1 }
  }

  marks.retain(mark => mark.age < lifetime(mark.event))
}
