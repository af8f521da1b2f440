// What happens to one letter, a tick at a time.
import ./routes { Routes }
import ./treaties { Office, Treaties, office_count, will_carry }

pub const ticks_per_second = 60

// A letter that's held away from home waits this long for a route before it's sent back.
pub const patience = 4 * ticks_per_second

pub type Ticks = Int where 0 <= it <= 60 * ticks_per_second

// How long it takes to get from each office to each other.
pub type Timetable = [[Ticks; office_count]; office_count]

// A letter is `returning` while a pigeon flies it back to its sender. No office carries it then.
pub type Stage = held | crossing(to: Office) | returning | delivered

pub data Envelope { serial: Int, sender: Office, addressee: Office }

// `at` is the office that has the letter or that it last left, and `came_from` is the one before
// that. `ticks` counts from the start of the stage.
pub data Letter {
  envelope: Envelope,
  at: Office,
  came_from: Office? = none,
  stage: Stage = :held,
  ticks: Ticks = 0,
}

// Whether the office that has this letter may hand it to `next`.
pub fn Letter.may_go_to(self, next: Office, treaties: Treaties) -> Bool {
  claim result
    == (treaties.links(@at, next) and match @came_from {
      some(from) => treaties.role(@at, from) == :customer or treaties.role(@at, next) == :customer
      none => true
    })

  from = @came_from else return treaties.links(@at, next)

  // A customer pays for its mail even if the treaty that brought it here has been torn up since.
  onward = treaties.role(@at, next)
  onward == :customer or will_carry(treaties.role(@at, from), onward)
}

pub fn Letter.is_lawful(self, treaties: Treaties) -> Bool {
  match @stage {
    :crossing(next) => @may_go_to(next, treaties)
    else => true
  }
}

// Only a letter that has never left its sender, or has been sent back, has come from nowhere.
pub fn Letter.has_honest_history(self) -> Bool { @came_from is not none or @at == @envelope.sender }

fn Letter.begin(self, stage: Stage) -> Letter { Letter { ..self, stage, ticks: 0 } }

// The office's routes may be out of date, or may have changed since the letter was sent to it. So
// it looks at its treaties again for each letter.
fn Letter.sort(self, treaties: Treaties, routes: Routes) -> Letter {
  if @at == @envelope.addressee { return @begin(:delivered) }
  if routes.next_stop(@at, @envelope.addressee) is some(next) and @may_go_to(next, treaties) {
    return @begin(:crossing(next))
  }

  if @came_from is not none and @ticks >= patience { return @begin(:returning) }
  Letter { ..self, ticks: min(@ticks + 1, patience) }
}

// Whether its office has a route for it, and may hand it to the next stop.
pub spec fn Letter.can_set_out(self, treaties: Treaties, routes: Routes) -> Bool {
  routes.next_stop(@at, @envelope.addressee) is some(next) and @may_go_to(next, treaties)
}

// A letter that comes to an office is delivered, sent on, or held for its first tick.
spec fn Letter.has_just_come(self) -> Bool {
  @stage != :returning and @ticks == if @stage == :held { 1 } else { 0 }
}

// The letter a tick later.
pub fn Letter.advance(self, treaties: Treaties, routes: Routes, timetable: Timetable) -> Letter {
  claim result.envelope == @envelope
  claim if result.stage == :delivered and @stage != :delivered { result.at == @envelope.addressee }

  // It sets out only for the next stop on its office's route, and is held only if it can't.
  claim if result.stage is :crossing(next) and result.ticks == 0 {
    routes.next_stop(result.at, @envelope.addressee) == next
  }

  claim if result.stage == :held
      and routes.next_stop(result.at, @envelope.addressee) is some(next) {
    not result.may_go_to(next, treaties)
  }

  // No office sits on mail that it could hand to a customer, wherever that came from.
  claim if result.stage == :held
      and routes.next_stop(result.at, @envelope.addressee) is some(next) {
    treaties.role(result.at, next) != :customer
  }

  // It moves only to the end of its crossing, where the office knows who sent it on, or back home.
  claim (result.at, result.came_from) == (@at, @came_from)
    or (@stage == :crossing(result.at) and result.came_from == @at)
    or (@stage == :returning and result.at == @envelope.sender and result.came_from is none)

  // A letter that's on its way goes on for just as long as the timetable says.
  claim if @stage is :crossing(next) {
    if @ticks + 1 < timetable[@at][next] {
      result == Letter { ..self, ticks: @ticks + 1 }
    } else {
      result.at == next and result.came_from == @at and result.has_just_come()
    }
  }

  claim if @stage == :returning {
    if @ticks + 1 < timetable[@at][@envelope.sender] {
      result == Letter { ..self, ticks: @ticks + 1 }
    } else {
      result.at == @envelope.sender and result.came_from is none and result.has_just_come()
    }
  }

  // A pigeon takes a held letter just when another office sent it here, it can't go on, and it has
  // waited for four seconds. Until then its wait is counted.
  claim if @stage == :held {
    (result.stage == :returning)
      == (@came_from is not none
        and @at != @envelope.addressee
        and not @can_set_out(treaties, routes)
        and @ticks >= 4 * ticks_per_second)
  }

  claim if @stage == :held {
    result.ticks == if result.stage == :held { min(@ticks + 1, 4 * ticks_per_second) } else { 0 }
  }

  // No letter waits at its addressee's office, or goes on from there.
  claim if result.at == @envelope.addressee and (@stage == :held or result.at != @at) {
    result.stage == :delivered
  }

  match @stage {
    :held => @sort(treaties, routes)
    :crossing(next) if @ticks + 1 >= timetable[@at][next] =>
      Letter { envelope: @envelope, at: next, came_from: @at }.sort(treaties, routes)
    :returning if @ticks + 1 >= timetable[@at][@envelope.sender] =>
      Letter { envelope: @envelope, at: @envelope.sender }.sort(treaties, routes)
    :crossing(_) | :returning => Letter { ..self, ticks: @ticks + 1 }
    :delivered => self
  }
}

// If new treaties forbid the crossing that a letter is on, it goes back to the office that it left.
pub fn Letter.under(self, treaties: Treaties) -> Letter {
  claim result
    == if @stage is :crossing(next) and not @may_go_to(next, treaties) {
      Letter { ..self, stage: :held, ticks: 0 }
    } else {
      self
    }

  if @is_lawful(treaties) { self } else { @begin(:held) }
}
