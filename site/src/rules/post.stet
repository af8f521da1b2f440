// The whole postal system. Other modules can change a Post only through these methods, so its
// claims hold whatever the player does.
import ./letters { Envelope, Letter, Timetable }
import ./purses { Purses }
import ./routes { Routes }
import ./settling { is_settled }
import ./treaties { Office, Treaties, office_count }

pub type Post {
  pub readonly treaties: Treaties,
  pub readonly routes: Routes,
  pub readonly purses: Purses = Purses(),
  pub readonly letters: List<Letter> = [],
  pub readonly posted: Int = 0,
  pub readonly delivered: Int = 0,
}
  // Every letter is delivered, traveling or held.
  claim @posted == @delivered + @letters.size
  claim every letter in @letters { letter.stage != :delivered }

  // A letter only ever crosses by a treaty that's in force. Unless it's the sender's own, the
  // office that carries it has a customer on one side.
  claim every letter in @letters {
    if letter.stage is :crossing(next) {
      @treaties.links(letter.at, next) and match letter.came_from {
        some(from) => @treaties.role(letter.at, from) == :customer
          or @treaties.role(letter.at, next) == :customer
        none => letter.at == letter.envelope.sender
      }
    }
  }
  claim every letter in @letters { letter.is_lawful(@treaties) and letter.has_honest_history() }

  // The letters are in the order that they were posted, so no two have the same serial number.
  claim every letter in @letters { letter.envelope.serial < @posted }
  claim every later in 0..@letters.size {
    every earlier in 0..later {
      @letters[earlier].envelope.serial < @letters[later].envelope.serial
    }
  }

pub fn Post.new(take treaties: Treaties) -> Post {
  claim identical(result.treaties, treaties) and is_settled(result.routes, treaties)
  claim result.posted == 0 and result.letters.is_empty()

  Post { routes: Routes.settled(treaties), treaties }
}

pub fn Post.send(edit self, sender: Office, addressee: Office) {
  claim @letters
    == old @letters
      + [Letter { envelope: Envelope { serial: old @posted, sender, addressee }, at: sender }]
  claim identical(self, Post { ..old self, letters: @letters, posted: old @posted + 1 })

  @letters.push(Letter { envelope: Envelope { serial: @posted, sender, addressee }, at: sender })
  @posted += 1
}

// The offices learn what this means for their routes only as the news spreads.
pub fn Post.set_treaties(edit self, take treaties: Treaties) {
  claim identical(self, Post { ..old self, treaties, letters: @letters })
  claim @letters.size == old @letters.size

  // Only a letter whose crossing is now forbidden is disturbed. It's held by the office that it
  // left.
  claim every i, letter in old @letters {
    if letter.stage is :crossing(next) and not letter.may_go_to(next, treaties) {
      @letters[i] == Letter { ..letter, stage: :held, ticks: 0 }
    } else {
      @letters[i] == letter
    }
  }

  // Mail that's on its way to a paying customer is never called back.
  claim every i, letter in old @letters {
    if letter.stage is :crossing(next) and treaties.role(letter.at, next) == :customer {
      @letters[i] == letter
    }
  }

  @letters = @letters.map(letter => letter.under(treaties))
  @treaties = treaties
}

pub fn Post.spread_news(edit self) {
  claim @letters == old @letters and @routes == (old @routes).after_news(@treaties)
  claim identical(self, Post { ..old self, routes: @routes })

  @routes = @routes.after_news(@treaties)
}

// What an office gains from a letter in the next tick.
spec fn fee(office: Office, letter: Letter, treaties: Treaties, timetable: Timetable) -> Int {
  :crossing(next) = letter.stage else return 0
  if letter.ticks + 1 < timetable[letter.at][next] { return 0 }
  other = if office == letter.at { next } else if office == next { letter.at } else { return 0 }
  match treaties.role(office, other) {
    :customer => 1
    :supplier => -1
    else => 0
  }
}

// Moves every letter on by a tick, and returns those that were delivered.
pub fn Post.step(edit self, timetable: Timetable) -> List<Letter> {
  // No letter leaves the post but by reaching its addressee.
  claim every letter in result { letter.at == letter.envelope.addressee }
  claim @delivered == old @delivered + result.size and @posted == old @posted
  claim every before in old @letters {
    (any after in @letters { after.envelope == before.envelope })
      or (any after in result { after.envelope == before.envelope })
  }

  // Each letter is advanced once, and nothing else happens to it.
  spec advanced =
    (old @letters).map(letter => letter.advance(old @treaties, old @routes, timetable))
  claim @letters == advanced.filter(letter => letter.stage != :delivered)
  claim result == advanced.filter(letter => letter.stage == :delivered)
  claim identical(@treaties, old @treaties) and identical(@routes, old @routes)

  // Money changes hands only as a letter ends a crossing.
  claim every office: Office {
    @purses.of(office)
      == old @purses.of(office)
        + (old @letters).sum(letter => fee(office, letter, @treaties, timetable))
  }

  var arrived = List<Letter>(), remaining = List<Letter>()
  for done, letter in @letters {
    invariant arrived.size + remaining.size == done

    moved = letter.advance(@treaties, @routes, timetable)
    if letter.stage == :crossing(moved.at) {
      @purses.pay_for_crossing(@treaties, letter.at, moved.at)
    }

    if moved.stage == :delivered { arrived.push(moved) } else { remaining.push(moved) }
  }

  @letters = remaining
  @delivered += arrived.size
  arrived
}

pub fn Post.held(self) -> Size { @letters.count(letter => letter.stage == :held) }

pub fn Post.held_by_office(self) -> List<Int> {
  claim result.size == office_count and result.sum() == @held()
  claim every office: Office {
    result[office] == @letters.count(letter => letter.stage == :held and letter.at == office)
  }

  var counts = List.filled(office_count, 0)
  for letter in @letters {
    if letter.stage == :held { counts[letter.at] += 1 }
  }

  counts
}

// How many of the letters that this office holds are for each addressee.
pub fn Post.held_at(self, office: Office) -> List<Int> {
  claim result.size == office_count and result.sum() == @held_by_office()[office]
  claim every addressee: Office {
    result[addressee] == @letters.count(letter => {
      letter.stage == :held and letter.at == office and letter.envelope.addressee == addressee
    })
  }

  var counts = List.filled(office_count, 0)
  for done, letter in @letters {
    invariant counts.sum()
      == @letters[..done].count(seen => seen.stage == :held and seen.at == office)

    if letter.stage == :held and letter.at == office { counts[letter.envelope.addressee] += 1 }
  }

  counts
}

pub fn Post.traveling(self) -> Size {
  claim @posted == @delivered + result + @held()

  @letters.count(letter => letter.stage is :crossing(_) | :returning)
}
