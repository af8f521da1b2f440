import random
import ./examples {
  Deal, Few, Shape, any_change, equals, few, horseshoe, pays, treaties_from, whole_map,
}
import ./letters { patience }
import ./settling { most_rounds }
import ./treaties { Role, office_count }

const crossing_ticks = 3
const timetable: Timetable = [[crossing_ticks; office_count]; office_count]

fn run(edit post: Post, ticks: Int) {
  for _ in 0..ticks { _ = post.step(timetable) }
}

fn change(edit post: Post, office: Office, other: Office, role: Role) {
  var treaties = post.treaties
  treaties.set(office, other, role)
  post.set_treaties(treaties)
}

fn settle(edit post: Post) {
  for _ in 0..3 * few { post.spread_news() }
}

// The offices that the only letter in the post reaches, until it's delivered.
fn journey(edit post: Post) -> List<Office> {
  var stops: List<Office> = [post.letters[0].at]
  for _ in 0..1000 {
    letter = post.step(timetable).first() else post.letters[0]
    if stops.last() != letter.at { stops.push(letter.at) }
    if post.letters.is_empty() { break }
  }

  stops
}

test "a letter is delivered after the time in the timetable" {
  var post = Post(horseshoe())
  post.send(0, 1)
  run(edit post, crossing_ticks)
  expect (post.delivered, post.traveling(), post.held()) == (0, 1, 0)
  run(edit post, 1)
  expect (post.delivered, post.traveling(), post.held()) == (1, 0, 0)
}

test "a letter on a treaty that's torn up goes back, waits for news, and takes the long way" {
  var post = Post(horseshoe())
  post.send(0, 1)
  run(edit post, 2)
  change(edit post, 0, 1, :stranger)
  run(edit post, 10)
  expect post.held() == 1

  settle(edit post)
  expect journey(edit post) == [0, 2, 4, 3, 1]
}

test "a letter on its way to its carrier's customer goes on when the treaty behind it is torn up" {
  var post = Post(treaties_from([equals(0, 1), pays(2, 1)]))
  post.send(0, 2)
  run(edit post, crossing_ticks + 2)
  expect post.letters.map(letter => (letter.at, letter.stage)) == [(1, :crossing(2))]

  change(edit post, 0, 1, :stranger)
  settle(edit post)
  run(edit post, crossing_ticks)
  expect (post.delivered, post.traveling(), post.held()) == (1, 0, 0)
}

test "one on its way to an equal is called back, since its carrier now has no customer for it" {
  var post = Post(treaties_from([pays(0, 1), equals(1, 2)]))
  post.send(0, 2)
  run(edit post, crossing_ticks + 2)
  change(edit post, 0, 1, :stranger)
  run(edit post, crossing_ticks)
  expect post.letters.map(letter => (letter.at, letter.stage)) == [(1, :held)]
}

test "the two ends pay for a letter, and the office at the top collects" {
  var post = Post(horseshoe())
  post.send(0, 1)
  run(edit post, 20)
  expect post.purses == Purses()

  post.send(0, 3)
  run(edit post, 20)
  expect [0, 1, 2, 3, 4].map(office => post.purses.of(office)) == [-1, 0, 0, -1, 2]
}

test "a stranded letter is held for as long as it takes" {
  var post = Post(treaties_from([equals(0, 1), equals(1, 2)]))
  post.send(0, 2)
  run(edit post, 3 * patience)
  expect post.letters.map(letter => (letter.at, letter.stage)) == [(0, :held)]

  change(edit post, 0, 1, :supplier)
  settle(edit post)
  expect journey(edit post) == [0, 1, 2]
}

test "an office that's no longer paid for a letter holds it, and then it's returned" {
  var post = Post(treaties_from([equals(0, 1), pays(2, 1), pays(0, 3), pays(2, 3)]))
  post.send(0, 2)
  run(edit post, 1)
  change(edit post, 1, 2, :equal)
  settle(edit post)
  run(edit post, patience)
  expect post.letters.map(letter => (letter.at, letter.stage)) == [(1, :held)]
  expect journey(edit post) == [1, 0, 3, 2]
}

test "the pigeon comes after four seconds, and nobody pays for it" {
  var post = Post(treaties_from([pays(0, 1), pays(2, 1)]))
  post.send(0, 2)
  run(edit post, 1)
  change(edit post, 1, 2, :stranger)
  run(edit post, crossing_ticks)
  expect post.letters.map(letter => (letter.at, letter.stage)) == [(1, :held)]
  run(edit post, 4 * 60 - 1)
  expect (post.traveling(), post.held()) == (0, 1)
  run(edit post, 1)
  expect (post.traveling(), post.held()) == (1, 0)
  run(edit post, crossing_ticks)
  expect post.letters.map(letter => (letter.at, letter.stage)) == [(0, :crossing(1))]
  expect [0, 1, 2].map(office => post.purses.of(office)) == [-1, 1, 0]
}

type Event = deal(Deal) | letter(Few, Few) | news | tick

test "whatever has happened, each letter ends up delivered, or held by a sender with no route" (
  deals: [Deal; 10],
  events: [Event; 60],
) {
  var post = Post(treaties_from(deals))
  for event in events {
    match event {
      :deal(deal) => if deal.office != deal.other {
        change(edit post, deal.office, deal.other, deal.role)
      }
      :letter(sender, addressee) => post.send(sender, addressee)
      :news => post.spread_news()
      :tick => run(edit post, 2)
    }
  }

  settle(edit post)
  run(edit post, patience + 3 * few * crossing_ticks)
  for letter in post.letters {
    expect letter.stage == :held and letter.at == letter.envelope.sender
    expect post.routes.path(letter.at, letter.envelope.addressee) is none
  }
}

test "the same goes for mail between all twenty offices, with crossings of any length" (
  shape: Shape,
  seed: u32,
) {
  set_time_limit(2m)
  var rng = random.new(seed), post = Post(whole_map(shape, edit rng)), uneven = timetable
  for edit row in uneven {
    for edit ticks in row { ticks = rng.below(crossing_ticks + 1) }
  }

  for _ in 0..12 {
    for _ in 0..10 { post.send(rng.below(office_count), rng.below(office_count)) }
    for _ in 0..rng.below(6) { _ = post.step(uneven) }
    if rng.chance(0.5) {
      post.set_treaties(post.treaties.amended(any_change(edit rng, post.treaties)))
    }

    if rng.chance(0.5) { post.spread_news() }
  }

  for _ in 0..most_rounds {
    known = copy post.routes
    post.spread_news()
    _ = post.step(uneven)
    if post.routes == known { break }
  }

  for _ in 0..patience + (office_count + 2) * crossing_ticks { _ = post.step(uneven) }
  expect post.delivered + post.letters.size == 120
  for letter in post.letters {
    expect letter.stage == :held and letter.at == letter.envelope.sender
    expect post.routes.path(letter.at, letter.envelope.addressee) is none
  }
}
