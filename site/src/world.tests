import random
import ./helpers/first_page { first_page_under, mail_between, quarrel, run, without_diplomats }
import ./rules/examples { Shape, any_change, whole_map }
import ./rules/routes { Routes }
import ./rules/treaties { office_count }

test "after a treaty is torn up, the news goes round and then stops" {
  var world = World(1)
  expect world.is_settled()

  var treaties = world.post.treaties
  paid = treaties.list().filter(treaty => treaty.role != :equal)[0]
  treaties.set(paid.first, paid.second, :stranger)
  world.adopt(treaties)
  expect not world.is_settled()
  expect world.marks.count(mark => mark.event is :torn(_)) == 1
  expect world.marks.any(mark => mark.event is :notice(_))

  run(edit world, 10)
  expect world.is_settled() and world.post.routes == Routes.settled(treaties)
  expect world.marks.all(mark => mark.event is :delivered(_))
}

test "a second change while the first one's news is on its way doesn't stop the news" {
  var world = without_diplomats()
  paid = world.post.treaties.list().filter(treaty => treaty.role != :equal)
  world.adopt(world.post.treaties.amended(Treaty { ..paid[0], role: :stranger }))
  for _ in 0..each(0, 1, ticks_per_round - 1, ticks_per_round, ticks_per_round + 1) { world.step() }
  world.adopt(world.post.treaties.amended(Treaty { ..paid[1], role: :stranger }))
  expect not world.is_settled()

  run(edit world, 10)
  expect world.is_settled() and world.post.routes == Routes.settled(world.post.treaties)
}

test "the player and the diplomats may change treaties at any pace, and the page settles after" (
  shape: Shape,
  seed: u32,
) {
  set_time_limit(2m)
  var rng = random.new(seed), world = World(1)
  run(edit world, 17)  // The diplomats will act a second later, unless the player does first.
  for _ in 0..rng.below(2 * ticks_per_second) { world.step() }
  world.adopt(whole_map(shape, edit rng))
  for _ in 0..8 {
    for _ in 0..rng.below(2 * ticks_per_round) { world.step() }
    world.adopt(world.post.treaties.amended(any_change(edit rng, world.post.treaties)))
  }

  world.has_diplomats = false
  for _ in 0..61 * ticks_per_round {
    if world.is_settled() { break }
    world.step()
  }

  expect world.is_settled() and world.post.routes == Routes.settled(world.post.treaties)
}

test "mail that was stranded is all delivered once the treaties are restored" {
  var world = first_page_under(Treaties())
  run(edit world, 10)
  stranded = world.post.posted
  expect world.post.held() > 300

  world.adopt(copy world.first_treaties)
  run(edit world, 60)
  expect world.post.letters.all(letter => letter.envelope.serial >= stranded)
}

test "on a page with no treaties, 24 of the followed letters are held" {
  var world = first_page_under(Treaties())
  world.followed = Pair { from: 0, to: 1 }
  run(edit world, 60)
  expect world.post.letters.count(letter => world.followed.matches(letter.envelope)) == 24
}

fn held_between(world: World, pair: Pair) -> Int {
  world.post.letters.count(letter => letter.stage == :held and pair.matches(letter.envelope))
}

test "after two stranded minutes, 24 followed letters are held, and 6 the other way" {
  set_time_limit(2m)
  var world = first_page_under(Treaties())
  world.followed = Pair { from: 0, to: 1 }  // These are Saltby and Tolvay.
  run(edit world, 120)
  expect held_between(world, world.followed) == 24
  expect held_between(world, world.followed.reversed()) == 6

  // Letters that were on their way have joined some heaps, but nobody adds to a full one.
  before = copy world
  run(edit world, 60)
  for pair in world.atlas.pairs() {
    expect held_between(world, pair) <= max(held_between(before, pair), 6)
  }
}

test "a reopened page is settled on the treaties that were left, with fresh mail on the move" (
  shape: Shape,
  seed: u32,
  followed: Pair,
) {
  set_time_limit(2m)
  var rng = random.new(seed)
  treaties = whole_map(shape, edit rng)
  world = World(3, left: Leaf(treaties, followed))
  expect world.post.treaties == treaties and world.followed == followed
  expect world.is_settled() and world.post.routes == Routes.settled(treaties)
  expect world.post.traveling() > 0 and world.latest is none and not world.has_diplomats
  expect world.first_treaties == Founding(3).treaties
}

test "every letter that a reopened page holds is delivered after starting over" {
  cut = Founding(1).treaties.amended(quarrel())
  var world = World(1, left: Leaf(cut, mail_between("Mirabel", "Lumley")))
  stranded = world.post.posted
  expect world.post.routes.stranded_pairs() == 190 and world.post.held() > 100

  world.adopt(copy world.first_treaties)
  run(edit world, 60)
  expect world.post.letters.all(letter => letter.envelope.serial >= stranded)
}

// What each office would tell each other now, by teller, listener and addressee.
fn reports(world: World) -> List<Path?> {
  (routes, treaties) = (world.post.routes, world.post.treaties)
  world.atlas.pairs().flat_map(pair => List.filled_by(office_count, addressee => {
    is_told = routes.tells(treaties, pair.from, pair.to, addressee)
    if is_told { copy routes.path(pair.from, addressee) } else { none }
  }))
}

test "whenever the treaties change, the notices to come are just what the next round will bring" {
  set_time_limit(2m)
  var rng = random.new(each(1..=4)), world = without_diplomats()
  var heard = reports(world), found = 0
  for _ in 0..40 {
    // A change may come at a stop or between rounds, and may undo the one before.
    before = copy world.post.treaties
    world.adopt(before.amended(any_change(edit rng, before)))
    if rng.chance(0.2) { world.adopt(before) }
    for _ in 0..if rng.chance(0.3) { 0 } else { rng.below(3 * ticks_per_round) } {
      if world.next_round == world.ticks + 1 { heard = reports(world) }
      world.step()
    }

    now = reports(world)
    var expected = List<Notice>()
    for i, pair in world.atlas.pairs() {
      if not world.post.treaties.links(pair.from, pair.to) { continue }
      changes =
        List.filled_by(office_count, k => i * office_count + k).filter(at => now[at] != heard[at])
      if changes.is_empty() { continue }
      is_withdrawal = changes.any(at => now[at] is none)
      expected.push(Notice { teller: pair.from, listener: pair.to, is_withdrawal })
    }

    expect world.notices_to_come() == expected
    found += expected.size
  }

  expect found > 40
}
