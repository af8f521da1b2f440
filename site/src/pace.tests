import random
import ./draw/ribbons
import ./helpers/first_page { quarrel }
import ./rules/examples { any_change }
import ./rules/news { ticks_per_round }
import ./rules/treaties { Treaties, Treaty }

// A page that stops for the news, beside one that never pauses.
data Twins { pace: Pace = Pace { stops_for_news: true }, world: World, plain: World }

fn twins() -> Twins { Twins { world: World(1), plain: World(1) } }

fn Twins.change(edit self, treaties: Treaties) {
  @world.adopt(treaties)
  @plain.adopt(treaties)
  @pace.heed(@world.bulletin)
}

fn Twins.step(edit self) {
  if @pace.step(edit @world) { @plain.step() }
  expect @world.ticks == @plain.ticks and @world.post == @plain.post
}

// Lingers at a stop, and then runs on to the next one, or for ten seconds.
fn Twins.resume(edit self) -> Pause? {
  for _ in 0..100 { @step() }
  @pace.toggle()
  for _ in 0..600 {
    if @pace.pause is none { @step() }
  }

  @pace.pause
}

fn Twins.expect_rounds(edit self, counts: [Int]) {
  expect @pace.pause == :stop(:sets_out)
  for i, changed in counts { expect @resume() == :stop(:round(i + 1, changed)) }
}

test "a quarrel's news stops after each of its six rounds, and then the page runs on" {
  var page = twins()
  page.change(page.world.post.treaties.amended(quarrel()))
  page.expect_rounds([40, 36, 32, 32, 27, 23])
  expect page.resume() is none and page.world.post.routes.stranded_pairs() == 190
}

test "a change at a stop starts the count again, and no stop changes a letter or a purse" {
  var page = twins()
  page.change(page.world.post.treaties.amended(quarrel()))
  page.expect_rounds([40, 36])
  page.change(copy page.world.first_treaties)
  page.expect_rounds([52, 52, 63, 55, 32, 27, 23])
  expect page.resume() is none and page.world.post.routes.stranded_pairs() == 0
}

fn differences(a: World, b: World) -> Int {
  a.atlas.pairs()
    .count(pair => a.post.routes.path(pair.from, pair.to) != b.post.routes.path(pair.from, pair.to))
}

test "whenever the player or the diplomats change a treaty, each stop says what has happened" (
  seed: u32,
) {
  set_time_limit(2m)
  var rng = random.new(seed), page = twins(), round = 0
  for _ in 0..17 * 60 + 40 { page.step() }  // The diplomats are about to act.
  for _ in 0..8 * ticks_per_round {
    before = copy page.world
    page.pace.resume()
    is_players_turn = rng.chance(0.02)
    if is_players_turn {
      page.change(before.post.treaties.amended(any_change(edit rng, before.post.treaties)))
    } else {
      page.step()
    }

    changed = differences(before, page.world)
    if page.world.post.treaties != before.post.treaties {
      expect page.pace.pause == :stop(:sets_out)
      round = 0
    } else if changed > 0 {
      round += 1
      expect page.pace.pause == :stop(:round(round, changed))
    } else if not is_players_turn {
      expect page.pace.pause is none
    }
  }
}

test "at a stop, the ribbons come to show just the treaties in force" {
  var page = twins()
  signed = Treaty { first: 0, second: 1, role: :equal }
  page.change(page.world.post.treaties.amended(quarrel()).amended(signed))
  notices = page.world.marks.filter(mark => mark.event is :notice(_))
  for _ in 0..60 { page.step() }
  shown = ribbons.all(page.world, none)
  expect shown.size == 27 and shown.all(ribbon => ribbon.drawn == 1 and ribbon.torn == 0)
  expect page.world.marks.filter(mark => mark.event is :notice(_)) == notices and notices.size > 0
}
