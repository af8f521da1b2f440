import random
import shading { Vec2 }
import ../helpers/first_page { first_page_with, quarrel }
import ../map/land { map_size }
import ../rules/examples { any_change }
import ../rules/letters { Letter, Stage, ticks_per_second }
import ../rules/treaties { Treaties, Treaty }

// The page draws a frame for every few ticks.
fn play(edit world: World, edit flock: Flock, seconds: Int) {
  for _ in 0..seconds * 20 {
    for _ in 0..ticks_per_second / 20 { world.step() }
    flock.follow(world, 0.05)
  }
}

fn stamp_in(scene: Scene, flock: Flock, letter: Letter) -> Stamp {
  stamp = flock.stamp_of(letter) else panic("this letter has no stamp")
  expect scene.stamps.has(stamp) and stamp.country == letter.envelope.sender
  stamp
}

test "on a stranded page, each of over 700 letters shows in its own office's heap" {
  set_time_limit(2m)
  var world = World(each(1..=4)), flock = Flock()
  world.has_diplomats = false
  world.adopt(Treaties())
  play(edit world, edit flock, 60)
  scene = Scene.of(world, flock)
  expect world.post.held() == world.post.letters.size > 700
  expect scene.stamps.size == world.post.letters.size

  heaps = world.post.held_by_office()
  for letter in world.post.letters {
    stamp = stamp_in(scene, flock, letter)
    from_heap = (stamp.center - world.clearings[letter.at].heap).length()
    expect from_heap < F32(heaps[letter.at]).sqrt() * 0.5 + 0.1
    expect (stamp.center.abs() / map_size).max_abs_component() < 0.5
    expect stamp.size > 1 and stamp.wings < 0.05

    // No stamp lies squarely on another, or under a seal.
    expect scene.stamps.count(other => (other.center - stamp.center).length() < 0.3) == 1
    expect scene.seals.all(seal => (seal.center - stamp.center).length() > 2)
  }
}

test "through a quarrel, each stamp keeps near its letter's treaty, pigeon or heap" {
  set_time_limit(2m)
  var world = World(each(1..=4)), flock = Flock(), stages = Set<Text>()
  world.has_diplomats = false
  for treaty in world.post.treaties.list().filter(treaty => treaty.role != :equal)[..4] {
    world.adopt(world.post.treaties.amended(Treaty { ..treaty, role: :stranger }))
  }

  for _ in 0..12 {
    play(edit world, edit flock, 1)
    scene = Scene.of(world, flock)
    for letter in world.post.letters {
      // A stamp takes a moment to catch up.
      if letter.ticks < ticks_per_second { continue }
      stamp = stamp_in(scene, flock, letter)
      expect (stamp.wings > 0.9) == (letter.stage == :returning)
      (stage, place) = match letter.stage {
        :crossing(next) => ("crossing", on_the_way(world, letter, next))
        :returning => ("returning", on_the_way(world, letter, letter.envelope.sender))
        else => ("held", world.clearings[letter.at].heap)
      }

      // The offices are at least 18 apart.
      expect (stamp.center - place).length() < 9
      stages.add(stage)
    }
  }

  expect stages.size == 3
}

fn on_the_way(world: World, letter: Letter, end: Office) -> Vec2 {
  world.atlas.road(letter.at, end)
    .point(F32(letter.ticks) / F32(world.atlas.timetable[letter.at][end]))
}

test "through quarrels, showing only the followed mail takes out all other mail and nothing else" {
  set_time_limit(2m)
  var rng = random.new(each(1..=3)), world = first_page_with(quarrel()), flock = Flock()
  var stages = Set<Stage>(), rings = 0, opposite = 0
  for second in 0..24 {
    if second % 6 == 5 {
      world.adopt(world.post.treaties.amended(any_change(edit rng, world.post.treaties)))
    }

    play(edit world, edit flock, 1)

    // The followed mail changes with no frame between, as it may in a pause.
    for pair in [world.followed, world.followed.reversed()] + rng.sample(world.atlas.pairs(), 8) {
      var page = copy world
      page.followed = pair
      all = Scene.of(page, flock)
      only = Scene.of(page, flock, Viewer { only_followed: true })
      expect only == Scene { ..all, stamps: only.stamps, signals: only.signals }

      mail = page.post.letters.filter(letter => ends(letter.envelope) == (pair.from, pair.to))
      stamps = mail.map(letter => stamp_in(only, flock, letter))
      expect only.stamps == all.stamps.filter(stamp => stamps.has(stamp))
      expect only.stamps.size == mail.size

      (ringed, news) = (only.signals.filter(is_ring), only.signals.filter(s => not is_ring(s)))
      expect news == all.signals.filter(signal => not is_ring(signal))
      expect ringed.all(ring => all.signals.has(ring) and ring.center == page.atlas.place(pair.to))
      expect ringed.size == page.marks.count(mark => {
        mark.event is :delivered(envelope) and ends(envelope) == (pair.from, pair.to)
      })

      for letter in mail { stages.add(letter.stage) }
      rings += ringed.size
      opposite += page.post.letters.count(letter => ends(letter.envelope) == (pair.to, pair.from))
    }
  }

  expect stages.has(:held) and stages.has(:returning) and rings > 0 and opposite > 0
}

fn ends(envelope: Envelope) -> (Office, Office) { (envelope.sender, envelope.addressee) }

fn is_ring(signal: Signal) -> Bool { signal.form == :ring }
