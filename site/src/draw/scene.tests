import shading { Vec2 }
import ../map/land { map_size }
import ../rules/letters { Letter, ticks_per_second }
import ../rules/treaties { Treaties, Treaty }

// The page draws a frame for every few ticks.
fn play(edit world: World, edit flock: Flock, seconds: Int) {
  for _ in 0..seconds * 20 {
    for _ in 0..ticks_per_second / 20 { world.step() }
    flock.follow(world, 0.05)
  }
}

fn stamp_in(scene: Scene, flock: Flock, letter: Letter) -> Stamp {
  stamp = flock.stamp_of(letter) else panic("this letter has no stamp")
  expect scene.stamps.has(stamp) and stamp.country == letter.envelope.sender
  stamp
}

test "on a stranded page, each of over 700 letters shows in its own office's heap" {
  set_time_limit(2m)
  var world = World(each(1..=4)), flock = Flock()
  world.has_diplomats = false
  world.adopt(Treaties())
  play(edit world, edit flock, 60)
  scene = Scene.of(world, flock, :nothing, none)
  expect world.post.held() == world.post.letters.size > 700
  expect scene.stamps.size == world.post.letters.size

  heaps = world.post.held_by_office()
  for letter in world.post.letters {
    stamp = stamp_in(scene, flock, letter)
    from_heap = (stamp.center - world.clearings[letter.at].heap).length()
    expect from_heap < F32(heaps[letter.at]).sqrt() * 0.5 + 0.1
    expect (stamp.center.abs() / map_size).max_abs_component() < 0.5
    expect stamp.size > 1 and stamp.wings < 0.05

    // No stamp lies squarely on another, or under a seal.
    expect scene.stamps.count(other => (other.center - stamp.center).length() < 0.3) == 1
    expect scene.seals.all(seal => (seal.center - stamp.center).length() > 2)
  }
}

test "through a quarrel, each stamp keeps near its letter's treaty, pigeon or heap" {
  set_time_limit(2m)
  var world = World(each(1..=4)), flock = Flock(), stages = Set<Text>()
  world.has_diplomats = false
  for treaty in world.post.treaties.list().filter(treaty => treaty.role != :equal)[..4] {
    world.adopt(world.post.treaties.amended(Treaty { ..treaty, role: :stranger }))
  }

  for _ in 0..12 {
    play(edit world, edit flock, 1)
    scene = Scene.of(world, flock, :nothing, none)
    for letter in world.post.letters {
      // A stamp takes a moment to catch up.
      if letter.ticks < ticks_per_second { continue }
      stamp = stamp_in(scene, flock, letter)
      expect (stamp.wings > 0.9) == (letter.stage == :returning)
      (stage, place) = match letter.stage {
        :crossing(next) => ("crossing", on_the_way(world, letter, next))
        :returning => ("returning", on_the_way(world, letter, letter.envelope.sender))
        else => ("held", world.clearings[letter.at].heap)
      }

      // The offices are at least 18 apart.
      expect (stamp.center - place).length() < 9
      stages.add(stage)
    }
  }

  expect stages.size == 3
}

fn on_the_way(world: World, letter: Letter, end: Office) -> Vec2 {
  world.atlas.road(letter.at, end)
    .point(F32(letter.ticks) / F32(world.atlas.timetable[letter.at][end]))
}
