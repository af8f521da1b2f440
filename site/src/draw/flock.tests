test "each letter has a stamp of its sender's, in the right-hand lane of its treaty" {
  var world = World(1), flock = Flock()
  for _ in 0..120 {
    world.step()
    flock.follow(world, 1.0 / 60.0)
  }

  stamps = world.post.letters.map(letter => flock.fliers[letter.envelope.serial].stamp)
  expect stamps.map(stamp => stamp.country)
    == world.post.letters.map(letter => letter.envelope.sender)
  for i, letter in world.post.letters {
    :crossing(next) = letter.stage else continue
    progress = progress_to(next, letter, world)
    if not (0.45 < progress < 0.8) { continue }
    road = world.atlas.road(letter.at, next)
    at = road.locate(stamps[i].center)
    expect (at.y - 2.6).abs() < 0.3 and 0 < progress * road.length() - at.x < 2.5
  }
}
