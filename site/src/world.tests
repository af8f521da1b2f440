fn run(edit world: World, seconds: Int) {
  for _ in 0..seconds * ticks_per_second { world.step() }
}

test "after a treaty is torn up, the news goes round and then stops" {
  var world = World(1)
  expect world.is_settled()

  var treaties = world.post.treaties
  paid = treaties.list().filter(treaty => treaty.role != :equal)[0]
  treaties.set(paid.first, paid.second, :stranger)
  world.adopt(treaties)
  expect not world.is_settled()
  expect world.marks.count(mark => mark.event is :torn(_)) == 1
  expect world.marks.any(mark => mark.event is :told(_))

  run(edit world, 10)
  expect world.is_settled() and world.post.routes == routes.Routes.settled(treaties)
  expect world.marks.all(mark => mark.event is :delivered(_))
}
