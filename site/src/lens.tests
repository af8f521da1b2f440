test "what's under the pointer stays there as the map is zoomed" {
  var lens = Lens {}
  pointer = vec2(600, 200)
  place = lens.to_map(pointer)
  lens.drag(pointer, pointer, 2)
  expect lens.zoom == 2 and (lens.to_screen(place) - pointer).length() < 0.01
}

test "the map can't be lost" {
  var lens = Lens {}
  lens.drag(vec2(0, 0), vec2(9000, 9000), 100)
  expect lens.zoom == 4 and lens.center == map_size * -0.375
  lens.drag(vec2(0, 0), vec2(0, 0), 0)
  expect lens == Lens {}
}
