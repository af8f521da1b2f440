test "a road joins its ends, and is the same curve both ways" {
  (west, east) = (vec2(-10, 20), vec2(30, 20))
  (there, back) = (Road.between(west, east), Road.between(east, west))
  expect there.point(0) == west and there.point(1) == east
  expect (there.point(0.5) - vec2(10, 22.8)).length() < 0.001
  expect (there.point(0.25) - back.point(0.75)).length() < 0.001
}

test "distance is measured from the arc, and from its ends" {
  road = Road.between(vec2(-10, 20), vec2(30, 20))
  expect abs(road.distance_to(vec2(10, 20)) - 2.8) < 0.001
  expect abs(road.distance_to(vec2(35, 20)) - 5) < 0.001
}
