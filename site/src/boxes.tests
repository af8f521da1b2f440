const frame = Box { left: 0, top: 0, right: 40, bottom: 20 }

fn square(left: Int, top: Int) -> Box { Box { left, top, right: left + 10, bottom: top + 10 } }

fn at(left: Int, top: Int) -> Wish { Wish { home: square(left, top), subject: square(left, top) } }

test "a box that has room stays at home, and a later one moves just far enough" {
  expect arrange([at(10, 5), at(17, 5)], frame, [], 1) == [some(square(10, 5)), some(square(20, 5))]
}

test "a box moves in from the frame's edge, and off an obstacle" {
  expect arrange([at(-3, 14)], frame, [], 1) == [some(square(0, 10))]
  expect arrange([at(12, 5)], frame, [square(20, 5)], 1) == [some(square(10, 5))]
}

test "a box that has to move goes further if that keeps it by its subject" {
  wish = Wish { home: square(14, 5), subject: square(30, 5) }
  wall = Box { left: 21, top: 0, right: 23, bottom: 20 }
  expect arrange([at(14, 5)], frame, [wall], 1) == [some(square(11, 5))]
  expect arrange([wish], frame, [wall], 1) == [some(square(23, 5))]
}

test "a box that finds no room gets none" {
  expect arrange([at(0, 0), at(0, 0)], square(0, 0), [], 1) == [some(square(0, 0)), none]
}
