fn expect_a_good_page(founding: Founding) {
  (from, to) = (founding.shortcut.from, founding.shortcut.to)
  routes = Routes.settled(founding.treaties)
  expect founding.atlas.are_next_door(from, to)
  expect routes.stranded_pairs() == 0 and routes.path(from, to) == [to]

  var torn = copy founding.treaties
  torn.set(from, to, :stranger)
  detours = Routes.settled(torn)
  expect detours.stranded_pairs() == 0 and (detours.length(from, to) else 0) >= 9
}

test "on a new page all mail gets through, and one treaty saves a trip around the world" {
  expect_a_good_page(Founding(each(1..=20)))
}

test "so it is on any later page" (page: u32) {
  set_time_limit(2m)
  expect_a_good_page(Founding(page))
}

test "a page is the same each time that it's opened" {
  expect Founding(3) == Founding(3) and Founding(3) != Founding(4)
}
