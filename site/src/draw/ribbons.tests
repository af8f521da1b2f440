// How far along the ribbon its first dark arrow is, on a line this far from the middle.
fn arrow_at(ribbon: Ribbon, right: F32, time: F32, after: F32) -> F32 {
  for k in 0..200 {
    along = after + F32(k) * 0.02
    if ribbon.color_at(vec2(along, right), time, 0.01).r < 0.3 { return along }
  }

  panic("the ribbon has no arrows")
}

test "a payer's ribbon runs from the customer, whichever way the treaty is written" {
  atlas = World(1).atlas
  expect Ribbon.of(Treaty { first: 2, second: 5, role: :supplier }, atlas).road.from
    == atlas.place(2)
  expect Ribbon.of(Treaty { first: 2, second: 5, role: :customer }, atlas).road.from
    == atlas.place(5)
}

test "its arrows point toward the supplier, and creep that way" {
  ribbon = Ribbon { road: Road { from: vec2(0, 0), to: vec2(30, 0), bow: 0 }, is_paid: true }
  tip = arrow_at(ribbon, 0, 0, 8.8)
  expect arrow_at(ribbon, 0.3, 0, 8.8) < tip - 0.2
  expect arrow_at(ribbon, 0, 0.25, 8.8) > tip + 0.2
}

test "a torn ribbon parts in the middle first, and is gone after a second" {
  var world = World(1)
  (from, to) = (world.shortcut.from, world.shortcut.to)
  world.adopt(world.post.treaties.amended(Treaty { first: from, second: to, role: :stranger }))
  for _ in 0..3 { world.step() }
  [ribbon] = all(world, none).filter(ribbon => ribbon.torn > 0) else panic("one should be torn")
  expect ribbon.color_at(ribbon.road.point(0.5), 0, 0.1).a == 0
  expect ribbon.color_at(ribbon.road.point(0.05), 0, 0.1).a == 1

  for _ in 0..60 { world.step() }
  expect all(world, none).size == world.post.treaties.list().size
}
