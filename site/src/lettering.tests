import ./rules/pairs { Pair }

type Width = Int where 290 <= it <= 2500
type Height = Int where 220 <= it <= 1500

test "on a map of 290 by 220 pixels or more, every name and tag finds room" (
  page: u16,
  followed: Pair,
  width: Width,
  height: Height,
) {
  set_time_limit(2m)
  var world = World(Int(page) + 1)
  world.followed = followed
  for size in [vec2(290, 220), vec2(F32(width), 220), vec2(F32(width), F32(height))] {
    expect LabelLayout(world, Lens { size }).arrange().all(box => box is not none)
  }
}

test "on such a map, no name or tag covers the middle of the followed sender's heap" (
  page: u16,
  followed: Pair,
  width: Width,
  height: Height,
) {
  set_time_limit(2m)
  var world = World(Int(page) + 1)
  world.followed = followed
  every_tag = [1; office_count]
  for size in [vec2(290, 220), vec2(F32(width), 220), vec2(F32(width), F32(height))] {
    lens = Lens { size }
    middle = world.clearings[followed.from].heap * lens.scale()
    expect LabelLayout(world, lens).lettering().office_at(middle, every_tag) is none
  }
}

test "a map that has no room for its labels still has a place for each" {
  places = LabelLayout(World(1), Lens { size: vec2(1, 1) }).lettering()
  expect places.names.size == office_count and places.tags.size == office_count
}

test "a tag is just its number on a small map, until that's zoomed in" {
  phone = Lens { size: vec2(362, 323) }
  expect tag(16, phone) == "16" and tag(16, Lens { ..phone, zoom: 2 }) == "16 held"
  expect tag(16, Lens { size: vec2(640, 485) }) == "16 held"
}

test "a tag's room stays the same up to 99 letters, and then grows" {
  (world, lens) = (World(1), Lens {})
  [empty, two, three, four] = [0, 99, 100, 1000].map(held => tag_box(world, 0, held, lens)) else {
    panic("there are four")
  }

  expect empty == two and two.right < three.right < four.right
}
