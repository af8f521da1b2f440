import ./land { map_size }

fn atlas_for(seed: Int) -> Atlas {
  var rng = random.new(seed)
  Atlas.invent(edit rng)
}

test "every office stands in its own country, on the page, and clear of the others" {
  atlas = atlas_for(each(0..30))
  for office in 0..office_count {
    place = atlas.place(office)
    expect atlas.land.country_at(place) == office
    expect (place.abs() / map_size).max_abs_component() < 0.44
    for other in 0..office {
      expect (place - atlas.place(other)).length() > 18
      expect atlas.name(office) != atlas.name(other)
    }
  }
}

test "the corners of the page are sea" {
  atlas = atlas_for(each(0..30))
  expect atlas.land.country_at(map_size / 2) is none
  expect atlas.land.country_at(map_size / -2) is none
}

test "being next door is mutual, and nobody is next door to everyone" {
  pairs = atlas_for(each(0..10)).next_door_pairs()
  expect pairs.all(pair => pairs.has(Pair { from: pair.to, to: pair.from }))
  expect 2 * office_count <= pairs.size <= 5 * office_count
}
