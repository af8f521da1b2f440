import ./map/atlas { Pair }
import ./rules/examples { Deal, equals, pays, treaties_from }

// On the first page, offices 0 to 2 are Saltby, Tolvay and Tessaly.
fn margin(deals: [Deal], from: Office, to: Office) -> List<Text> {
  var world = World(1)
  world.has_diplomats = false
  world.adopt(treaties_from(deals))
  world.followed = Pair { from, to }
  expect reason(world) == "The news is still spreading…"

  for _ in 0..30 * 60 { world.step() }
  [verdict(world), stops(world), reason(world)]
}

test "the margin says that mail goes the shortest way, or that there's no way" {
  expect margin([pays(0, 1), pays(2, 1)], 0, 2)
    == ["By 2 treaties", "Saltby › Tolvay › Tessaly", "No chain of treaties is shorter."]
  expect margin([pays(0, 1)], 0, 2) == ["Stranded", "", "No chain of treaties joins them."]
}

test "the margin names the office that won't carry mail, or that prefers a longer way" {
  expect margin([equals(0, 1), equals(1, 2)], 0, 2) == [
    "Stranded",
    "",
    "Tolvay won't carry it from Saltby to Tessaly, since neither is its customer.",
  ]
  expect margin([equals(0, 2), pays(1, 0), pays(2, 1)], 0, 2) == [
    "By 2 treaties",
    "Saltby › Tolvay › Tessaly",
    "Saltby knows a shorter way, but prefers its customer, Tolvay.",
  ]
}

test "the gazette doesn't say that all mail gets through just after every treaty is torn up" {
  var world = World(1)
  expect state_of_the_post(world) == "With 27 treaties, all mail gets through."
  world.adopt(treaties_from([]))
  expect state_of_the_post(world) == "With 0 treaties, the news is still spreading…"
}
