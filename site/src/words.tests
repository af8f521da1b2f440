import random
import ./helpers/first_page { first_page_under, first_page_with, mail_between, run, treaty_between }
import ./leaf { Leaf }
import ./rules/examples { Deal, any_change, equals, pays, treaties_from }
import ./rules/pairs { Pair }
import ./rules/routes { Routes }

fn spelled(pieces: [Piece], world: World) -> Text {
  pieces
    .map(piece => match piece {
      :plain(text) => text
      :country(office) => "{world.atlas.name(office)}"
    })
    .join("")
}

// On the first page, offices 0 to 2 are Saltby, Tolvay and Tessaly.
fn margin(deals: [Deal], from: Office, to: Office) -> List<Text> {
  var world = first_page_under(treaties_from(deals))
  world.followed = Pair { from, to }
  expect spelled(reason(world), world) == "The news is still spreading…"

  run(edit world, 30)
  [verdict(world), spelled(stops(world), world), spelled(reason(world), world)]
}

test "the margin says that mail goes the shortest way, or that there's no way" {
  expect margin([pays(0, 1), pays(2, 1)], 0, 2)
    == ["By 2 treaties", "Saltby › Tolvay › Tessaly", "No chain of treaties is shorter."]
  expect margin([pays(0, 1)], 0, 2) == ["Stranded", "", "No chain of treaties joins them."]
}

test "the margin names the office that won't carry mail, or that prefers a longer way" {
  expect margin([equals(0, 1), equals(1, 2)], 0, 2) == [
    "Stranded",
    "",
    "Tolvay won't carry it from Saltby to Tessaly, since neither is its customer.",
  ]
  expect margin([equals(0, 2), pays(1, 0), pays(2, 1)], 0, 2) == [
    "By 2 treaties",
    "Saltby › Tolvay › Tessaly",
    "Saltby knows a shorter way, but prefers its customer, Tolvay.",
  ]
}

// The first page, once the news of one more treaty has settled.
fn after_signing(customer: Str, supplier: Str) -> World {
  var world = first_page_with(treaty_between(customer, supplier, :supplier))
  while not world.is_settled() { world.step() }
  world
}

// The route and its reason.
fn told(take world: World, from: Str, to: Str) -> (Text, Text) {
  world.followed = mail_between(from, to)
  (spelled(stops(world), world), spelled(reason(world), world))
}

test "the margin blames a sender that would turn down a shorter way, though it's offered none" {
  world = after_signing("Ammery", "Orvia")
  expect told(world, "Orvia", "Paravel").1
    == "Orvia knows a shorter way, but prefers its customer, Ammery."
  expect told(world, "Korvat", "Ammery").1
    == "Ister knows a shorter way, but prefers its customer, Rooke."
  expect told(world, "Ammery", "Paravel")
    == (
      "Ammery › Ebrin › Corvane › Paravel",
      "Ammery prefers its customer, Ebrin, to the shorter way through Orvia.",
    )
}

test "the margin blames the first office on the way that would turn it down, and not the last" {
  expect told(after_signing("Belisar", "Tolvay"), "Paravel", "Ammery")
    == (
      "Paravel › Corvane › Tolvay › Belisar › Ammery",
      "Corvane prefers its equal, Tolvay, to the shorter way through Ebrin.",
    )
}

test "the gazette doesn't say that all mail gets through just after every treaty is torn up" {
  var world = World(1)
  expect state_of_the_post(world) == "With 27 treaties, all mail gets through."
  world.adopt(treaties_from([]))
  expect state_of_the_post(world) == "With 0 treaties, the news is still spreading…"
}

test "at any moment, the gazette says that all mail gets through only if it will" (seed: u32) {
  set_time_limit(2m)
  var rng = random.new(seed), world = World(1)
  for _ in 0..4 {
    world.adopt(world.post.treaties.amended(any_change(edit rng, world.post.treaties)))
    will_get_through = Routes.settled(world.post.treaties).stranded_pairs() == 0
    for _ in 0..rng.below(200) {
      says_so = state_of_the_post(world).ends_with("all mail gets through.")
      if says_so or world.is_settled() { expect says_so == will_get_through }
      world.step()
    }
  }
}

expect bulletin(:round(3, 1)) == "Round 3 changed 1 route."

test "a reopened page says that it's as you left it, until a treaty changes" {
  var world = World(1, left: Leaf(treaties_from([]), Pair { from: 0, to: 1 }))
  expect headline(world) == "As you left it."
  world.adopt(treaties_from([pays(0, 1)]))
  expect headline(world) == "Signed: Saltby pays Tolvay."
}
