import random
import shading { Rgb }
import test_tabs { BrowserTab, wait }
import ../helpers/first_page { first_page_with, quarrel, road_between, treaty_between }
import ../helpers/margin { sign_in_margin, tear_up }
import ../helpers/picture { count_ink }
import ../helpers/tabs { develop, open_album }
import ../lens { Lens }
import ../pace { Pace }
import ../rules/examples { Shape, any_change, whole_map }
import ../rules/treaties { Role, Treaty }
import ./flock { Flock }
import ./inks
import ./scene { Scene, Viewer }
import ./signals { Signal }

const phone = Lens { size: vec2(363, 324) }

fn labels_on(world: World, lens: Lens) -> List<Box> {
  lettering.LabelLayout(world, lens).lettering().shown(world.post.held_by_office())
}

fn standing_on(world: World, lens: Lens) -> List<Arcs> {
  ArcLayout(world, labels_on(world, lens), lens.scale()).place()
}

// The arcs in the scene of a page that stops for the news.
fn arcs_in_scene(world: World, standing: List<Arcs>) -> List<Signal> {
  var flock = Flock()
  flock.follow(world, 0)
  scene = Scene.of(world, flock, Viewer { news: :stepping(standing) })
  scene.signals.filter(signal => signal.form == :arcs)
}

// The places that its shader covers, on a grid.
fn inked(set: Signal) -> List<Vec2> {
  List
    .filled_by(21 * 21, k => set.center + vec2(F32(k % 21) - 10, F32(k / 21) - 10) * 0.4)
    .filter(place => set.color_at(place, 0.05).a > 0)
}

// Checks that each notice has one set of arcs, on its treaty and facing its listener, and clear of
// every seal and of the arcs that come the other way.
fn expect_clear(world: World, lens: Lens) {
  notices = world.notices_to_come()
  drawn = arcs_in_scene(world, standing_on(world, lens))
  expect drawn.size == notices.size
  for i, notice in notices {
    (set, road) = (drawn[i], world.atlas.road(notice.teller, notice.listener))
    expect set.color == (if notice.is_withdrawal { inks.red } else { inks.green }).opaque()
    expect road.distance_to(set.center) < 0.01
    expect set.heading.dot((road.to - road.from) / road.length()) > 0.9

    ink = inked(set)
    expect ink.size > 50
    for seal in world.atlas.land.capitals {
      expect ink.all(place => (place - seal).length() > seal_radius + 0.1)
    }

    answer = notices.find_where(other => {
      (other.listener, other.teller) == (notice.teller, notice.listener)
    }) else continue

    expect ink.all(place => drawn[answer].color_at(place, 0.05).a == 0)
  }
}

fn run_to_a_stop(edit world: World) -> Bool {
  var pace = Pace()
  pace.stops_for_news = true
  for _ in 0..60 { _ = pace.step(edit world) }
  pace.pause is not none
}

// Such as "red from Lumley to Ister".
fn described(world: World) -> List<Text> {
  world.notices_to_come()
    .map(notice => {
      color = if notice.is_withdrawal { "red" } else { "green" }
      "{color} from {world.atlas.name(notice.teller)} to {world.atlas.name(notice.listener)}"
    })
    .sorted()
}

test "each stop of a quarrel shows who's about to tell whom, and on a phone no label hides that" {
  var world = first_page_with(quarrel()), stops = List<List<Text>>()
  while stops.is_empty() or run_to_a_stop(edit world) {
    stops.push(described(world))
    expect_clear(world, phone)
    for set in arcs_in_scene(world, standing_on(world, phone)) {
      labels = lettering.LabelLayout(world, phone).lettering()
      held = world.post.held_by_office()
      ink = inked(set)
      hidden = ink.count(place => labels.office_at(place * phone.scale(), held) is not none)
      expect hidden * 10 < ink.size
    }
  }

  expect stops.size == 7 and stops[0] == ["red from Lumley to Ister", "red from Mirabel to Belisar"]
  expect stops[1] == [
    "red from Belisar to Ammery",
    "red from Ister to Korvat",
    "red from Ister to Rooke",
    "red from Ister to Ysolde",
  ]
  expect stops[2]
    == ["red from Ammery to Ebrin", "red from Ammery to Ostrey", "red from Rooke to Saltby"]
}

test "a new treaty has green arcs each way, though it passes under another seal" {
  world = first_page_with(treaty_between("Ammery", "Orvia", :supplier))
  expect described(world) == ["green from Ammery to Orvia", "green from Orvia to Ammery"]
  expect_clear(world, Lens {})
}

test "a change that's undone before anyone hears of it has no arcs" {
  change = treaty_between("Lumley", each("Mirabel", "Orvia"), each(Role.stranger, Role.equal))
  var world = first_page_with(change)
  world.adopt(copy world.first_treaties)
  expect arcs_in_scene(world, standing_on(world, phone)) == []
}

test "on any page, with any treaties, the arcs at each stop are clear" {
  set_time_limit(5m)
  var rng = random.new(each(0..12)), world = World(rng.between(1, 100_000))
  world.has_diplomats = false
  world.adopt(whole_map(Shape.all[rng.below(Shape.all.size)], edit rng))
  for _ in 0..4 {
    expect_clear(world, if rng.chance(0.5) { phone } else { Lens {} })
    if rng.chance(0.6) and run_to_a_stop(edit world) { continue }

    // The player may make the next stop, even between two rounds.
    for _ in 0..rng.below(2) * rng.below(27) { world.step() }
    before = copy world.post.treaties
    while world.post.treaties == before {
      world.adopt(before.amended(any_change(edit rng, before)))
    }
  }
}

test "after a stop the news goes on from where it stood, and is at its listener for the next round" {
  var world = first_page_with(quarrel())
  for _ in 0..each(0, 10) { world.step() }
  world.adopt(world.post.treaties.amended(Treaty { first: 0, second: 1, role: :equal }))
  standing = standing_on(world, phone)
  road = world.atlas.road(standing[0].notice.teller, standing[0].notice.listener)
  var places = List<Vec2>()
  while world.rounds == 0 {
    places.push(arcs_in_scene(world, standing)[0].center)
    world.step()
  }

  gaps = places.map(place => (place - road.to).length())
  expect places[0] == road.point(standing[0].progress) and gaps == gaps.sorted().reversed()
  expect gaps[gaps.size - 1] < gaps[0] / 10
}

// Whether the picture has arcs of this ink within 18 of the teller, and clear of the seals. This
// looks along the ribbon, where there are no stamps.
fn has_arcs(tab: BrowserTab, teller: Str, listener: Str, ink: Rgb) -> Bool {
  road = road_between(teller, listener)
  List
    .filled_by(30, k => road.point(mix(5, 18, F32(k) / 29) / road.length()))
    .any(place => count_ink(tab, [place], ink) == 1)
}

test "the picture shows the news at a stop, even once the switch is off" with test_tabs {
  set_time_limit(10m)
  tab = open_album()
  tab.click("Stop for the news")
  tear_up(tab, "Lumley", "Mirabel")
  develop(tab)
  expect has_arcs(tab, "Lumley", "Ister", inks.red)
    and has_arcs(tab, "Mirabel", "Belisar", inks.red)
  expect not has_arcs(tab, "Belisar", "Ammery", inks.red)

  tab.click("Resume")
  wait(1s)
  tab.click("Stop for the news")
  tab.click("Only this mail")
  develop(tab)
  expect has_arcs(tab, "Belisar", "Ammery", inks.red) and has_arcs(tab, "Ister", "Rooke", inks.red)
  expect not has_arcs(tab, "Mirabel", "Belisar", inks.red)
}

test "the picture shows news that goes both ways" with test_tabs {
  set_time_limit(10m)
  tab = open_album()
  tab.click("Stop for the news")
  sign_in_margin(tab, "Ammery", "Orvia", "Ammery pays Orvia")
  develop(tab)
  expect has_arcs(tab, "Ammery", "Orvia", inks.green)
    and has_arcs(tab, "Orvia", "Ammery", inks.green)
}
