import test_tabs { BrowserTab, becomes_true, css, wait }
import ./helpers/first_page { first_page_under, run }
import ./helpers/margin { meddle }
import ./helpers/tabs { open_album }
import ./rules/pairs { Pair }
import ./rules/treaties { Office, Treaties, Treaty }

fn settled_under(take treaties: Treaties, from: Office, to: Office, seconds: Int = 12) -> World {
  var world = first_page_under(treaties)
  world.followed = Pair { from, to }
  run(edit world, seconds)
  world
}

fn earned(world: World) -> List<Commemorative> {
  Commemorative.all.filter(issue => issue.is_earned(world))
}

// Each office pays the one that `supplier` gives it, apart from office 0.
fn tree(supplier: fn(Office) -> Office) -> Treaties {
  var treaties = Treaties()
  for office in 1..office_count { treaties.set(office, supplier(office), :supplier) }
  treaties
}

test "a new page earns nothing" { expect earned(World(1)).is_empty() }

test "a hub is thrifty and quick, and a chain is thrifty and slow" {
  expect earned(settled_under(tree(_ => 0), 1, 2)) == [:thrift, :express]
  expect earned(settled_under(tree(office => office - 1), 0, 19, seconds: 30)).has(:grand_tour)
  expect earned(settled_under(tree(office => office - 1), 0, 1, seconds: 60)) == [:thrift]
}

test "mail that prefers a customer to its own addressee's treaty is for the money" {
  var treaties = tree(office => if office == 2 { 1 } else { 0 })
  treaties.set(0, 2, :equal)
  expect earned(settled_under(treaties, 0, 2)) == [:for_the_money, :express]
  expect earned(settled_under(treaties, 2, 0)) == [:express]
}

test "with no treaties, the dead letters mount up" {
  expect earned(settled_under(Treaties(), 0, 1, seconds: 20)) == [:dead_letters]
}

// Only these offices have treaties, and each pays the next.
fn line(offices: [Office]) -> Treaties {
  var treaties = Treaties()
  for i in 1..offices.size { treaties.set(offices[i - 1], offices[i], :supplier) }
  treaties
}

// What's earned by mail between two countries whose only way crosses this many treaties.
fn earned_by_detour(pair: Pair, length: Int) -> List<Commemorative> {
  others = List<Office>
    .filled_by(office_count, office => office)
    .filter(office => office != pair.from and office != pair.to)
  stops = [pair.from].list() + others[..length - 1].list() + [pair.to]
  world = settled_under(line(stops), pair.from, pair.to, seconds: 30)
  expect world.is_settled() and world.post.routes.length(pair.from, pair.to) == length
  earned(world).filter(issue => issue != :dead_letters)
}

test "around the world takes nine treaties between next-door countries" {
  world = World(1)
  expect earned_by_detour(world.shortcut, 8).is_empty()
  expect earned_by_detour(world.shortcut, 9) == [:around_the_world]

  afar = world.atlas.pairs().filter(pair => not world.atlas.are_next_door(pair.from, pair.to))
  expect earned_by_detour(afar[0], 9).is_empty()
}

test "a grand tour leaves no office out" {
  next_door = World(1).shortcut
  expect earned_by_detour(next_door, 18) == [:around_the_world]
  expect earned_by_detour(next_door, 19) == [:around_the_world, :thrift, :grand_tour]
}

test "express allows a route of five treaties, and thrift no twentieth treaty" {
  // The hub has one long spoke, which ends at the last of these offices.
  expect earned(settled_under(tree(office => if office <= 4 { office - 1 } else { 0 }), 1, 2))
    == [:thrift, :express]
  expect earned(settled_under(tree(office => if office <= 5 { office - 1 } else { 0 }), 1, 2))
    == [:thrift]

  var treaties = tree(_ => 0)
  treaties.set(3, 4, :equal)
  expect earned(settled_under(treaties, 1, 2)) == [:express]

  // There are nineteen treaties again, but office 5 is cut off.
  treaties.set(5, 0, :stranger)
  expect earned(settled_under(treaties, 1, 2)).is_empty()
}

test "dead letters is earned by the two hundredth" {
  treaties = tree(office => if office <= 3 { 19 } else { 0 })
    .amended(Treaty { first: 19, second: 0, role: :stranger })
  var world = first_page_under(treaties), counts = Set<Int>()
  for _ in 0..60 * 60 {
    world.step()
    if not world.is_settled() { continue }
    counts.add(world.post.held())
    expect Commemorative.dead_letters.is_earned(world) == (world.post.held() >= 200)
  }

  expect counts.has(199) and counts.has(200)
}

test "nothing is earned while the news is spreading" {
  var world = settled_under(tree(_ => 0), 1, 2)
  world.adopt(tree(_ => 0).amended(Treaty { first: 3, second: 4, role: :equal }))
  expect earned(world).is_empty()
}

test "a change earns nothing once the diplomats have been let in, or the page has been turned"
    with test_tabs {
  set_time_limit(5m)
  tab = open_album()
  tab.type("Their treaty", "Orvia and Paravel have no treaty")
  tab.click(each(meddle, "Turn the page"))

  // The diplomats tear up a new page's shortcut after 18 seconds.
  expect becomes_true(30s, () => has_settled_on_a_detour(tab))
  wait(1s)
  expect has_settled_on_a_detour(tab) and tab.count(css(".collected")) == 0
}

fn has_settled_on_a_detour(tab: BrowserTab) -> Bool {
  tab.has_text(css(".verdict"), "Next door, by ")
    and not tab.is_visible("The news is still spreading…")
}
