import random
import ./helpers/first_page { run }
import ./leaf { Leaf }
import ./rules/examples { Deal, Shape, any_change, equals, pays, treaties_from, whole_map }
import ./rules/news { ticks_per_round }
import ./rules/pairs { Pair }
import ./rules/treaties { Treaty }

// Each line's neighbor, and what's said of it.
fn lines(book: Book) -> List<(Office, Text)> {
  book.offers.map(offer => (offer.neighbor, "{offer.standing(book.offers[0]).words}"))
    + book.refusals.map(refusal => (refusal.neighbor, "{refusal.silence.words}"))
}

// The mail from office 0 to office 6 is followed.
fn settled_on(deals: [Deal]) -> World {
  World(1, left: Leaf(treaties_from(deals), Pair { from: 0, to: 6 }))
}

test "offers run from best to worst, and each is judged beside the best" {
  equal_ways = [equals(0, 1), pays(2, 1), equals(0, 2), pays(6, 2), equals(0, 3), pays(6, 3)]
  book = Book.of(settled_on(equal_ways + [pays(0, 6)]), 0)
  expect lines(book) == [(2, "Best"), (3, "Loses the tie"), (1, "Longer"), (6, "Less profitable")]
  expect book.offers[2].path == [1, 2, 6] and book.route == [2, 6] and not book.is_out_of_date
}

test "a neighbor that's silent for several reasons is given the first, and they go by name" {
  // Offices 1 to 3 are Tolvay, Tessaly and Paravel. Tessaly wouldn't tell an equal of its route
  // either.
  var world = settled_on([pays(0, 6), equals(0, 1), equals(0, 3), equals(3, 6), pays(2, 0)])
  world.adopt(world.post.treaties.amended(Treaty { first: 0, second: 2, role: :equal }))
  world.followed = Pair { from: 0, to: 6 }
  expect lines(Book.of(world, 0))
    == [(6, "Best"), (3, "Won't tell"), (2, "Leads back here"), (1, "Knows no way")]
}

test "the addressee's own book has no lines, and nor has that of an office with no treaties" {
  world = settled_on([pays(0, 6)])
  expect lines(Book.of(world, 6)) == [] and not Book.of(world, 6).is_out_of_date
  expect lines(Book.of(world, 1)) == [] and Book.of(world, 1).route is none
}

// README.md's four answers, one neighbor at a time. It's none for an offer.
fn model_silence(world: World, office: Office, neighbor: Office) -> Text? {
  (treaties, addressee) = (world.post.treaties, world.followed.to)
  if neighbor == addressee { return none }
  path = world.post.routes.path(neighbor, addressee) else return "Knows no way"
  if treaties.role(neighbor, path[0]) == :stranger { return "Knows no way" }
  if path.has(office) { return "Leads back here" }
  is_paid = [office, path[0]].any(side => treaties.role(neighbor, side) == :customer)
  if is_paid { none } else { "Won't tell" }
}

fn expect_the_models_lines(world: World, book: Book) {
  neighbors = List<Office>
    .filled_by(office_count, other => other)
    .filter(
      other => book.office != book.addressee and world.post.treaties.links(book.office, other)
    )
    .sorted_by(other => world.atlas.name(other))
  silent = neighbors.filter_map(
    other => model_silence(world, book.office, other).map(words => (other, words))
  )
  expect lines(book)[book.offers.size..].list() == silent
  expect lines(book).map(line => line.0).sorted() == neighbors.sorted()
}

test "as the news spreads, each book has the model's lines, and foretells the next round" (
  shape: Shape,
  seed: u32,
  followed: Pair,
) {
  set_time_limit(2m)
  var rng = random.new(seed)
  var world = World(1, left: Leaf(whole_map(shape, edit rng), followed))
  for _ in 0..10 {
    if rng.chance(0.5) {
      world.adopt(world.post.treaties.amended(any_change(edit rng, world.post.treaties)))
    }

    books = List.filled_by(office_count, office => Book.of(world, office))
    for book in books { expect_the_models_lines(world, book) }
    for _ in 0..ticks_per_round { world.step() }
    for book in books.filter(book => book.office != book.addressee) {
      route = world.post.routes.path(book.office, book.addressee)
      expect route == book.offers.first()?.path and book.is_out_of_date == (route != book.route)
    }
  }
}

test "each office's held letters are counted by addressee, most first and then by name" {
  var world = World(each(1..=2), left: Leaf(treaties_from([]), Pair { from: 0, to: 6 }))
  run(edit world, 20)
  expect bundles(world, 0)[0] == Bundle { addressee: 6, count: 24 }
  for office in 0..office_count {
    held = world.post.letters.filter(letter => letter.stage == :held and letter.at == office)
    var model = List<Bundle>()
    for count in reverse 1..=held.size {
      for addressee in world.atlas.offices_by_name() {
        if held.count(letter => letter.envelope.addressee == addressee) == count {
          model.push(Bundle { addressee, count })
        }
      }
    }

    expect bundles(world, office) == model and model.size > 1
  }
}

test "letters that are on their way aren't held" {
  world = World(1)
  expect world.post.traveling() > 0
  for office in 0..office_count { expect bundles(world, office) == [] }
}
