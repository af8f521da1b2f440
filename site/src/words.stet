// The sentences that the page shows.
import ./book { Book }
import ./hand { Draft, Target }
import ./map/atlas { Atlas }
import ./rules/routes { Path }
import ./rules/treaties { Office, Treaty, office_count }
import ./world { Bulletin, World }

pub fn terms(treaty: Treaty, atlas: Atlas) -> Text {
  (first, second) = (atlas.name(treaty.first), atlas.name(treaty.second))
  match treaty.role {
    :supplier => "{first} pays {second}"
    :customer => "{second} pays {first}"
    :equal => "{first} and {second} are equals"
    :stranger => "{first} and {second} have no treaty"
  }
}

// What was last done to the treaties, or else how the page opened.
pub fn headline(world: World) -> Text {
  atlas = world.atlas
  match world.latest {
    some(:signed(treaty)) => "Signed: {terms(treaty, atlas)}."
    some(:torn(treaty)) =>
      "{atlas.name(treaty.first)} and {atlas.name(treaty.second)} tear up their treaty."
    none if world.is_reopened => "As you left it."
    else => "Try tearing up the treaty between {atlas.name(world.shortcut.from)} and "
      + "{atlas.name(world.shortcut.to)}."
  }
}

pub fn bulletin(news: Bulletin) -> Text {
  match news {
    :sets_out => "The news sets out."
    :round(number, changed) => "Round {number} changed {changed.with_noun("route", "routes")}."
  }
}

pub fn state_of_the_post(world: World) -> Text {
  stranded = world.post.routes.stranded_pairs()
  treaties = world.post.treaties.list().size.with_noun("treaty", "treaties")
  if stranded > 0 {
    return "With {treaties}, {stranded} of the {office_count * (office_count - 1)} routes are cut."
  }

  // An office may have a route only because it hasn't heard the news yet.
  outlook = if world.is_settled() {
    "all mail gets through."
  } else {
    "the news is still spreading…"
  }

  "With {treaties}, {outlook}"
}

// What the pointer would do, if anything.
pub fn hint(world: World, hovered: Target, draft: Draft?) -> Text? {
  if draft is some(drawn) {
    treaty = drawn.treaty() else return "Drag to another country."
    return "Let go to sign: {terms(treaty, world.atlas)}."
  }

  match hovered {
    :treaty(treaty) => "{terms(treaty, world.atlas)}. Click to tear it up."
    :office(office) => {
      pair = world.followed.passed_on(office)
      (from, to) = (world.atlas.name(pair.from), world.atlas.name(pair.to))
      "{purse(world, office)} Drag to draw a treaty, or click to follow mail from {from} to {to}."
    }
    :label(office) => "Click to open {world.atlas.name(office)}'s route book."
    :nothing => none
  }
}

pub fn purse(world: World, office: Office) -> Text {
  (name, pence) = (world.atlas.name(office), world.post.purses.of(office))
  amount = pence.abs().with_noun("penny", "pence")
  if pence < 0 { "{name} is down {amount}." } else { "{name} is up {amount}." }
}

// How far the mail that's being followed has to go.
pub fn verdict(world: World) -> Text {
  is_next_door = world.atlas.are_next_door(world.followed.from, world.followed.to)
  path = world.followed_path() else {
    return if is_next_door { "Next door, and stranded" } else { "Stranded" }
  }

  if path.size == 1 { return "Direct, by one treaty" }
  if is_next_door { "Next door, by {path.size} treaties" } else { "By {path.size} treaties" }
}

// A piece of a sentence whose countries can be chosen.
pub type Piece = plain(Text) | country(Office)

pub fn stops(world: World) -> List<Piece> {
  path = world.followed_path() else return []
  var pieces: List<Piece> = [:country(world.followed.from)]
  for office in path { pieces.extend([:plain(" › "), :country(office)]) }
  pieces
}

pub fn reason(world: World) -> List<Piece> {
  found = world.followed_reason() else return [:plain("The news is still spreading…")]
  match found {
    :shortest => [:plain("No chain of treaties is shorter.")]
    :no_chain => [:plain("No chain of treaties joins them.")]
    :unpaid(carrier, from, to) => [
      :country(carrier),
      :plain(" won't carry it from "),
      :country(from),
      :plain(" to "),
      :country(to),
      :plain(", since neither is its customer."),
    ]
    :prefers(office, via, role, :offered) => [
      :country(office),
      :plain(" knows a shorter way, but prefers its {role.name}, "),
      :country(via),
      :plain("."),
    ]
    :prefers(office, via, role, :not_offered(through)) => [
      :country(office),
      :plain(" prefers its {role.name}, "),
      :country(via),
      :plain(", to the shorter way through "),
      :country(through),
      :plain("."),
    ]
  }
}

pub fn way(from: Office, path: Path, atlas: Atlas) -> Text {
  ([from] + path).map(office => atlas.name(office)).join(" › ")
}

// What a route book begins with.
pub fn route(book: Book, atlas: Atlas) -> Text {
  if book.office == book.addressee { return "Delivered here" }
  path = book.route else return "No route"
  way(book.office, path, atlas)
}
