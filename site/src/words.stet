// The sentences that the page shows.
import ./hand { Draft, Target }
import ./map/atlas { Atlas }
import ./rules/treaties { Treaty }
import ./world { World }

pub fn terms(treaty: Treaty, atlas: Atlas) -> Text {
  (first, second) = (atlas.name(treaty.first), atlas.name(treaty.second))
  match treaty.role {
    :supplier => "{first} pays {second}"
    :customer => "{second} pays {first}"
    :equal => "{first} and {second} are equals"
    :stranger => "{first} and {second} have no treaty"
  }
}

// What the pointer would do, if anything.
pub fn hint(world: World, hovered: Target, draft: Draft?) -> Text? {
  if draft is some(drawn) {
    treaty = drawn.treaty() else return "Drag to another country."
    return "Let go to sign: {terms(treaty, world.atlas)}."
  }

  match hovered {
    :treaty(treaty) => "{terms(treaty, world.atlas)}. Click to tear it up."
    :office(office) => "Drag from {world.atlas.name(office)} to draw a treaty."
    :nothing => none
  }
}
