// The page's state, and the things that the player can do to it.
import shading { Vec2, vec2 }
import extra/gestures
import ./hand { Target }
import ./lens { Lens }
import ./rules/treaties { Office, Role }
import ./world { World }

pub var world = World(1)
pub var lens = Lens {}
pub var hovered = Target.nothing
var pointers = gestures.Pointers.new()

pub fn resize(size: Vec2) {
  if size != @lens.size { @lens.size = size }
}

pub fn step() { @world.step() }

// Makes `other` this to `office`, in place of any treaty that they have.
pub fn set_treaty(office: Office, other: Office, role: Role) {
  var treaties = @world.post.treaties
  treaties.set(office, other, role)
  @world.adopt(treaties)
}

// ## The pointer

fn place_of(event: PointerEvent) -> Vec2 { @lens.to_map(vec2(F32(event.x), F32(event.y))) }

pub fn press(event: PointerEvent) {
  if event.button == 0 { @pointers.press(event) }
}

pub fn move(event: PointerEvent) {
  _ = @pointers.move(event)
  @hovered = hand.target_at(@world, place_of(event))
}

pub fn lift(event: PointerEvent) {
  if @pointers.lift(event) and hand.target_at(@world, place_of(event)) is :treaty(treaty) {
    set_treaty(treaty.first, treaty.second, :stranger)
  }

  @hovered = :nothing
}

pub fn cancel(event: PointerEvent) { @pointers.cancel(event) }

pub fn leave() { @hovered = :nothing }
