// Turns the pointer's events into treaties, choices of mail to follow, and moves of the lens.
import shading { Vec2, vec2 }
import extra/gestures { Motion }
import ./desk
import ./hand { Draft, Target }
import ./lens { Lens }
import ./rules/treaties { Treaty }

const finger_pixels: F32 = 13

pub var lens = Lens {}
pub var draft: Draft? = none
var pointers = gestures.Pointers.new()

// Where the pointer is on the map. While it's down, this stays where it first pressed.
var spot: Vec2? = none

pub live hovered = @spot.map(
  place => hand.target_at(desk.world, place, finger: finger_pixels / @lens.scale())
) else Target.nothing

fn point(x: F64, y: F64) -> Vec2 { vec2(F32(x), F32(y)) }

fn place_of(event: PointerEvent) -> Vec2 { @lens.to_map(point(event.x, event.y)) }

pub fn press(event: PointerEvent) {
  if event.button != 0 { return }
  @pointers.press(event)

  // A second finger begins a pinch, whatever the first was doing.
  let_go()
  if @pointers.count() == 1 { @spot = place_of(event) }
}

pub fn move(event: PointerEvent) {
  if @pointers.count() == 0 { @spot = place_of(event) }
  motion = @pointers.move(event) else return
  if @hovered is :office(from) {
    @draft = Draft.reaching(place_of(event), from, desk.pen, desk.world)
  } else {
    let_go()
    move_lens(motion)
  }
}

pub fn lift(event: PointerEvent) {
  is_tap = @pointers.lift(event)
  if @draft?.treaty() is some(treaty) { desk.sign(treaty) }
  if is_tap { tap(@hovered) }
  let_go()
}

fn tap(target: Target) {
  match target {
    :treaty(treaty) => desk.sign(Treaty { ..treaty, role: :stranger })
    :office(office) => {
      next = desk.world.followed.passed_on(office)
      desk.follow(next.from, next.to)
    }
    :nothing => {}
  }
}

pub fn cancel(event: PointerEvent) {
  @pointers.cancel(event)
  let_go()
}

pub fn let_go() { (@spot, @draft) = (none, none) }

// ## The lens

pub fn resize(size: Vec2) {
  if size != @lens.size { @lens.size = size }
}

pub fn move_lens(motion: Motion) {
  to = point(motion.x, motion.y)
  @lens.drag(to - point(motion.dx, motion.dy), to, F32(motion.scale))
}

pub fn zoom(growth: F64) { @lens.drag(@lens.size / 2, @lens.size / 2, F32(growth)) }
