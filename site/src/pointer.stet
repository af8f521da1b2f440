// Turns the pointer's events into treaties, choices of mail to follow, and moves of the lens.
import shading { Vec2, vec2 }
import extra/gestures { Motion }
import ./desk
import ./hand { Draft, Target }
import ./lens { Lens }
import ./rules/treaties { Treaty }

const finger_pixels: F32 = 13

pub var lens = Lens {}
pub var draft: Draft? = none
var pointers = gestures.Pointers.new()

// The map may move under a pointer that's resting, but a press keeps hold of its place on the map.
type Spot = away | resting(on_screen: Vec2) | pressed(on_map: Vec2)

var spot = Spot.away
live reach = finger_pixels / @lens.scale()

pub live hovered = match @spot {
  :away => Target.nothing
  :resting(on_screen) => hand.target_at(desk.world, @lens.to_map(on_screen), finger: @reach)
  :pressed(on_map) => hand.target_at(desk.world, on_map, finger: @reach)
}

fn point(x: F64, y: F64) -> Vec2 { vec2(F32(x), F32(y)) }

fn place_of(event: PointerEvent) -> Vec2 { @lens.to_map(point(event.x, event.y)) }

pub fn press(event: PointerEvent) {
  if event.button != 0 { return }
  @pointers.press(event)

  // A second finger begins a pinch, whatever the first was doing.
  let_go()
  if @pointers.count() == 1 { @spot = :pressed(place_of(event)) }
}

pub fn move(event: PointerEvent) {
  if @pointers.count() == 0 { @spot = :resting(point(event.x, event.y)) }
  motion = @pointers.move(event) else return
  if @hovered is :office(from) {
    @draft = Draft.reaching(place_of(event), from, desk.pen, desk.world)
  } else {
    let_go()
    move_lens(motion)
  }
}

pub fn lift(event: PointerEvent) {
  is_tap = @pointers.lift(event)
  if @draft?.treaty() is some(treaty) { desk.sign(treaty) }
  if is_tap { tap(@hovered) }
  let_go()
}

fn tap(target: Target) {
  match target {
    :treaty(treaty) => desk.sign(Treaty { ..treaty, role: :stranger })
    :office(office) => {
      next = desk.world.followed.passed_on(office)
      desk.follow(next.from, next.to)
    }
    :nothing => {}
  }
}

pub fn cancel(event: PointerEvent) {
  @pointers.cancel(event)
  let_go()
}

pub fn let_go() { (@spot, @draft) = (:away, none) }

// ## The lens

pub fn resize(size: Vec2) {
  if size != @lens.size { @lens.size = size }
}

pub fn move_lens(motion: Motion) {
  to = point(motion.x, motion.y)
  @lens.drag(to - point(motion.dx, motion.dy), to, F32(motion.scale))
}

pub fn press_key(event: KeyEvent) {
  motion = gestures.key(event, F64(@lens.size.x), F64(@lens.size.y)) else return
  event.prevent_default()
  move_lens(motion)
}

pub fn zoom(growth: F64) { @lens.drag(@lens.size / 2, @lens.size / 2, F32(growth)) }
